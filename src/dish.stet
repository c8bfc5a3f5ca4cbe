// One plate or drink, and who shares it. Only this module can edit one, so its claims hold for
// every dish that's stored.
import server/store
import ./changes { Name, Note, Order, Shares, Stamp }
import ./money { Charge, Percent, Rates, Satang, Slice }

pub data Share { diner: Text, slice: Slice }

pub type Dish {
  pub readonly name: Name,
  pub readonly note: Note?,
  pub readonly price: Satang,
  pub readonly service: Percent,  // This is the rate on the day, so a new one reprices nothing.
  pub readonly number: Int,       // The order of arrival.
  pub readonly shares: List<Share>,
  pub readonly divided: Stamp? = none,
  pub readonly is_cooked: Bool = false,
}
  // Every satang of the price is in exactly one share.
  claim @shares.size > 0 and @shares[0].slice.start == 0
  claim @shares[@shares.size - 1].slice.end == @price
  claim every i in 1..@shares.size { @shares[i].slice.start == @shares[i - 1].slice.end }

pub Dish is store.Row

pub fn Dish.new(order: Order, service: Percent, number: Int) -> Dish {
  Dish {
    name: order.name,
    note: order.note,
    price: order.price,
    service,
    number,
    shares: share_out(order.price, order.shares),
  }
}

fn share_out(price: Satang, wanted: Shares) -> List<Share> {
  diners = wanted.keys()
  slices = money.cut(price, wanted.values())
  List.filled_by(slices.size, i => Share { diner: diners[i], slice: slices[i] })
}

pub fn Dish.divide(edit self, wanted: Shares, stamp: Stamp) {
  @shares = share_out(@price, wanted)
  @divided = stamp
}

pub fn Dish.cook(edit self) { @is_cooked = true }

// Where a diner's share is in `shares`.
pub fn Dish.position_of(self, diner: Str) -> Int? {
  @shares.find_where(share => share.diner == diner)
}

// What a share costs, on a tab that has this discount.
pub fn Dish.charge(self, share: Share, tab_discount: Percent) -> Charge {
  share.slice.charge(Rates { discount: tab_discount, service: @service })
}

// The shares of a plate add up to what it would cost one diner alone.
pub proof fn shares_add_up(dish: Dish, discount: Percent) {
  spec rates = Rates { discount, service: dish.service }
  spec whole = money.charge_for(dish.price, rates)
  claim dish.shares.sum(share => dish.charge(share, discount).food) == whole.food
  claim dish.shares.sum(share => dish.charge(share, discount).discount) == whole.discount
  claim dish.shares.sum(share => dish.charge(share, discount).service) == whole.service

  money.slices_add_up(dish.shares.map(share => share.slice), dish.price, rates)
}
