// One plate or drink, and who shares it. Only this module can edit one, so its claims hold for
// every dish that's stored.
import server/store
import ./changes { Name, Note, Order, Shares, Stamp }
import ./money { Charge, Percent, Rates, Satang, Slice }

// The first payment on a share fixes its discount, so nothing reprices what a receipt shows.
pub data Paid { amount: Int, discount: Percent } where amount > 0

// A share that's written off is priced and paid like any other, but what's unpaid isn't owed.
pub data Share { diner: Text, slice: Slice, paid: Paid? = none, is_written_off: Bool = false }

pub fn Share.amount_paid(self) -> Int { @paid?.amount else 0 }

// The discount that a share gets on a tab that has `tab_discount`.
pub fn Share.discount(self, tab_discount: Percent) -> Percent { @paid?.discount else tab_discount }

pub type Standing =
  | billed
  | disputed  // It was canceled once it was cooked, and stays on the bill until the owner decides.
  | upheld    // The owner has decided that it stays.
  | canceled

pub type Dish {
  pub readonly name: Name,
  pub readonly note: Note?,
  pub readonly price: Satang,
  pub readonly service: Percent,  // This is the rate on the day, so a new one reprices nothing.
  pub readonly number: Int,       // The order of arrival.

  // Payments go by this. The oldest dishes were saved without it, and the default lets any payment
  // reach them, as it could then. Tickets go by `State.time_of`, which has even their real times.
  pub readonly ordered_at: Moment = Moment.epoch(),
  pub readonly shares: List<Share>,
  pub readonly divided: Stamp? = none,
  pub readonly is_cooked: Bool = false,
  pub readonly standing: Standing = :billed,
}
  // Every satang of the price is in exactly one share.
  claim 1 <= @shares.size <= 100 and @shares[0].slice.start == 0
  claim @shares[@shares.size - 1].slice.end == @price
  claim every i in 1..@shares.size { @shares[i].slice.start == @shares[i - 1].slice.end }

  // A diner has just one share, so a bill that shows one line for the dish leaves nothing out.
  // allow(slow-guard): a dish has at most 100 shares.
  claim every j in 0..@shares.size {
    every i in 0..j { @shares[i].diner != @shares[j].diner }
  }

  // Only cooked food is ever disputed.
  claim @is_cooked or @standing is :billed | :canceled

  // Nobody pays for a share twice. This doesn't call `total`, since proofs can't follow a stored
  // row whose claims call code that might overflow.
  claim every share in @shares {
    if share.paid is some(paid) {
      cost = share.slice.charge(Rates { discount: paid.discount, service: @service })
      paid.amount <= cost.food - cost.discount + cost.service
    }
  }

  claim every method { @follows(old self) }

pub Dish is store.Row

// Whether this could be `was` at a later time. What was ordered, cooked, decided, paid or written
// off stays so.
pub spec fn Dish.follows(self, was: Dish) -> Bool {
  @name == was.name
    and @note == was.note
    and @number == was.number
    and @ordered_at == was.ordered_at
    and @price == was.price
    and @service == was.service
    and (@is_cooked or not was.is_cooked)
    and (@standing == was.standing or was.standing is :billed | :disputed)
    and every i, share in was.shares {
      if share.paid is some(paid) {
        i < @shares.size
          and @shares[i].diner == share.diner
          and @shares[i].slice == share.slice
          and @shares[i].paid is some(now)
          and now.discount == paid.discount
          and now.amount >= paid.amount
      }
    }
    and every i, share in was.shares {
      if share.is_written_off {
        i < @shares.size
          and @shares[i].diner == share.diner
          and @shares[i].slice == share.slice
          and @shares[i].is_written_off
      }
    }
}

// Whether nothing has been written off since `was`.
pub spec fn Dish.has_no_new_write_off(self, was: Dish) -> Bool {
  every i, share in @shares {
    if share.is_written_off { i < was.shares.size and was.shares[i].is_written_off }
  }
}

pub fn Dish.new(order: Order, service: Percent, stamp: Stamp) -> Dish {
  claim result.name == order.name and result.note == order.note and result.price == order.price
  claim result.service == service
  claim result.number == stamp.number and result.ordered_at == stamp.at
  claim result.standing is :billed and not result.is_cooked and result.divided is none
  claim is_shared_as(result.shares, order.price, order.shares)

  Dish {
    name: order.name,
    note: order.note,
    price: order.price,
    service,
    number: stamp.number,
    ordered_at: stamp.at,
    shares: share_out(order.price, order.shares),
  }
}

// Whether these are unpaid shares for just the diners who were named, each of which is less than a
// satang from that diner's exact part of the price.
pub spec fn is_shared_as(shares: [Share], price: Int, wanted: Shares) -> Bool {
  asked = wanted.entry_list()
  whole = asked.sum(entry => entry.value)
  shares.size == asked.size and every i, share in shares {
    share.diner == asked[i].key
      and share.paid is none
      and not share.is_written_off
      and -whole < (share.slice.end - share.slice.start) * whole - price * asked[i].value < whole
  }
}

fn share_out(price: Satang, wanted: Shares) -> List<Share> {
  claim is_shared_as(result, price, wanted)

  diners = wanted.keys()
  slices = money.cut(price, wanted.values())
  List.filled_by(slices.size, i => Share { diner: diners[i], slice: slices[i] })
}

pub fn Dish.divide(edit self, wanted: Shares, stamp: Stamp) {
  require not @has_payment(), not @has_write_off()
  claim is_shared_as(@shares, @price, wanted) and @divided == stamp
  claim identical(self, Dish { ..old self, shares: @shares, divided: @divided })

  @shares = share_out(@price, wanted)
  @divided = stamp
}

pub fn Dish.cook(edit self) {
  claim identical(self, Dish { ..old self, is_cooked: true })

  @is_cooked = true
}

pub type Cancellation = removed | disputed | repeated

// A waiter cancels the dish.
pub fn Dish.cancel(edit self) -> Cancellation {
  claim identical(self, Dish { ..old self, standing: @standing })
  claim (result is :removed) == (old @standing is :billed and not @is_cooked)
  claim (result is :disputed) == (old @standing is :billed and @is_cooked)
  claim (@standing is :canceled) == (old @standing is :canceled or result is :removed)

  // A second cancellation does nothing.
  claim @standing is not :billed
  claim if old @standing is not :billed { result is :repeated and identical(self, old self) }

  // A waiter can't take cooked food off a bill.
  claim if @is_cooked and @standing is :canceled { old @standing is :canceled }

  if @standing is not :billed { return :repeated }
  @standing = if @is_cooked { :disputed } else { :canceled }
  if @is_cooked { :disputed } else { :removed }
}

// The owner decides a dispute.
pub fn Dish.settle(edit self, stays_on_bill: Bool) {
  require @standing is :disputed
  claim if stays_on_bill { @standing is :upheld } else { @standing is :canceled }
  claim identical(self, Dish { ..old self, standing: @standing })

  @standing = if stays_on_bill { :upheld } else { :canceled }
}

// Whether a share of the dish belongs on this diner's bill.
pub spec fn Dish.is_billed_to(self, diner: Str) -> Bool {
  @standing is not :canceled and any share in @shares { share.diner == diner }
}

// Where a diner's share is in `shares`.
pub fn Dish.position_of(self, diner: Str) -> Int? {
  claim every i, share in @shares { (result == i) == (share.diner == diner) }

  @shares.find_where(share => share.diner == diner)
}

// What a share costs, on a tab that has this discount.
pub fn Dish.charge(self, share: Share, tab_discount: Percent) -> Charge {
  share.slice.charge(Rates { discount: share.discount(tab_discount), service: @service })
}

pub fn Dish.unpaid(self, share: Share, tab_discount: Percent) -> Int {
  @charge(share, tab_discount).total() - share.amount_paid()
}

pub fn Dish.has_payment(self) -> Bool { @shares.any(share => share.paid is not none) }

pub fn Dish.has_write_off(self) -> Bool { @shares.any(share => share.is_written_off) }

pub fn Dish.is_written_off_for(self, diner: Str) -> Bool {
  @shares.any(share => share.diner == diner and share.is_written_off)
}

pub fn Dish.amount_paid(self) -> Int {
  claim never panics
  claim result == @shares.sum(share => share.amount_paid()) and result >= 0

  var total = 0
  for counted, share in @shares {
    invariant 0 <= total <= counted * 2_000_000_000

    total += share.amount_paid()
  }

  total
}

// Puts as much of `offered` on one share as is unpaid, and returns how much that was.
pub fn Dish.pay(edit self, position: Size, offered: Size, tab_discount: Percent) -> Size {
  require position < @shares.size, @standing is not :canceled
  claim result == min(offered, (old self).unpaid((old @shares)[position], tab_discount))
  claim @amount_paid() == (old self).amount_paid() + result
  claim @shares.size == (old @shares).size and identical(self, Dish { ..old self, shares: @shares })
  claim every i, share in @shares { i == position or share == (old @shares)[i] }
  claim @shares[position] == Share { ..(old @shares)[position], paid: @shares[position].paid }

  // From now on, the share costs what it did when it was paid, whatever its tab's discount.
  claim every later: Percent {
    if result > 0 {
      @charge(@shares[position], later) == (old self).charge((old @shares)[position], tab_discount)
    }
  }

  share = @shares[position]
  taken = min(offered, @unpaid(share, tab_discount))
  if taken > 0 {
    paid = Paid { amount: share.amount_paid() + taken, discount: share.discount(tab_discount) }
    @shares[position].paid = paid
  }

  taken
}

// Writes off one share if anything is owed on it, and returns how much that was.
pub fn Dish.write_off(edit self, position: Size, tab_discount: Percent) -> Int {
  require position < @shares.size, @standing is not :canceled
  claim @shares.size == (old @shares).size and identical(self, Dish { ..old self, shares: @shares })
  claim every i, share in @shares { i == position or share == (old @shares)[i] }

  spec was = (old @shares)[position]
  claim result == if was.is_written_off { 0 } else { (old self).unpaid(was, tab_discount) }
  claim result >= 0
  claim @shares[position] == Share { ..was, is_written_off: was.is_written_off or result > 0 }

  if @shares[position].is_written_off { return 0 }
  owed = @unpaid(@shares[position], tab_discount)
  if owed > 0 { @shares[position].is_written_off = true }
  owed
}

// If a plate's shares get the same discount, they add up to what it would cost one diner alone.
pub proof fn shares_add_up(dish: Dish, discount: Percent) {
  require every share in dish.shares { share.discount(discount) == discount }

  spec rates = Rates { discount, service: dish.service }
  spec whole = money.charge_for(dish.price, rates)
  claim dish.shares.sum(share => dish.charge(share, discount).food) == whole.food
  claim dish.shares.sum(share => dish.charge(share, discount).discount) == whole.discount
  claim dish.shares.sum(share => dish.charge(share, discount).service) == whole.service

  money.slices_add_up(dish.shares.map(share => share.slice), dish.price, rates)
}
