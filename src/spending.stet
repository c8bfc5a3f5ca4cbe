// Puts the money from a payment or a credit on its diners' shares.
import ./debts
import ./dish { Dish, Share }
import ./money { Percent, Rates }
import ./rules
import ./state { ReceiptLine, State }
import ./tab_specs

// Shares are paid in this order, and within a turn the oldest dish goes first. A disputed dish
// waits because the owner may yet remove it.
type Turn = owed | disputed | written_off

fn turn_of(dish: Dish, share: Share) -> Turn {
  if share.is_written_off { return :written_off }
  if dish.standing is :disputed { :disputed } else { :owed }
}

// A dish has a place in the queue for each turn that any of its shares has.
data Place { turn: Turn, number: Int, dish: Text }

fn queue_of(state: State, dishes: [Text]) -> List<Place> {
  claim every place in result { dishes.has(place.dish) }
  claim every j in 0..result.size {
    every i in 0..j { Int(result[i].turn) <= Int(result[j].turn) }
  }

  // No debt is in it twice.
  claim every discounts: Map<Text, Percent> {
    result.sum(place => place.due(state, discounts))
      <= dishes.sum(id => due_at(state.dishes.row(id), discounts))
  }

  var queue = dishes.flat_map(id => places_of(state, id))
  queue.sort_by(place => (Int(place.turn), place.number))
  queue
}

fn places_of(state: State, id: Str) -> List<Place> {
  claim every place in result { place.dish == id }
  claim every discounts: Map<Text, Percent> {
    result.sum(place => place.due(state, discounts)) <= due_at(state.dishes.row(id), discounts)
  }

  dish = state.dish(id)
  Turn.all.filter_map(turn => if dish.shares.any(share => turn_of(dish, share) == turn) {
    some(Place { turn, number: dish.number, dish: id })
  } else {
    none
  })
}

// Spends `amount` on the diners' shares of these dishes, and returns the receipt's lines and what's
// left.
pub fn spend(
  edit state: State,
  amount: Size,
  diners: [Text],
  dishes: [Text],
  quote: Percent?,
) -> (List<ReceiptLine>, Size) {
  claim result.0.sum(line => line.paid) + result.1 == amount
  claim identical(state, State { ..old state, dishes: state.dishes })
  claim has_only_payments(state, old state)
  claim has_priced_at(state, old state, quote)
  claim if quote is some(percent) and amount >= due_for(old state, dishes, diners, percent) {
    has_settled(state, old state)
  }

  claim state.dishes.sum_change((old state).dishes, rules.money_on_bills) == amount - result.1

  // The lines say just what was put on each share, and only these diners' dishes get any.
  claim is_recorded(state, old state, result.0)
  claim every line in result.0 { diners.has(line.diner) and dishes.has(line.dish) }

  discounts = debts.discounts_for(state, diners, quote)
  queue = queue_of(state, dishes)

  // A payment in full always has enough left for the debts that are still to come.
  spec is_in_full = quote is some(percent) and amount >= due_for(state, dishes, diners, percent)

  var lines = List<ReceiptLine>(), left: Size = amount
  for done, place in queue {
    invariant lines.sum(line => line.paid) + left == amount  // Each satang is spent or left.
    invariant has_only_payments(state, old state)
    invariant has_priced_at(state, old state, quote)
    invariant is_recorded(state, old state, lines)
    invariant if is_in_full {
      left >= queue[done..].sum(it => it.due(old state, discounts))
    }

    invariant every id: Text {
      due_at(state.dishes.row(id), discounts) <= due_at((old state).dishes.row(id), discounts)
    }

    if left == 0 { break }
    var dish = state.dish(place.dish)
    if dish.standing is :canceled { continue }

    prove if is_in_full and place.turn is not :written_off { left >= due_at(dish, discounts) }
    (paid, rest) = pay_shares(edit dish, place, left, discounts)
    if rest < left { state.dishes.put(place.dish, dish) }
    lines.append(paid)
    left = rest
  }

  (lines, left)
}

// Spends `amount` on the shares of one dish whose turn it is, if their diners are in `discounts`.
fn pay_shares(
  edit dish: Dish,
  place: Place,
  amount: Size,
  discounts: Map<Text, Percent>,
) -> (List<ReceiptLine>, Size) {
  require dish.standing is not :canceled
  claim result.0.sum(line => line.paid) + result.1 == amount
  claim is_payment(dish, old dish) and is_priced_by(dish, old dish, discounts)
  claim dish.amount_paid() == (old dish).amount_paid() + amount - result.1
  claim result.1 < amount or (result.1 == amount and identical(dish, old dish))
  claim every line in result.0 { discounts.has(line.diner) and line.dish == place.dish }
  claim is_shown(dish, old dish, place.dish, result.0)

  // Money for a debt comes off what's due, and if there's enough, no debt is left half paid.
  spec is_debt = place.turn is not :written_off
  spec due = due_at(old dish, discounts)
  claim due_at(dish, discounts) == if is_debt { due - amount + result.1 } else { due }
  claim if not is_debt or amount >= due { is_settled(dish, old dish) }

  var lines = List<ReceiptLine>(), left: Size = amount
  for position in 0..dish.shares.size {
    invariant lines.sum(line => line.paid) + left == amount
    invariant is_payment(dish, old dish)
    invariant is_priced_by(dish, old dish, discounts)
    invariant dish.amount_paid() == (old dish).amount_paid() + amount - left
    invariant left < amount or (left == amount and identical(dish, old dish))
    invariant is_shown(dish, old dish, place.dish, lines)
    invariant due_at(dish, discounts) == if is_debt { due - amount + left } else { due }
    invariant if not is_debt or amount >= due { is_settled(dish, old dish) }

    if turn_of(dish, dish.shares[position]) != place.turn { continue }
    discount = discounts.get(dish.shares[position].diner) else continue
    prove if is_debt {
      balance(dish.shares[position], dish.service, discount) <= due_at(dish, discounts)
    }

    paid = dish.pay(position, left, discount)
    if paid == 0 { continue }

    left -= paid
    share = dish.shares[position]
    lines.push(ReceiptLine {
      diner: share.diner,
      dish: place.dish,
      name: dish.name,
      charge: dish.charge(share, discount),
      paid,
      still_owed: dish.unpaid(share, discount),
    })
  }

  (lines, left)
}

spec fn is_priced_by(dish: Dish, was: Dish, discounts: Map<Text, Percent>) -> Bool {
  dish.shares.size == was.shares.size and every i, share in dish.shares {
    share.diner == was.shares[i].diner
      and share.slice == was.shares[i].slice
      and if was.shares[i].paid is none and share.paid is some(paid) {
        discounts.get(share.diner) == paid.discount
      }
  }
}

// What the diners in `discounts` owe for this dish, each at their own discount.
spec fn due_at(row: Dish?, discounts: Map<Text, Percent>) -> Int {
  claim result >= 0

  dish = row else return 0
  if dish.standing is :canceled { return 0 }
  dish.shares.sum(share => if discounts.get(share.diner) is some(off) and not share.is_written_off {
    balance(share, dish.service, off)
  } else {
    0
  })
}

// The most that this place takes before any write-off is paid.
spec fn Place.due(self, state: State, discounts: Map<Text, Percent>) -> Int {
  claim result >= 0

  if @turn is :written_off { 0 } else { due_at(state.dishes.row(@dish), discounts) }
}

// Whether no dish has come or gone, and none has been cooked, canceled, repriced or written off.
spec fn has_only_payments(state: State, was: State) -> Bool {
  every id: Text {
    if was.dishes.row(id) is some(earlier) {
      state.dishes.row(id) is some(dish) and is_payment(dish, earlier)
    } else {
      state.dishes.row(id) is none
    }
  }
}

spec fn is_payment(dish: Dish, was: Dish) -> Bool {
  dish.follows(was)
    and dish.has_no_new_write_off(was)
    and dish.standing == was.standing
    and dish.is_cooked == was.is_cooked
}

// Whether each share that has had its first money is fixed at the quote, or if there's none, at the
// discount on its diner's tab.
pub spec fn has_priced_at(state: State, was: State, quote: Percent?) -> Bool {
  every id: Text {
    if was.dishes.row(id) is some(earlier) and state.dishes.row(id) is some(dish) {
      is_priced_at(dish, earlier, was, quote)
    }
  }
}

spec fn is_priced_at(dish: Dish, earlier: Dish, was: State, quote: Percent?) -> Bool {
  dish.shares.size == earlier.shares.size and every i, share in dish.shares {
    share.diner == earlier.shares[i].diner
      and share.slice == earlier.shares[i].slice
      and if earlier.shares[i].paid is none and share.paid is some(paid) {
        paid.discount == (quote else tab_specs.discount_of_diner(was, share.diner))
      }
  }
}

// What these diners owe for these dishes at a quoted discount. No tab comes into it.
pub spec fn due_for(state: State, dishes: [Text], diners: [Text], quote: Percent) -> Int {
  dishes.sum(id => due_on(state.dishes.row(id), diners, quote))
}

spec fn due_on(row: Dish?, diners: [Text], quote: Percent) -> Int {
  claim result >= 0

  dish = row else return 0
  if dish.standing is :canceled { return 0 }
  dish.shares.sum(share => if diners.has(share.diner) and not share.is_written_off {
    balance(share, dish.service, quote)
  } else {
    0
  })
}

spec fn balance(share: Share, service: Percent, discount: Percent) -> Int {
  cost = share.slice.charge(Rates { discount: share.paid?.discount else discount, service })
  cost.food - cost.discount + cost.service - (share.paid?.amount else 0)
}

// Whether each share that has had any money since `was` is written off, or is paid in full at the
// price that it keeps.
pub spec fn has_settled(state: State, was: State) -> Bool {
  every id: Text {
    if was.dishes.row(id) is some(earlier) and state.dishes.row(id) is some(dish) {
      is_settled(dish, earlier)
    }
  }
}

spec fn is_settled(dish: Dish, earlier: Dish) -> Bool {
  dish.shares.size == earlier.shares.size and every i, share in dish.shares {
    share == earlier.shares[i]
      or share.is_written_off
      or (share.paid is some(paid) and balance(share, dish.service, paid.discount) == 0)
  }
}

// Whether each diner's share of each dish has gone up by just what these lines say.
pub spec fn is_recorded(state: State, was: State, lines: [ReceiptLine]) -> Bool {
  every id: Text {
    every diner: Text {
      paid_by(state.dishes.row(id), diner)
        == paid_by(was.dishes.row(id), diner) + shown_for(lines, id, diner)
    }
  }
}

// The same for one dish.
spec fn is_shown(dish: Dish, was: Dish, id: Str, lines: [ReceiptLine]) -> Bool {
  every diner: Text {
    paid_by(dish, diner) == paid_by(was, diner) + shown_for(lines, id, diner)
  }
}

spec fn paid_by(dish: Dish?, diner: Str) -> Int {
  shared = dish else return 0
  shared.shares.sum(share => if share.diner == diner { share.paid?.amount else 0 } else { 0 })
}

spec fn shown_for(lines: [ReceiptLine], dish: Str, diner: Str) -> Int {
  lines.sum(line => if line.dish == dish and line.diner == diner { line.paid } else { 0 })
}
