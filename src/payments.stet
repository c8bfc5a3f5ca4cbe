// Takes payments and writes their receipts. A payment names diners and not a tab, so one that
// arrives late can't pay for strangers whose table has since been joined to theirs.
import error
import server/http { Request }
import server/verbs { Verbs }
import ./accounts { Waiter }
import ./changes { Diners, Outcome, Pay }
import ./debts
import ./dish { Dish, Share }
import ./money { Percent, Rates }
import ./reviews
import ./rules
import ./state { database, Receipt, ReceiptLine, Signature, State }
import ./tabs
import ./tab_specs

pub fn add_routes(edit router: http.Router<Text>) { router.read("GET /receipts/:id", show_receipt) }

fn show_receipt(_: Waiter, request: Request, id: Str) -> Receipt {
  database.read(request, state => error.found(state.receipts.get(id)))
}

// The waiter already has the money, so a payment is never refused. Diners and dishes that the
// server doesn't have are passed over, and what's left goes to the owner.
pub fn pay(
  edit state: State,
  id: Str,
  payment: Pay,
  taken_at: Moment,
  received: Signature,
) -> Outcome {
  claim state.receipts.row(id) is some(receipt)
    and receipt.amount == payment.amount
    and receipt.method == payment.method
    and receipt.diners == payment.diners.map(diner => Text(diner))
    and is_recorded(state, old state, receipt.lines)
    and receipt.lines.sum(line => line.paid) + receipt.excess == payment.amount
    and (result is :sent_to_owner) == (receipt.excess > 0)
    and every line in receipt.lines { is_meant_for(payment, line) }

  // Nobody is taken to have paid for a dish that hadn't been ordered yet, unless they named it.
  claim if payment.dishes is none and state.receipts.row(id) is some(receipt) {
    every line in receipt.lines {
      (old state).dishes.row(line.dish) is some(dish) and dish.ordered_at <= taken_at
    }
  }

  claim has_priced_at(state, old state, payment.quote())
  claim tab_specs.has_only_opened(state, old state)
  claim every tab: Text {
    state.tabs.row(tab) == (old state).tabs.row(tab)
      or any diner in payment.diners { tab_specs.main_of_diner(old state, diner) == tab }
  }

  // Whoever pays all that they were quoted owes nothing more, whatever discount they get later.
  claim if payment.quote() is some(quote) {
    payers = payers_of(old state, payment)
    meant = dishes_meant(old state, payment, payers, taken_at)
    payment.amount < due_for(old state, meant, payers, quote) or has_settled(state, old state)
  }

  seated = payers_of(state, payment)
  dishes = dishes_meant(state, payment, seated, taken_at)
  (lines, excess) = spend(edit state, payment.amount, seated, dishes, payment.quote())
  show_debts(edit state, lines)
  Pay { amount, method, .. } = payment
  diners = payment.diners.map(diner => Text(diner))
  issue(edit state, id, Receipt { diners, amount, method, received, lines, excess })
  if excess == 0 { :applied } else { :sent_to_owner }
}

// Those of a payment's diners whom the server has.
fn payers_of(state: State, payment: Pay) -> List<Text> {
  claim every id: Text {
    result.has(id)
      == (state.diners.row(id) is not none and any diner in payment.diners { diner == id })
  }

  payment.diners.map(diner => Text(diner)).filter(diner => state.diners.has(diner))
}

// The dishes that a payment names and the server has, or else those that its diners had ordered by
// its time.
fn dishes_meant(state: State, payment: Pay, diners: [Text], taken_at: Moment) -> List<Text> {
  claim every id: Text { result.count_of(id) <= 1 }
  claim every id in result {
    if payment.dishes is some(named) {
      any dish in named { dish == id }
    } else {
      state.dishes.row(id) is some(dish) and dish.ordered_at <= taken_at
    }
  }

  if payment.dishes is some(named) {
    return named.map(dish => Text(dish)).filter(dish => state.dishes.has(dish))
  }

  billed = debts.dishes_of(state, diners)
  var ordered = List<Text>()
  for done, id in billed {
    invariant every dish: Text { ordered.count_of(dish) <= billed[..done].count_of(dish) }

    if state.dish(id).ordered_at <= taken_at { ordered.push(id) }
  }

  ordered
}

// A low quote can leave a debt on a share that was free when its tab was closed. What's unpaid of a
// written-off share is no debt.
fn show_debts(edit state: State, lines: [ReceiptLine]) {
  claim identical(state, State { ..old state, tabs: state.tabs })
  claim tab_specs.has_only_opened(state, old state)
  claim every tab: Text {
    state.tabs.row(tab) == (old state).tabs.row(tab)
      or any line in lines { tab_specs.main_of_diner(old state, line.diner) == tab }
  }

  for line in lines {
    if line.still_owed > 0 and not state.dish(line.dish).is_written_off_for(line.diner) {
      tabs.show_debt_of(edit state, line.diner)
    }
  }
}

spec fn is_meant_for(payment: Pay, line: ReceiptLine) -> Bool {
  if payment.dishes is some(named) and not any dish in named { dish == line.dish } { return false }
  any diner in payment.diners { diner == line.diner }
}

// Puts the money that a review holds toward what these diners owe.
pub fn credit(edit state: State, review: Int, amount: Size, wanted: Diners, received: Signature) {
  diners = debts.named_diners(state, wanted)
  dishes = debts.dishes_of(state, diners)
  (lines, excess) = spend(edit state, amount, diners, dishes, quote: none)
  if lines.is_empty() { fail debts.nothing_owed() }

  // No device's id can have a dot.
  receipt = Receipt { diners, amount, from_review: review, received, lines, excess }
  issue(edit state, "credit.{review}", receipt)
}

fn issue(edit state: State, id: Str, take receipt: Receipt) {
  if receipt.excess > 0 {
    reviews.raise(edit state, :double_payment, id, receipt.received, held: receipt.excess)
  }

  (number, period) = (state.receipts.size() + 1, state.open_period())
  state.receipts.insert(id, Receipt { ..receipt, number, period })
}

// Whether no dish has come or gone, and none has been cooked, canceled, repriced or written off.
spec fn has_only_payments(state: State, was: State) -> Bool {
  every id: Text {
    if was.dishes.row(id) is some(earlier) {
      state.dishes.row(id) is some(dish) and is_payment(dish, earlier)
    } else {
      state.dishes.row(id) is none
    }
  }
}

spec fn is_payment(dish: Dish, was: Dish) -> Bool {
  dish.follows(was)
    and dish.has_no_new_write_off(was)
    and dish.standing == was.standing
    and dish.is_cooked == was.is_cooked
}

// Whether each share that has had its first money is fixed at the quote, or if there's none, at the
// discount on its diner's tab.
spec fn has_priced_at(state: State, was: State, quote: Percent?) -> Bool {
  every id: Text {
    if was.dishes.row(id) is some(earlier) and state.dishes.row(id) is some(dish) {
      is_priced_at(dish, earlier, was, quote)
    }
  }
}

spec fn is_priced_at(dish: Dish, earlier: Dish, was: State, quote: Percent?) -> Bool {
  dish.shares.size == earlier.shares.size and every i, share in dish.shares {
    share.diner == earlier.shares[i].diner
      and share.slice == earlier.shares[i].slice
      and if earlier.shares[i].paid is none and share.paid is some(paid) {
        paid.discount == (quote else tab_specs.discount_of_diner(was, share.diner))
      }
  }
}

// What these diners owe for these dishes at a quoted discount. No tab comes into it.
spec fn due_for(state: State, dishes: [Text], diners: [Text], quote: Percent) -> Int {
  dishes.sum(id => due_on(state.dishes.row(id), diners, quote))
}

spec fn due_on(row: Dish?, diners: [Text], quote: Percent) -> Int {
  claim result >= 0

  dish = row else return 0
  if dish.standing is :canceled { return 0 }
  dish.shares.sum(share => if diners.has(share.diner) and not share.is_written_off {
    balance(share, dish.service, quote)
  } else {
    0
  })
}

spec fn balance(share: Share, service: Percent, discount: Percent) -> Int {
  cost = share.slice.charge(Rates { discount: share.paid?.discount else discount, service })
  cost.food - cost.discount + cost.service - (share.paid?.amount else 0)
}

// Whether each share that has had any money since `was` is written off, or is paid in full at the
// price that it keeps.
spec fn has_settled(state: State, was: State) -> Bool {
  every id: Text {
    if was.dishes.row(id) is some(earlier) and state.dishes.row(id) is some(dish) {
      is_settled(dish, earlier)
    }
  }
}

spec fn is_settled(dish: Dish, earlier: Dish) -> Bool {
  dish.shares.size == earlier.shares.size and every i, share in dish.shares {
    share == earlier.shares[i]
      or share.is_written_off
      or (share.paid is some(paid) and balance(share, dish.service, paid.discount) == 0)
  }
}

// Whether each diner's share of each dish has gone up by just what these lines say.
spec fn is_recorded(state: State, was: State, lines: [ReceiptLine]) -> Bool {
  every id: Text {
    every diner: Text {
      paid_by(state.dishes.row(id), diner)
        == paid_by(was.dishes.row(id), diner) + shown_for(lines, id, diner)
    }
  }
}

spec fn paid_by(dish: Dish?, diner: Str) -> Int {
  shared = dish else return 0
  shared.shares.sum(share => if share.diner == diner { share.paid?.amount else 0 } else { 0 })
}

spec fn shown_for(lines: [ReceiptLine], dish: Str, diner: Str) -> Int {
  lines.sum(line => if line.dish == dish and line.diner == diner { line.paid } else { 0 })
}

// Spends `amount` on the diners' shares of these dishes, and returns the receipt's lines and what's
// left. Written-off shares get only what the others don't need.
fn spend(
  edit state: State,
  amount: Size,
  diners: [Text],
  dishes: [Text],
  quote: Percent?,
) -> (List<ReceiptLine>, Size) {
  claim result.0.sum(line => line.paid) + result.1 == amount
  claim identical(state, State { ..old state, dishes: state.dishes })
  claim has_only_payments(state, old state)
  claim has_priced_at(state, old state, quote)
  claim if quote is some(percent) and amount >= due_for(old state, dishes, diners, percent) {
    has_settled(state, old state)
  }

  claim state.dishes.sum_change((old state).dishes, rules.money_on_bills) == amount - result.1

  // The lines say just what was put on each share, and only these diners' dishes get any.
  claim is_recorded(state, old state, result.0)
  claim every line in result.0 { diners.has(line.diner) and dishes.has(line.dish) }

  (lines, left) = spend_on(edit state, amount, diners, dishes, quote, is_written_off: false)
  if left == 0 { return (lines, 0) }

  written_off = dishes.filter(id => state.dishes.get(id)?.has_write_off() == true)
  (more, excess) = spend_on(edit state, left, diners, written_off, quote, is_written_off: true)
  (lines + more, excess)
}

// Does that for just the shares that are written off, or just the others. The oldest dishes go
// first, except that a debt comes last if the owner may yet remove its dish.
fn spend_on(
  edit state: State,
  amount: Size,
  diners: [Text],
  dishes: [Text],
  quote: Percent?,
  is_written_off: Bool,
) -> (List<ReceiptLine>, Size) {
  claim result.0.sum(line => line.paid) + result.1 == amount
  claim identical(state, State { ..old state, dishes: state.dishes })
  claim has_only_payments(state, old state)
  claim has_priced_at(state, old state, quote)
  claim if is_written_off { has_settled(state, old state) }
  claim if quote is some(percent) and amount >= due_for(old state, dishes, diners, percent) {
    has_settled(state, old state)
  }

  claim state.dishes.sum_change((old state).dishes, rules.money_on_bills) == amount - result.1

  // The lines say just what was put on each share, and only these diners' dishes get any.
  claim is_recorded(state, old state, result.0)
  claim every line in result.0 { diners.has(line.diner) and dishes.has(line.dish) }

  discounts = debts.discounts_for(state, diners, quote)
  queue = dishes.map(id => {
    dish = state.dish(id)
    (dish.standing is :disputed and not is_written_off, dish.number, id)
  })

  // A payment in full always has enough left for the dishes that are still to come.
  spec percent = quote else 0
  spec is_in_full =
    not is_written_off and quote is not none and amount >= due_for(state, dishes, diners, percent)
  sorted = queue.sorted()
  prove sorted.sum(it => due_on(state.dishes.row(it.2), diners, percent))
    == due_for(state, dishes, diners, percent)

  var lines = List<ReceiptLine>(), left: Size = amount
  for done, (_, _, id) in sorted {
    invariant lines.sum(line => line.paid) + left == amount
    invariant has_only_payments(state, old state)
    invariant has_priced_at(state, old state, quote)
    invariant state.dishes.sum_change((old state).dishes, rules.money_on_bills) == amount - left
    invariant is_recorded(state, old state, lines)
    invariant every line in lines { diners.has(line.diner) and dishes.has(line.dish) }
    invariant if is_in_full or is_written_off { has_settled(state, old state) }
    invariant if is_in_full {
      left >= sorted[done..].sum(it => due_on((old state).dishes.row(it.2), diners, percent))
    }

    invariant if is_in_full {
      every other: Text {
        due_on(state.dishes.row(other), diners, percent)
          <= due_on((old state).dishes.row(other), diners, percent)
      }
    }

    if left == 0 { break }
    var dish = state.dish(id)
    if dish.standing is :canceled { continue }

    left_before = left
    prove if is_in_full { left >= due_on(state.dishes.row(id), diners, percent) }
    for position in 0..dish.shares.size {
      invariant lines.sum(line => line.paid) + left == amount
      invariant is_payment(dish, state.dish(id))
      invariant is_priced_at(dish, (old state).dish(id), old state, quote)
      invariant dish.amount_paid() == state.dish(id).amount_paid() + left_before - left
      invariant every line in lines { diners.has(line.diner) and dishes.has(line.dish) }
      invariant left <= left_before and (left < left_before or identical(dish, state.dish(id)))
      invariant if is_in_full or is_written_off { is_settled(dish, (old state).dish(id)) }
      invariant if is_in_full {
        due_on(dish, diners, percent)
          == due_on(state.dishes.row(id), diners, percent) - left_before + left
      }

      invariant every other: Text {
        every diner: Text {
          paid_by(if other == id { some(dish) } else { state.dishes.row(other) }, diner)
            == paid_by((old state).dishes.row(other), diner) + shown_for(lines, other, diner)
        }
      }

      if dish.shares[position].is_written_off != is_written_off { continue }
      discount = discounts.get(dish.shares[position].diner) else continue
      prove if is_in_full {
        balance(dish.shares[position], dish.service, percent) <= due_on(dish, diners, percent)
      }

      paid = dish.pay(position, left, discount)
      if paid == 0 { continue }

      left -= paid
      share = dish.shares[position]
      lines.push(ReceiptLine {
        diner: share.diner,
        dish: id,
        name: dish.name,
        charge: dish.charge(share, discount),
        paid,
        still_owed: dish.unpaid(share, discount),
      })
    }

    if left < left_before { state.dishes.put(id, dish) }
  }

  (lines, left)
}
