// Takes payments and writes their receipts. A payment names diners and not a tab, so one that
// arrives late can't pay for strangers whose table has since been joined to theirs.
import error
import server/http { Request }
import server/verbs { Verbs }
import ./accounts { Waiter }
import ./changes { Diners, Outcome, Pay }
import ./debts
import ./reviews
import ./spending
import ./state { database, Receipt, ReceiptLine, Signature, State }
import ./tabs
import ./tab_specs

pub fn add_routes(edit router: http.Router<Text>) { router.read("GET /receipts/:id", show_receipt) }

fn show_receipt(_: Waiter, request: Request, id: Str) -> Receipt {
  database.read(request, state => error.found(state.receipts.get(id)))
}

// The waiter already has the money, so a payment is never refused. Diners and dishes that the
// server doesn't have are passed over, and what's left goes to the owner.
pub fn pay(
  edit state: State,
  id: Str,
  payment: Pay,
  taken_at: Moment,
  received: Signature,
) -> Outcome {
  claim state.receipts.row(id) is some(receipt)
    and receipt.amount == payment.amount
    and receipt.method == payment.method
    and receipt.diners == payment.diners.map(diner => Text(diner))
    and spending.is_recorded(state, old state, receipt.lines)
    and receipt.lines.sum(line => line.paid) + receipt.excess == payment.amount
    and (result is :sent_to_owner) == (receipt.excess > 0)
    and every line in receipt.lines { is_meant_for(payment, line) }

  // Nobody is taken to have paid for a dish that hadn't been ordered yet, unless they named it.
  claim if payment.dishes is none and state.receipts.row(id) is some(receipt) {
    every line in receipt.lines {
      (old state).dishes.row(line.dish) is some(dish) and dish.ordered_at <= taken_at
    }
  }

  claim spending.has_priced_at(state, old state, payment.quote())
  claim tab_specs.has_only_opened(state, old state)
  claim every tab: Text {
    state.tabs.row(tab) == (old state).tabs.row(tab)
      or any diner in payment.diners { tab_specs.main_of_diner(old state, diner) == tab }
  }

  // Whoever pays all that they were quoted owes nothing more, whatever discount they get later.
  claim if payment.quote() is some(quote) {
    payers = payers_of(old state, payment)
    meant = dishes_meant(old state, payment, payers, taken_at)
    payment.amount < spending.due_for(old state, meant, payers, quote)
      or spending.has_settled(state, old state)
  }

  seated = payers_of(state, payment)
  dishes = dishes_meant(state, payment, seated, taken_at)
  (lines, excess) = spending.spend(edit state, payment.amount, seated, dishes, payment.quote())
  show_debts(edit state, lines)
  Pay { amount, method, .. } = payment
  diners = payment.diners.map(diner => Text(diner))
  issue(edit state, id, Receipt { diners, amount, method, received, lines, excess })
  if excess == 0 { :applied } else { :sent_to_owner }
}

// Those of a payment's diners whom the server has.
fn payers_of(state: State, payment: Pay) -> List<Text> {
  claim every id: Text {
    result.has(id)
      == (state.diners.row(id) is not none and any diner in payment.diners { diner == id })
  }

  payment.diners.map(diner => Text(diner)).filter(diner => state.diners.has(diner))
}

// The dishes that a payment names and the server has, or else those that its diners had ordered by
// its time.
fn dishes_meant(state: State, payment: Pay, diners: [Text], taken_at: Moment) -> List<Text> {
  claim every id: Text { result.count_of(id) <= 1 }
  claim every id in result {
    if payment.dishes is some(named) {
      any dish in named { dish == id }
    } else {
      state.dishes.row(id) is some(dish) and dish.ordered_at <= taken_at
    }
  }

  if payment.dishes is some(named) {
    return named.map(dish => Text(dish)).filter(dish => state.dishes.has(dish))
  }

  billed = debts.dishes_of(state, diners)
  var ordered = List<Text>()
  for done, id in billed {
    invariant every dish: Text { ordered.count_of(dish) <= billed[..done].count_of(dish) }

    if state.dish(id).ordered_at <= taken_at { ordered.push(id) }
  }

  ordered
}

// A low quote can leave a debt on a share that was free when its tab was closed. What's unpaid of a
// written-off share is no debt.
fn show_debts(edit state: State, lines: [ReceiptLine]) {
  claim identical(state, State { ..old state, tabs: state.tabs })
  claim tab_specs.has_only_opened(state, old state)
  claim every tab: Text {
    state.tabs.row(tab) == (old state).tabs.row(tab)
      or any line in lines { tab_specs.main_of_diner(old state, line.diner) == tab }
  }

  for line in lines {
    if line.still_owed > 0 and not state.dish(line.dish).is_written_off_for(line.diner) {
      tabs.show_debt_of(edit state, line.diner)
    }
  }
}

spec fn is_meant_for(payment: Pay, line: ReceiptLine) -> Bool {
  if payment.dishes is some(named) and not any dish in named { dish == line.dish } { return false }
  any diner in payment.diners { diner == line.diner }
}

// Puts the money that a review holds toward what these diners owe.
pub fn credit(edit state: State, review: Int, amount: Size, wanted: Diners, received: Signature) {
  diners = debts.named_diners(state, wanted)
  dishes = debts.dishes_of(state, diners)
  (lines, excess) = spending.spend(edit state, amount, diners, dishes, quote: none)
  if lines.is_empty() { fail debts.nothing_owed() }

  // No device's id can have a dot.
  receipt = Receipt { diners, amount, from_review: review, received, lines, excess }
  issue(edit state, "credit.{review}", receipt)
}

fn issue(edit state: State, id: Str, take receipt: Receipt) {
  if receipt.excess > 0 {
    reviews.raise(edit state, :double_payment, id, receipt.received, held: receipt.excess)
  }

  (number, period) = (state.receipts.size() + 1, state.open_period())
  state.receipts.insert(id, Receipt { ..receipt, number, period })
}
