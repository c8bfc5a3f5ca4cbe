// Rules that tie one table's rows to another's, and are checked before every save. They keep
// double-entry accounts of a change, so that one mistake can't hide behind another as it could in a
// grand total. They call none of the code that takes payments.
import server/saved_state { Tx }
import server/store
import ./changes { Method }
import ./dish { Dish }
import ./money { Charge, Rates }
import ./state { CanceledDish, Matter, Receipt, Report, Review, State }

pub fn check(before: State, after: State, edit tx: Tx) {
  all_add_up = after.receipts.all_changes(before.receipts, (_, _, receipt) => {
    adds_up(receipt else return false)
  })

  tx.guard_rule("a receipt adds up, and pays only for its own diners", all_add_up)

  var books = Books {}
  each_entry(before.receipts, after.receipts, (id, row, sign) => books.add_receipt(id, row, sign))
  each_entry(before.dishes, after.dishes, (id, row, sign) => books.add_dish(id, row, sign))
  each_entry(before.reviews, after.reviews, (id, row, sign) => books.add_review(id, row, sign))
  each_entry(before.canceled, after.canceled, (_, row, sign) => books.add_canceled(row, sign))
  tx.guard_rule("receipts show just what was put on each share", is_balanced(books.shares))
  tx.guard_rule("money that's on no bill is held by its own review", is_balanced(books.held))
  tx.guard_rule("a credit spends just what its own review held", is_balanced(books.credits))
  tx.guard_rule("a disputed dish has one open review", is_balanced(books.disputes))
  tx.guard_rule(
    "just the dishes that are canceled uncooked are recorded",
    is_balanced(books.canceled),
  )

  carried_out = after.reviews.all_changes(before.reviews, (_, _, new_review) => {
    review = new_review else return false
    match review.ruling?.decision else return true {
      :remove => after.dishes.get(review.subject)?.standing == :canceled
      :charge => after.dishes.get(review.subject)?.standing == :upheld
      :acknowledge | :refund | :credit | :keep => true
    }
  })

  tx.guard_rule("a dispute ends as the owner ruled", carried_out)
}

pub fn check_reports(before: State, after: State, edit tx: Tx) {
  all_balance = after.cashups.all_changes(before.cashups, (number, _, cashup) => {
    last = after.cashups.get(number - 1)?.report
    balances(cashup?.report else return false, (last?.owed else 0) - (last?.held else 0))
  })

  tx.guard_rule("a report balances", all_balance)

  all_listed = after.cashups.all_changes(before.cashups, (_, _, cashup) => {
    lists_its_payments(after, cashup?.report else return false)
  })

  tx.guard_rule("a report lists each payment of its period once, and no others", all_listed)

  none_missed = after.cashups.all_changes(before.cashups, (number, _, cashup) => {
    reported = after.cashups.get(number - 1)?.totals.canceled_count else 0
    count = after.canceled.size()
    cashup?.report.canceled?.size == count - reported and cashup?.totals.canceled_count == count
  })

  tx.guard_rule("a report has as many canceled dishes as its period", none_missed)
}

// `opening` is the last cash-up's `owed` less its `held`.
fn balances(report: Report, opening: Int) -> Bool {
  Report { sales, refunded, tips, taken, owed, held, .. } = report
  owed - held == opening + sales.total + refunded + tips - sales.written_off - taken
}

fn lists_its_payments(state: State, report: Report) -> Bool {
  // A payment can't be corrected before it arrives, so the report has all of its corrections.
  corrections = report.corrections else return false
  var corrected = Map<Text, Method>()
  for correction in corrections { corrected[correction.payment] = correction.method }

  var listed = List<Text>()
  for row in report.takings {
    var amount = 0
    for id in row.receipts {
      receipt = state.receipts.get(id) else return false
      method = corrected.get(id) else receipt.method
      if receipt.received.by != row.by or method != row.method { return false }
      amount += receipt.amount
      listed.push(id)
    }

    if amount != row.amount { return false }
  }

  listed.sorted() == state.receipts.all_with_key(it => it.period, report.number).keys()
    and report.taken == report.takings.sum(row => row.amount)
}

fn adds_up(receipt: Receipt) -> Bool {
  diners = Set.of(receipt.diners)
  receipt.lines.sum(line => line.paid) + receipt.excess == receipt.amount
    and receipt.lines.all(line => line.paid > 0 and diners.has(line.diner))
}

// The charge is part of the account, so a line with the wrong price doesn't match its share.
data ShareAccount { dish: Text, diner: Text, charge: Charge }

// One table adds to each of these accounts, and another has to take the same amount away.
data Books {
  shares: Map<ShareAccount, Int> = Map(),
  held: Map<(Matter, Text), Int> = Map(),
  credits: Map<Int, Int> = Map(),
  disputes: Map<Text, Int> = Map(),
  canceled: Map<Text, Int> = Map(),
}

fn Books.add_receipt(edit self, id: Str, receipt: Receipt, sign: Int) {
  for line in receipt.lines {
    account = ShareAccount { dish: line.dish, diner: line.diner, charge: line.charge }
    @shares.get_or_insert(account, 0) += sign * line.paid
  }

  @held.get_or_insert((:double_payment, id), 0) += sign * receipt.excess
  if receipt.from_review is some(review) {
    @credits.get_or_insert(review, 0) -= sign * receipt.amount
  }
}

fn Books.add_dish(edit self, id: Str, dish: Dish, sign: Int) {
  for share in dish.shares {
    paid = share.paid else continue
    charge = share.slice.charge(Rates { discount: paid.discount, service: dish.service })
    account = ShareAccount { dish: id, diner: share.diner, charge }
    @shares.get_or_insert(account, 0) -= sign * paid.amount
  }

  match dish.standing {
    :canceled => @held.get_or_insert((:paid_then_canceled, id), 0) += sign * dish.amount_paid()
    :disputed => @disputes.get_or_insert(id, 0) += sign
    :billed | :upheld => {}
  }

  if dish.standing is :canceled and not dish.is_cooked { @canceled.get_or_insert(id, 0) += sign }
}

fn Books.add_review(edit self, id: Int, review: Review, sign: Int) {
  @held.get_or_insert((review.matter, review.subject), 0) -= sign * review.held
  if review.ruling?.decision == :credit { @credits.get_or_insert(id, 0) += sign * review.held }
  if review.matter is :cooked_then_canceled and review.ruling is none {
    @disputes.get_or_insert(review.subject, 0) -= sign
  }

  // Its dish was uncooked when it was canceled, and so keeps its record.
  if review.matter is :canceled_then_cooked { @canceled.get_or_insert(review.subject, 0) += sign }
}

fn Books.add_canceled(edit self, record: CanceledDish, sign: Int) {
  @canceled.get_or_insert(record.dish, 0) -= sign
}

fn is_balanced<K: Key>(accounts: Map<K, Int>) -> Bool { accounts.all((_, balance) => balance == 0) }

// Calls `enter` for each row that has changed: with -1 as it was, and with 1 as it is now.
fn each_entry<K: store.SavedKey, V: Copy + Owned + Equal, By: store.Indexes<K, V>>(
  before: store.Table<K, V, store.InMemory, By>,
  after: store.Table<K, V, store.InMemory, By>,
  enter: fn(K, V, Int),
) {
  _ = after.all_changes(before, (key, old_row, new_row) => {
    if old_row is some(row) { enter(key, row, -1) }
    if new_row is some(row) { enter(key, row, 1) }
    true
  })
}
