// Rules that tie one table's rows to another's, and are checked before every save. Each keeps
// double-entry accounts of a change, so that one mistake can't hide behind another as it could in a
// grand total. They call none of the code that takes payments.
import server/saved_state { Tx }
import server/store
import ./money { Charge, Rates }
import ./state { Matter, Receipt, State }

pub fn check_receipts(before: State, after: State, edit tx: Tx) {
  all_add_up = after.receipts.all_changes(before.receipts, (_, _, receipt) => {
    adds_up(receipt else return false)
  })

  tx.guard_rule("a receipt adds up, and pays only for its own diners", all_add_up)
  tx.guard_rule("receipts show just what was put on each share", lines_match_shares(before, after))
}

fn adds_up(receipt: Receipt) -> Bool {
  diners = Set.of(receipt.diners)
  receipt.lines.sum(line => line.paid) + receipt.excess == receipt.amount
    and receipt.lines.all(line => line.paid > 0 and diners.has(line.diner))
}

// The charge is part of the account, so a line with the wrong price doesn't match its share.
data ShareAccount { dish: Text, diner: Text, charge: Charge }

fn lines_match_shares(before: State, after: State) -> Bool {
  var accounts = Map<ShareAccount, Int>()
  each_entry(before.receipts, after.receipts, (_, receipt, sign) => {
    for line in receipt.lines {
      account = ShareAccount { dish: line.dish, diner: line.diner, charge: line.charge }
      accounts.get_or_insert(account, 0) += sign * line.paid
    }
  })

  each_entry(before.dishes, after.dishes, (id, dish, sign) => {
    for share in dish.shares {
      paid = share.paid else continue
      charge = share.slice.charge(Rates { discount: paid.discount, service: dish.service })
      account = ShareAccount { dish: id, diner: share.diner, charge }
      accounts.get_or_insert(account, 0) -= sign * paid.amount
    }
  })

  accounts.all((_, balance) => balance == 0)
}

pub fn check_reviews(before: State, after: State, edit tx: Tx) {
  tx.guard_rule("money that's on no bill is held by its own review", held_matches(before, after))
  tx.guard_rule("a disputed dish has one open review", disputes_match(before, after))

  carried_out = after.reviews.all_changes(before.reviews, (_, _, new_review) => {
    review = new_review else return false
    match review.ruling?.decision else return true {
      :remove => after.dishes.get(review.subject)?.standing == :canceled
      :charge => after.dishes.get(review.subject)?.standing == :upheld
      :acknowledge | :refund | :credit | :keep => true
    }
  })

  tx.guard_rule("a dispute ends as the owner ruled", carried_out)
}

type HeldAccount = held(Matter, Text) | credited(Int)

fn held_matches(before: State, after: State) -> Bool {
  var accounts = Map<HeldAccount, Int>()
  each_entry(before.receipts, after.receipts, (id, receipt, sign) => {
    accounts.get_or_insert(:held(:double_payment, id), 0) += sign * receipt.excess
    if receipt.from_review is some(review) {
      accounts.get_or_insert(:credited(review), 0) -= sign * receipt.amount
    }
  })

  each_entry(before.dishes, after.dishes, (id, dish, sign) => {
    if dish.standing is :canceled {
      accounts.get_or_insert(:held(:paid_then_canceled, id), 0) += sign * dish.amount_paid()
    }
  })

  each_entry(before.reviews, after.reviews, (id, review, sign) => {
    accounts.get_or_insert(:held(review.matter, review.subject), 0) -= sign * review.held
    if review.ruling?.decision == :credit {
      accounts.get_or_insert(:credited(id), 0) += sign * review.held
    }
  })

  accounts.all((_, balance) => balance == 0)
}

fn disputes_match(before: State, after: State) -> Bool {
  var disputes = Map<Text, Int>()
  each_entry(before.dishes, after.dishes, (id, dish, sign) => {
    if dish.standing is :disputed { disputes.get_or_insert(id, 0) += sign }
  })

  each_entry(before.reviews, after.reviews, (_, review, sign) => {
    if review.matter is :cooked_then_canceled and review.ruling is none {
      disputes.get_or_insert(review.subject, 0) -= sign
    }
  })

  disputes.all((_, balance) => balance == 0)
}

// Calls `enter` for each row that has changed: with -1 as it was, and with 1 as it is now.
fn each_entry<K: store.SavedKey, V: Copy + Owned + Equal, By: store.Indexes<K, V>>(
  before: store.Table<K, V, store.InMemory, By>,
  after: store.Table<K, V, store.InMemory, By>,
  enter: fn(K, V, Int),
) {
  _ = after.all_changes(before, (key, old_row, new_row) => {
    if old_row is some(row) { enter(key, row, -1) }
    if new_row is some(row) { enter(key, row, 1) }
    true
  })
}
