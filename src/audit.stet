// Rules that tie one table's rows to another's, and are checked before every save. Each keeps
// double-entry accounts of a change, so that one mistake can't hide behind another as it could in a
// grand total. They call none of the code that takes payments.
import server/saved_state { Tx }
import server/store
import ./money { Charge, Rates }
import ./state { Receipt, State }

pub fn check_receipts(before: State, after: State, edit tx: Tx) {
  all_add_up = after.receipts.all_changes(before.receipts, (_, _, receipt) => {
    adds_up(receipt else return false)
  })

  tx.guard_rule("a receipt adds up, and pays only for its own diners", all_add_up)
  tx.guard_rule("receipts show just what was put on each share", lines_match_shares(before, after))
}

fn adds_up(receipt: Receipt) -> Bool {
  diners = Set.of(receipt.diners)
  receipt.lines.sum(line => line.paid) + receipt.excess == receipt.amount
    and receipt.lines.all(line => line.paid > 0 and diners.has(line.diner))
}

// The charge is part of the account, so a line with the wrong price doesn't match its share.
data ShareAccount { dish: Text, diner: Text, charge: Charge }

fn lines_match_shares(before: State, after: State) -> Bool {
  var accounts = Map<ShareAccount, Int>()
  each_entry(before.receipts, after.receipts, (_, receipt, sign) => {
    for line in receipt.lines {
      account = ShareAccount { dish: line.dish, diner: line.diner, charge: line.charge }
      accounts.get_or_insert(account, 0) += sign * line.paid
    }
  })

  each_entry(before.dishes, after.dishes, (id, dish, sign) => {
    for share in dish.shares {
      paid = share.paid else continue
      charge = share.slice.charge(Rates { discount: paid.discount, service: dish.service })
      account = ShareAccount { dish: id, diner: share.diner, charge }
      accounts.get_or_insert(account, 0) -= sign * paid.amount
    }
  })

  accounts.all((_, balance) => balance == 0)
}

// Calls `enter` for each row that has changed: with -1 as it was, and with 1 as it is now.
fn each_entry<K: store.SavedKey, V: Copy + Owned + Equal, By: store.Indexes<K, V>>(
  before: store.Table<K, V, store.InMemory, By>,
  after: store.Table<K, V, store.InMemory, By>,
  enter: fn(K, V, Int),
) {
  _ = after.all_changes(before, (key, old_row, new_row) => {
    if old_row is some(row) { enter(key, row, -1) }
    if new_row is some(row) { enter(key, row, 1) }
    true
  })
}
