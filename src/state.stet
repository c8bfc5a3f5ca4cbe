// The stored tables, whose rows and indexes are in these parts. rules.stet and audit.stet have the
// rules that every change to them has to keep.
part tab_rows, money_rows, review_rows, report_rows

import json { Json }
import server/saved_state { Tx }
import server/store
import ./audit
import ./changes { Change, Diners, Id, Method, Name, Outcome, Stamp }
import ./dish { Dish }
import ./money { Charge, Percent }
import ./rules

// The library's role for each job. A cook has 0.
pub const waiter_role = 1
pub const owner_role = 2

// Who did something, by their name at the time, and when the server heard of it.
pub data Signature { by: Text, at: Moment }

// A change that has been merged. It's kept for good, since a device may send it again at any time.
pub data Merged { change: Change, sent: Signature, outcome: Outcome }

pub type State {
  pub merged: store.Table<Text, Merged> = store.Table(),
  pub tabs: store.Table<Text, Tab, store.InMemory, TabIndexes> = store.Table(),
  pub diners: store.Table<Text, Diner, store.InMemory, DinerIndexes> = store.Table(),
  pub dishes: store.Table<Text, Dish, store.InMemory, DishIndexes> = store.Table(),
  pub receipts: store.Table<Text, Receipt, store.InMemory, ReceiptIndexes> = store.Table(),
  pub tickets: store.Table<Int, Ticket, store.InMemory, TicketIndexes> = store.Table(),
  pub reviews: store.Table<Int, Review, store.InMemory, ReviewIndexes> = store.Table(),
  pub write_offs: store.Table<Int, WriteOff, store.InMemory, WriteOffIndexes> = store.Table(),
  pub corrections: store.Table<Int, Correction, store.InMemory, CorrectionIndexes> = store.Table(),
  pub canceled: store.Table<Int, CanceledDish, store.InMemory, CanceledIndexes> = store.Table(),
  pub cashups: store.Table<Int, Cashup, store.InMemory, CashupIndexes> = store.Table(),
}

pub State is store.Tables

// These look up an id that's known to be good, as one from another row is.
pub fn State.tab(self, id: Str) -> Tab { @tabs.get(id) else panic("tabs are never removed") }

pub fn State.diner(self, id: Str) -> Diner {
  @diners.get(id) else panic("diners are never removed")
}

pub fn State.dish(self, id: Str) -> Dish { @dishes.get(id) else panic("dishes are never removed") }

// When a change that has been merged counts as made.
pub fn State.time_of(self, change: Str) -> Moment {
  merged = @merged.get(change) else panic("a merged change is never forgotten")
  changes.time_made(merged.change.at, merged.sent.at)
}

pub fn State.has_ticket(self, dish: Str, news: News) -> Bool {
  @tickets.count_by(it => it.about, (dish, news.name)) > 0
}

// The number of the next cash-up. Periods don't go by the clock, which may be set back.
pub fn State.open_period(self) -> Int { @cashups.size() + 1 }

pub const database = saved_state.Database<State>.new()

pub State is saved_state.Stored {
  keeps_members = true

  // This runs after every change, whichever route made it. If a rule is broken, nothing is saved.
  // The only other rules on stored data are the indexes' unique keys, and those on a row's type.
  fn rules(before: State, after: State, edit tx: Tx) {
    rules.check_history(before, after, edit tx)  // Nothing is removed, rewritten or undone.
    rules.check_joins(before, after, edit tx)    // A joined tab points straight to its main tab.
    rules.check_kitchen(before, after, edit tx)  // The tickets tell of just what has happened.
    rules.check_money(before, after, edit tx)    // What's paid keeps its price, and none is lost.
    rules.check_owner(before, after, edit tx)    // Some things only the owner may do.
    rules.check_periods(before, after, edit tx)  // Only the open period is added to or ended.
    audit.check(before, after, edit tx)          // Receipts, dishes and reviews all agree.
    audit.check_reports(before, after, edit tx)  // A cash-up balances, and leaves nothing out.

    // Their `proved require` lines are passed on to the routes only if this function has one too.
    proved require true
  }
}
