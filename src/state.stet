// The stored data, and the rules that every change to it follows.
import server/saved_state { Tx }
import server/store
import ./changes { Change, Name, Outcome }

// The library's role for each job. A cook has 0.
pub const waiter_role = 1
pub const owner_role = 2

pub data Tab { table: Name }

// A change that has been merged. It's kept for good, since a device may send it again at any time.
pub data Merged { change: Change, sent_by: Text, outcome: Outcome }

pub type State {
  pub merged: store.Table<Text, Merged> = store.Table(),
  pub tabs: store.Table<Text, Tab> = store.Table(),
}

pub State is store.Tables

pub const database = saved_state.Database<State>.new()

pub State is saved_state.Stored {
  keeps_members = true

  fn rules(before: State, after: State, edit tx: Tx) {
    // A new table won't compile until it's listed here.
    State { merged, tabs } = after

    tx.guard_rule("a change is merged only once", merged.all_old_rows(before.merged, _ => false))

    tabs_stay = tabs.all_changes(before.tabs, (_, _, tab) => tab is not none)
    tx.guard_rule("a tab is never removed, since a late change may name it", tabs_stay)
  }
}
