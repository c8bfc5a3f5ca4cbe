// The stored data, and the rules that every change to it follows.
import server/saved_state { Tx }
import server/store
import ./changes { Name }

// The library's role for each job. A cook has 0.
pub const waiter_role = 1
pub const owner_role = 2

pub data Tab { table: Name }

pub type State { pub tabs: store.Table<Text, Tab> = store.Table() }
pub State is store.Tables

pub const database = saved_state.Database<State>.new()

pub State is saved_state.Stored {
  keeps_members = true

  fn rules(before: State, after: State, edit tx: Tx) {
    // A new table won't compile until it's listed here.
    State { tabs } = after

    tabs_stay = tabs.all_changes(before.tabs, (_, _, tab) => tab is not none)
    tx.guard_rule("a tab is never removed, since a late change may name it", tabs_stay)
  }
}
