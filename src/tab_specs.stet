// The terms in which claims speak of tabs. None of this runs, and it calls none of tabs.stet. A
// lookup that has the same name there gives the same answer, but only for an id that exists.
import ./money { Percent }
import ./state { State, Tab }

// The main tab that a diner is billed on now, or none if there's no such diner.
pub spec fn main_of_diner(state: State, diner: Str) -> Text? {
  seated = state.diners.row(diner) else return none
  state.tabs.row(seated.tab)?.main
}

pub spec fn discount_of_main(state: State, main: Str) -> Percent {
  state.tabs.row(main)?.discount?.percent else 0
}

// The discount on this tab, or on the one that it's joined to.
pub spec fn discount_of_tab(state: State, id: Str) -> Percent {
  tab = state.tabs.row(id) else return 0
  discount_of_main(state, tab.main)
}

// The discount on the tab that a diner is billed on now.
pub spec fn discount_of_diner(state: State, diner: Str) -> Percent {
  main = main_of_diner(state, diner) else return 0
  discount_of_main(state, main)
}

// Whether a diner is billed together with this tab, which may have been joined to another.
pub spec fn is_on(state: State, diner: Str, tab: Str) -> Bool {
  state.tabs.row(tab) is some(named) and main_of_diner(state, diner) == named.main
}

pub spec fn is_closed_main(state: State, id: Str) -> Bool {
  state.tabs.row(id) is some(tab) and tab.main == id and not tab.is_open
}

// Whether this was a main tab that was closed, and is now open or is joined to one that is.
pub spec fn has_reopened(state: State, was: State, id: Str) -> Bool {
  is_closed_main(was, id)
    and state.tabs.row(id) is some(tab)
    and state.tabs.row(tab.main)?.is_open == true
}

// Whether everyone else is on the tab that they were on, and no dish has changed.
pub spec fn moves_only(state: State, was: State, diner: Str) -> Bool {
  identical(state.dishes, was.dishes) and every other: Text {
    other == diner or main_of_diner(state, other) == main_of_diner(was, other)
  }
}

// Whether every tab is as it was, except that some may have been opened.
pub spec fn has_only_opened(state: State, was: State) -> Bool {
  every id: Text {
    now = state.tabs.row(id)
    now == was.tabs.row(id)
      or (was.tabs.row(id) is some(tab) and now == Tab { ..tab, is_open: true })
  }
}
