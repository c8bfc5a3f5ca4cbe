// Opens, joins and closes tabs, gives them discounts, and seats and moves their diners.
import ./bills
import ./changes { Id, Join, Move, OpenTab, Outcome, Refusal, Seat, SetDiscount, Stamp }
import ./money { Percent }
import ./state { Diner, Discount, State, Tab }
import ./tab_specs

// These quotas count all the tabs that are joined together, and keep their bill quick to work out.
const max_diners = 100
const max_tables = 100

// A tab that has been joined to another is billed on that one, its main tab. Any other is its own.
// Each lookup's name ends with what it takes: any tab, only a main one, or a diner.
pub fn main_of_tab(state: State, tab: Str) -> Text {
  state.tabs.get(tab)?.main else fail Refusal.unknown_tab
}

pub fn main_of_diner(state: State, diner: Str) -> Text { state.tab(state.diner(diner).tab).main }

// These two pass over the ids that the server doesn't have.
pub fn mains_of_known_tabs(state: State, ids: [Id]) -> List<Text> {
  claim every main: Text {
    result.has(main) == any id in ids { state.tabs.row(id)?.main == main }
  }

  ids.filter_map(id => state.tabs.get(id)?.main)
}

pub fn mains_of_known_diners(state: State, diners: [Id]) -> List<Text> {
  claim every main: Text {
    result.has(main) == any id in diners { tab_specs.main_of_diner(state, id) == main }
  }

  diners.filter_map(id => state.tabs.get(try state.diners.get(id)?.tab)?.main)
}

pub fn discount_of_main(state: State, main: Str) -> Percent {
  state.tab(main).discount?.percent else 0
}

pub fn discount_of_diner(state: State, diner: Str) -> Percent {
  claim result == tab_specs.discount_of_diner(state, diner)

  discount_of_main(state, main_of_diner(state, diner))
}

// A main tab, and all that are joined to it.
pub fn joined(state: State, main: Str) -> List<Text> {
  claim every id: Text { result.has(id) == (state.tabs.row(id)?.main == main) }
  claim every j in 0..result.size {
    every i in 0..j { result[i] != result[j] }
  }

  state.tabs.all_with_key(it => it.main, main).keys()
}

// Everyone who's billed on a main tab, in the order that they were seated.
pub fn diners_on(state: State, main: Str) -> List<Text> {
  claim every diner: Text {
    result.has(diner) == (tab_specs.main_of_diner(state, diner) == main)
  }

  claim every diner: Text { result.count_of(diner) <= 1 }

  in_seating_order(state, unsorted_diners_on(state, main))
}

pub fn in_seating_order(state: State, take diners: List<Text>) -> List<Text> {
  claim every diner: Text { result.count_of(diner) == diners.count_of(diner) }

  var sorted = diners
  sorted.sort_by_int(id => state.diner(id).number)
  sorted
}

pub fn unsorted_diners_on(state: State, main: Str) -> List<Text> {
  claim every diner: Text {
    result.count_of(diner) == Int(tab_specs.main_of_diner(state, diner) == main)
  }

  tables = joined(state, main)
  var diners = List<Text>()
  for done, tab in tables {
    invariant every diner: Text {
      diners.count_of(diner)
        == if state.diners.row(diner) is some(seated) and tables[..done].has(seated.tab) {
          1
        } else {
          0
        }
    }

    diners.append(seated_at(state, tab))
  }

  diners
}

fn seated_at(state: State, tab: Str) -> List<Text> {
  claim every diner: Text {
    result.count_of(diner) == Int(state.diners.row(diner)?.tab == tab)
  }

  state.diners.all_with_key(it => it.tab, tab).keys()
}

fn head_count(state: State, main: Str) -> Int {
  joined(state, main).sum(tab => state.diners.count_by(it => it.tab, tab))
}

pub fn open(edit state: State, id: Str, new: OpenTab) -> Outcome {
  state.tabs.insert(id, Tab { table: new.table, main: id })
  :applied
}

pub fn seat(edit state: State, id: Str, new: Seat, stamp: Stamp) -> Outcome {
  claim if succeeds {
    tab_specs.main_of_diner(state, id) == (old state).tabs.row(new.tab)?.main
  }

  claim tab_specs.moves_only(state, old state, id)

  main = main_of_tab(state, new.tab)
  if head_count(state, main) >= max_diners { fail Refusal.tab_full }
  state.diners.insert(id, Diner { name: new.name, tab: new.tab, number: stamp.number })
  reopen(edit state, main, stamp)
  :applied
}

pub fn move(edit state: State, wanted: Move, stamp: Stamp) -> Outcome {
  claim tab_specs.moves_only(state, old state, wanted.diner)
  claim if succeeds {
    if stamp.overrules((old state).diners.row(wanted.diner)?.moved) {
      result is :applied
        and tab_specs.main_of_diner(state, wanted.diner) == (old state).tabs.row(wanted.tab)?.main
        and state.diners.row(wanted.diner)?.moved == stamp
    } else {
      result is :superseded and identical(state, old state)
    }
  }

  diner = state.diners.get(wanted.diner) else fail Refusal.unknown_diner
  main = main_of_tab(state, wanted.tab)
  if not stamp.overrules(diner.moved) { return :superseded }

  is_newcomer = main != main_of_diner(state, wanted.diner)
  if is_newcomer and head_count(state, main) >= max_diners { fail Refusal.tab_full }
  state.diners.put(wanted.diner, Diner { ..diner, tab: wanted.tab, moved: stamp })
  reopen(edit state, main, stamp)
  :applied
}

pub fn join(edit state: State, wanted: Join, stamp: Stamp) -> Outcome {
  // Everyone on the one tab is now on the other, and nobody else has moved.
  claim if succeeds {
    every diner: Text {
      was = tab_specs.main_of_diner(old state, diner)
      is_joining = was == (old state).tabs.row(wanted.tab)?.main
      tab_specs.main_of_diner(state, diner)
        == if is_joining { (old state).tabs.row(wanted.into)?.main } else { was }
    }
  }

  // Only the tab that's joined into can get a higher discount.
  claim every id: Text {
    id == (old state).tabs.row(wanted.into)?.main
      or tab_specs.discount_of_main(state, id) <= tab_specs.discount_of_main(old state, id)
  }

  claim identical(state, State { ..old state, tabs: state.tabs })

  (source, main) = (main_of_tab(state, wanted.tab), main_of_tab(state, wanted.into))
  if source == main { return :unchanged }

  joining = joined(state, source)
  if joining.size + joined(state, main).size > max_tables { fail Refusal.tab_full }
  if head_count(state, source) + head_count(state, main) > max_diners { fail Refusal.tab_full }

  // The later discount wins, just as if it had arrived after the join.
  if state.tab(source).discount is some(discount) { _ = offer_discount(edit state, main, discount) }
  for done, id in joining {
    invariant every tab: Text {
      state.tabs.row(tab)?.main
        == if joining[..done].has(tab) { some(main) } else { (old state).tabs.row(tab)?.main }
    }

    state.tabs.put(id, Tab { ..state.tab(id), main, discount: none, is_open: false })
  }

  if state.tab(source).last_edit is some(edited) { reopen(edit state, main, edited) }
  reopen(edit state, main, stamp)
  :applied
}

pub fn set_discount(edit state: State, wanted: SetDiscount, stamp: Stamp) -> Outcome {
  main = main_of_tab(state, wanted.tab)
  offer_discount(edit state, main, Discount { percent: wanted.percent, set: stamp })
}

fn offer_discount(edit state: State, main: Str, discount: Discount) -> Outcome {
  tab = state.tab(main)
  if not discount.set.overrules(tab.discount?.set) { return :superseded }
  state.tabs.put(main, Tab { ..tab, discount })
  reopen(edit state, main, discount.set)
  :applied
}

// Closing only takes a tab off the waiters' list. Late changes still reach it.
pub fn close(edit state: State, id: Str, stamp: Stamp) -> Outcome {
  claim if succeeds and result is :applied {
    (old state).tabs.row(id) is some(tab)
      and bills.whole_tab(old state, tab.main, :balance) <= 0
      and state.tabs.differs_only_at((old state).tabs, tab.main)
  } else {
    identical(state, old state)
  }

  main = main_of_tab(state, id)
  tab = state.tab(main)
  if not tab.is_open { return :unchanged }
  if bills.view(state, main).sums.balance > 0 { fail Refusal.unpaid }
  if not stamp.overrules(tab.last_edit) { return :superseded }
  state.tabs.put(main, Tab { ..tab, is_open: false })
  :applied
}

// Every change that could add to a tab's balance has to open it, or the debt would be out of sight.
pub fn reopen(edit state: State, main: Str, stamp: Stamp) {
  tab = state.tab(main)
  last_edit = if stamp.overrules(tab.last_edit) { some(stamp) } else { tab.last_edit }
  state.tabs.put(main, Tab { ..tab, is_open: true, last_edit })
}

// Opens the tab of a diner who owes something. Unlike `reopen`, this supersedes no close, so one
// that arrives once the debt is paid still applies.
pub fn show_debt_of(edit state: State, diner: Str) {
  main = main_of_diner(state, diner)
  tab = state.tab(main)
  if not tab.is_open { state.tabs.put(main, Tab { ..tab, is_open: true }) }
}
