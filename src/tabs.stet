// Opens, joins and closes tabs, gives them discounts, and seats and moves their diners.
import ./bills
import ./changes { Join, Move, OpenTab, Outcome, Refusal, Seat, SetDiscount, Stamp }
import ./money { Percent }
import ./state { Diner, Discount, State, Tab }

// These quotas count all the tabs that are joined together, and keep their bill quick to work out.
const max_diners = 100
const max_tables = 100

// The tab that `id` is billed on today, which is itself unless it has been joined to another.
pub fn main_tab(state: State, id: Str) -> Text {
  state.tabs.get(id)?.main else fail Refusal.unknown_tab
}

pub fn main_tab_of(state: State, diner: Str) -> Text { state.tab(state.diner(diner).tab).main }

// The main tab that a diner is billed on now, or none if there's no such diner.
pub spec fn tab_of(state: State, diner: Str) -> Text? {
  seated = state.diners.row(diner) else return none
  state.tabs.row(seated.tab)?.main
}

// Whether a diner is billed together with this tab, which may have been joined to another.
pub spec fn is_on(state: State, diner: Str, tab: Str) -> Bool {
  state.tabs.row(tab) is some(named) and tab_of(state, diner) == named.main
}

pub spec fn is_closed_main(state: State, id: Str) -> Bool {
  state.tabs.row(id) is some(tab) and tab.main == id and not tab.is_open
}

// Whether this was a main tab that was closed, and is now open or is joined to one that is.
pub spec fn has_reopened(state: State, was: State, id: Str) -> Bool {
  is_closed_main(was, id)
    and state.tabs.row(id) is some(tab)
    and state.tabs.row(tab.main)?.is_open == true
}

// The discount on this tab, or on the one that it's joined to.
pub spec fn discount_at(state: State, id: Str) -> Percent {
  tab = state.tabs.row(id) else return 0
  percent_on(state, tab.main)
}

// Whether everyone else is on the tab that they were on, and no dish has changed.
spec fn moves_only(state: State, was: State, diner: Str) -> Bool {
  identical(state.dishes, was.dishes)
    and every other: Text { other == diner or tab_of(state, other) == tab_of(was, other) }
}

// The discount on the tab that a diner is billed on now.
pub spec fn discount_for(state: State, diner: Str) -> Percent {
  main = tab_of(state, diner) else return 0
  percent_on(state, main)
}

spec fn percent_on(state: State, main: Str) -> Percent {
  state.tabs.row(main)?.discount?.percent else 0
}

// A main tab, and all that are joined to it.
pub fn joined(state: State, main: Str) -> List<Text> {
  claim every id: Text { result.has(id) == (state.tabs.row(id)?.main == main) }
  claim every j in 0..result.size {
    every i in 0..j { result[i] != result[j] }
  }

  state.tabs.all_with_key(it => it.main, main).keys()
}

// Everyone who's billed on a main tab, in the order that they were seated.
pub fn diners_on(state: State, main: Str) -> List<Text> {
  claim every diner: Text { result.has(diner) == (tab_of(state, diner) == main) }
  claim every diner: Text { result.count_of(diner) <= 1 }

  tables = joined(state, main)
  var diners = List<Text>()
  for done, tab in tables {
    invariant every diner: Text {
      diners.count_of(diner)
        == if state.diners.row(diner) is some(seated) and tables[..done].has(seated.tab) {
          1
        } else {
          0
        }
    }

    diners.append(seated_at(state, tab))
  }

  diners.sorted_by(id => state.diner(id).number)
}

fn seated_at(state: State, tab: Str) -> List<Text> {
  claim every diner: Text {
    result.count_of(diner) == Int(state.diners.row(diner)?.tab == tab)
  }

  state.diners.all_with_key(it => it.tab, tab).keys()
}

pub fn discount_on(state: State, main: Str) -> Percent { state.tab(main).discount?.percent else 0 }

pub fn discount_of(state: State, diner: Str) -> Percent {
  claim result == discount_for(state, diner)

  discount_on(state, main_tab_of(state, diner))
}

fn head_count(state: State, main: Str) -> Int {
  joined(state, main).sum(tab => state.diners.count_by(it => it.tab, tab))
}

pub fn open(edit state: State, id: Str, new: OpenTab) -> Outcome {
  state.tabs.insert(id, Tab { table: new.table, main: id })
  :applied
}

pub fn seat(edit state: State, id: Str, new: Seat, stamp: Stamp) -> Outcome {
  claim if succeeds { tab_of(state, id) == (old state).tabs.row(new.tab)?.main }
  claim moves_only(state, old state, id)

  main = main_tab(state, new.tab)
  if head_count(state, main) >= max_diners { fail Refusal.tab_full }
  state.diners.insert(id, Diner { name: new.name, tab: new.tab, number: stamp.number })
  reopen(edit state, main, stamp)
  :applied
}

pub fn move(edit state: State, wanted: Move, stamp: Stamp) -> Outcome {
  claim moves_only(state, old state, wanted.diner)
  claim if succeeds {
    if stamp.overrules((old state).diners.row(wanted.diner)?.moved) {
      result is :applied
        and tab_of(state, wanted.diner) == (old state).tabs.row(wanted.tab)?.main
        and state.diners.row(wanted.diner)?.moved == stamp
    } else {
      result is :superseded and identical(state, old state)
    }
  }

  diner = state.diners.get(wanted.diner) else fail Refusal.unknown_diner
  main = main_tab(state, wanted.tab)
  if not stamp.overrules(diner.moved) { return :superseded }

  is_newcomer = main != main_tab_of(state, wanted.diner)
  if is_newcomer and head_count(state, main) >= max_diners { fail Refusal.tab_full }
  state.diners.put(wanted.diner, Diner { ..diner, tab: wanted.tab, moved: stamp })
  reopen(edit state, main, stamp)
  :applied
}

pub fn join(edit state: State, wanted: Join, stamp: Stamp) -> Outcome {
  // Everyone on the one tab is now on the other, and nobody else has moved.
  claim if succeeds {
    every diner: Text {
      was = tab_of(old state, diner)
      is_joining = was == (old state).tabs.row(wanted.tab)?.main
      tab_of(state, diner) == if is_joining { (old state).tabs.row(wanted.into)?.main } else { was }
    }
  }

  // Only the tab that's joined into can get a higher discount.
  claim every id: Text {
    id == (old state).tabs.row(wanted.into)?.main
      or percent_on(state, id) <= percent_on(old state, id)
  }

  claim identical(state, State { ..old state, tabs: state.tabs })

  (source, main) = (main_tab(state, wanted.tab), main_tab(state, wanted.into))
  if source == main { return :unchanged }

  joining = joined(state, source)
  if joining.size + joined(state, main).size > max_tables { fail Refusal.tab_full }
  if head_count(state, source) + head_count(state, main) > max_diners { fail Refusal.tab_full }

  // The later discount wins, just as if it had arrived after the join.
  if state.tab(source).discount is some(discount) { _ = offer_discount(edit state, main, discount) }
  for done, id in joining {
    invariant every tab: Text {
      state.tabs.row(tab)?.main
        == if joining[..done].has(tab) { some(main) } else { (old state).tabs.row(tab)?.main }
    }

    state.tabs.put(id, Tab { ..state.tab(id), main, discount: none, is_open: false })
  }

  if state.tab(source).last_edit is some(edited) { reopen(edit state, main, edited) }
  reopen(edit state, main, stamp)
  :applied
}

pub fn set_discount(edit state: State, wanted: SetDiscount, stamp: Stamp) -> Outcome {
  main = main_tab(state, wanted.tab)
  offer_discount(edit state, main, Discount { percent: wanted.percent, set: stamp })
}

fn offer_discount(edit state: State, main: Str, discount: Discount) -> Outcome {
  tab = state.tab(main)
  if not discount.set.overrules(tab.discount?.set) { return :superseded }
  state.tabs.put(main, Tab { ..tab, discount })
  reopen(edit state, main, discount.set)
  :applied
}

// Closing only takes a tab off the waiters' list. Late changes still reach it.
pub fn close(edit state: State, id: Str, stamp: Stamp) -> Outcome {
  claim if succeeds and result is :applied {
    (old state).tabs.row(id) is some(tab)
      and bills.whole_tab(old state, tab.main, :balance) <= 0
      and state.tabs.differs_only_at((old state).tabs, tab.main)
  } else {
    identical(state, old state)
  }

  main = main_tab(state, id)
  tab = state.tab(main)
  if not tab.is_open { return :unchanged }
  if bills.view(state, main).sums.balance > 0 { fail Refusal.unpaid }
  if not stamp.overrules(tab.last_edit) { return :superseded }
  state.tabs.put(main, Tab { ..tab, is_open: false })
  :applied
}

// Every change that could add to a tab's balance has to open it, or the debt would be out of sight.
pub fn reopen(edit state: State, main: Str, stamp: Stamp) {
  tab = state.tab(main)
  last_edit = if stamp.overrules(tab.last_edit) { some(stamp) } else { tab.last_edit }
  state.tabs.put(main, Tab { ..tab, is_open: true, last_edit })
}

// Opens the tab of a diner who owes something. Unlike `reopen`, this supersedes no close, so one
// that arrives once the debt is paid still applies.
pub fn show_debt_of(edit state: State, diner: Str) {
  main = main_tab_of(state, diner)
  tab = state.tab(main)
  if not tab.is_open { state.tabs.put(main, Tab { ..tab, is_open: true }) }
}

// Whether every tab is as it was, except that some may have been opened.
pub spec fn has_only_opened(state: State, was: State) -> Bool {
  every id: Text {
    now = state.tabs.row(id)
    now == was.tabs.row(id)
      or (was.tabs.row(id) is some(tab) and now == Tab { ..tab, is_open: true })
  }
}
