// Lists the open tabs, and shows a tab with each diner's bill.
part whole_tab

import error
import json { Json }
import server/http { Request }
import server/verbs { Verbs }
import ./accounts { Waiter }
import ./dish { Dish, Share, Standing }
import ./money { Charge, Percent, Rates }
import ./state { database, State }
import ./tabs
import ./tab_specs

pub fn add_routes(edit router: http.Router<Text>) {
  router.read("GET /tabs", list_open_tabs)
  router.read("GET /tabs/:id", show_tab)
  router.read("GET /diners/:id/tab", show_tab_of_diner)
}

// The amounts for one line, for one diner's bill or for a whole tab.
pub data Sums is Json {
  food: Int,
  discount: Int,
  service: Int,
  total: Int,
  paid: Int,
  written_off: Int,
  balance: Int,
}

pub data Line { dish: Text, name: Text, standing: Standing, is_cooked: Bool, sums: Sums }

pub data Bill {
  diner: Text,
  name: Text,
  table: Text,
  lines: List<Line>,
  receipts: List<Text>,
  sums: Sums,
}

pub data TabName { id: Text, table: Text }

pub data TabView is Json {
  id: Text,
  table: Text,
  is_open: Bool,
  joined: List<TabName>,
  discount_percent: Int,
  bills: List<Bill>,
  sums: Sums,
}

const page_size = 200

data Wanted is http.Query { from: Text = "" }
data OpenTabs is Json { tabs: List<TabName>, next: Text? }

fn list_open_tabs(_: Waiter, request: Request, wanted: Wanted) -> OpenTabs {
  database.read(request, state => {
    rows = state.tabs.all_by(it => it.open)
    page = rows.page(wanted.from, page_size, (id, tab) => TabName { id, table: tab.table })
    OpenTabs { tabs: page.items, next: page.next }
  })
}

// The id of a tab that has been joined to another shows that one.
fn show_tab(_: Waiter, request: Request, id: Str) -> TabView {
  database.read(request, state => view(state, error.found(state.tabs.get(id)).main))
}

fn show_tab_of_diner(_: Waiter, request: Request, id: Str) -> TabView {
  database.read(request, state => {
    if not state.diners.has(id) { fail error.not_found() }
    view(state, tabs.main_of_diner(state, id))
  })
}

pub fn view(state: State, main: Str) -> TabView {
  // Split bills add up exactly to the whole tab.
  claim is_sum_of(result.sums, result.bills.map(bill => bill.sums))
  claim every column: Column { result.sums.amount(column) == whole_tab(state, main, column) }

  // There's one right bill for each diner who's on the tab now, and for nobody else.
  claim every diner: Text {
    result.bills.count(bill => bill.diner == diner)
      == Int(tab_specs.main_of_diner(state, diner) == main)
  }

  claim every bill in result.bills { is_right(state, bill) }
  claim result.discount_percent == (state.tabs.row(main)?.discount?.percent else 0)

  others = tabs.joined(state, main).filter(id => id != main)
  bills = tabs.diners_on(state, main).map(diner => bill_of(state, diner))
  prove every diner: Text {
    bills.count(bill => bill.diner == diner) == tabs.diners_on(state, main).count_of(diner)
  }

  prove every column: Column {
    bills.sum(bill => bill.sums.amount(column)) == whole_tab(state, main, column)
  } by {
    bills_add_up(state, main, bills, column)
  }

  TabView {
    id: main,
    table: state.tab(main).table,
    is_open: state.tab(main).is_open,
    joined: others.map(id => TabName { id, table: state.tab(id).table }),
    discount_percent: tabs.discount_of_main(state, main),
    sums: add_up(bills.map(bill => bill.sums)),
    bills,
  }
}

fn bill_of(state: State, id: Str) -> Bill {
  claim result.diner == id and is_right(state, result)

  diner = state.diner(id)
  lines = lines_of(state, id)
  receipts = state.receipts.all_with_key(it => it.diner, id).keys()
  sums = add_up(lines.map(line => line.sums))
  Bill { diner: id, name: diner.name, table: state.tab(diner.tab).table, lines, receipts, sums }
}

// A diner's shares, in the order that their dishes arrived.
fn lines_of(state: State, diner: Str) -> List<Line> {
  claim every line in result { is_line_of(state, diner, line) }
  claim has_each_dish_once(state, diner, result)

  tab_discount = tabs.discount_of_diner(state, diner)
  ids = state.dishes.all_with_key(it => it.diner, diner).keys()
  prove every id: Text {
    if state.dishes.row(id) is some(dish) and dish.is_billed_to(diner) { ids.has(id) }
  }

  prove every j in 0..ids.size {
    every i in 0..j { ids[i] != ids[j] }
  }

  prove every id: Text { ids.count(other => other == id) <= 1 }
  var lines = ids.map(id => {
    dish = state.dish(id)
    (dish.number, line_for(id, dish, diner, tab_discount))
  })

  prove every id: Text {
    lines.count(line => line.1.dish == id) == ids.count(other => other == id)
  }

  lines.sort_by_int(((number, _)) => number)
  prove every id: Text {
    lines.count(line => line.1.dish == id) == ids.count(other => other == id)
  }

  lines.map(((_, line)) => line)
}

fn line_for(id: Str, dish: Dish, diner: Str, tab_discount: Percent) -> Line {
  claim result.dish == id and shows_share(result, dish, diner, tab_discount)

  share = dish.shares[dish.position_of(diner) else panic("the index lists a dish's diners")]
  Dish { name, standing, is_cooked, .. } = dish
  Line { dish: id, name, standing, is_cooked, sums: sums_of(dish, share, tab_discount) }
}

fn sums_of(dish: Dish, share: Share, tab_discount: Percent) -> Sums {
  charge = dish.charge(share, tab_discount)
  Charge { food, discount, service } = charge
  (total, paid) = (charge.total(), share.amount_paid())
  written_off = if share.is_written_off { total - paid } else { 0 }
  Sums { food, discount, service, total, paid, written_off, balance: total - paid - written_off }
}

// The sums of all the bills that the café has ever had, as they are now.
pub fn all_bills(state: State) -> Sums {
  claim every column: Column { result.amount(column) == whole_cafe(state, column) }

  var sums = add_up([])
  spec var left = state.dishes.contents()
  for row in state.dishes.all() {
    invariant every id: Text { identical(left.get(id), _rest.rows_left().get(id)) }
    invariant every column: Column {
      sums.amount(column) + on_dishes(state, left, column) == whole_cafe(state, column)
    }

    dish = row.value()
    spec key = row.key()
    prove identical(left.get(key), some(dish))
    prove every column: Column {
      on_dishes(state, left, column)
        == on_dishes(state, left.without(key), column) + on_dish(state, dish, column)
    }

    spec left = left.without(key)
    sums = sums.plus(all_shares(state, dish))
  }

  sums
}

fn all_shares(state: State, dish: Dish) -> Sums {
  claim every column: Column { result.amount(column) == on_dish(state, dish, column) }

  if dish.standing is :canceled { return add_up([]) }
  var sums = add_up([])
  for done, share in dish.shares {
    invariant every column: Column {
      sums.amount(column) == dish.shares[..done].sum(it => share_amount(state, dish, it, column))
    }

    sums = sums.plus(sums_now(state, dish, share))
  }

  sums
}

fn sums_now(state: State, dish: Dish, share: Share) -> Sums {
  require dish.standing is not :canceled
  claim every column: Column {
    result.amount(column) == share_amount(state, dish, share, column)
  }

  // Nearly every share has its price fixed, which saves looking for its tab.
  sums_of(dish, share, share.paid?.discount else tabs.discount_of_diner(state, share.diner))
}

fn Sums.plus(self, other: Sums) -> Sums {
  claim every column: Column {
    result.amount(column) == @amount(column) + other.amount(column)
  }

  add_up([self, other])
}

// Whether a bill is the sum of its diner's shares, with a line for each and for nothing else.
spec fn is_right(state: State, bill: Bill) -> Bool {
  is_sum_of(bill.sums, bill.lines.map(line => line.sums))
    and has_each_dish_once(state, bill.diner, bill.lines)
    and every line in bill.lines { is_line_of(state, bill.diner, line) }
}

spec fn has_each_dish_once(state: State, diner: Str, lines: [Line]) -> Bool {
  every id: Text {
    if state.dishes.row(id) is some(dish) and dish.is_billed_to(diner) {
      lines.count(line => line.dish == id) == 1
    }
  }
}

spec fn is_line_of(state: State, diner: Str, line: Line) -> Bool {
  state.dishes.row(line.dish) is some(dish)
    and dish.is_billed_to(diner)
    and shows_share(line, dish, diner, tab_specs.discount_of_diner(state, diner))
}

spec fn shows_share(line: Line, dish: Dish, diner: Str, tab_discount: Percent) -> Bool {
  line.name == dish.name
    and line.standing == dish.standing
    and line.is_cooked == dish.is_cooked
    and every share in dish.shares {
      share.diner != diner or are_sums_of(line.sums, share, dish.service, tab_discount)
    }
}

spec fn are_sums_of(sums: Sums, share: Share, service: Percent, tab_discount: Percent) -> Bool {
  charge = share.slice.charge(Rates { discount: share.paid?.discount else tab_discount, service })
  sums.food == charge.food
    and sums.discount == charge.discount
    and sums.service == charge.service
    and sums.total == sums.food - sums.discount + sums.service
    and sums.paid == (share.paid?.amount else 0)
    and sums.written_off == (if share.is_written_off { sums.total - sums.paid } else { 0 })
    and sums.balance == (if share.is_written_off { 0 } else { sums.total - sums.paid })
}

spec fn is_sum_of(whole: Sums, parts: [Sums]) -> Bool {
  whole.food == parts.sum(part => part.food)
    and whole.discount == parts.sum(part => part.discount)
    and whole.service == parts.sum(part => part.service)
    and whole.total == parts.sum(part => part.total)
    and whole.paid == parts.sum(part => part.paid)
    and whole.written_off == parts.sum(part => part.written_off)
    and whole.balance == parts.sum(part => part.balance)
}

fn add_up(parts: [Sums]) -> Sums {
  Sums {
    food: parts.sum(part => part.food),
    discount: parts.sum(part => part.discount),
    service: parts.sum(part => part.service),
    total: parts.sum(part => part.total),
    paid: parts.sum(part => part.paid),
    written_off: parts.sum(part => part.written_off),
    balance: parts.sum(part => part.balance),
  }
}
