// Finds the changes that give someone a larger discount than a waiter may give unseen, or that
// bring a closed tab with one back into use. `watch` notes what a change could affect before it's
// applied, and `find` then decides whether it's reported.
part large_discount_specs

import ./changes { Action, Change, Divide, Id, Pay }
import ./money { Percent }
import ./state { LargeDiscount, Receipt, ReceiptLine, State }
import ./tabs
import ./tab_specs

pub data DinerDiscount { diner: Text, percent: Percent }

pub data Watch {
  // Each is reported, with everyone on it, if it ends up open with a large discount.
  tabs: List<Text> = [],

  // Each diner is reported if their discount ends up large, and higher than this.
  baselines: List<DinerDiscount> = [],
}

// The change hasn't been applied yet, so what it names may not exist.
pub fn watch(state: State, action: Action) -> Watch {
  claim every id: Text { result.tabs.has(id) == is_watched(state, action, id) }
  claim every diner: Text {
    every now: Int {
      gains(result.baselines, diner, now) == would_gain(state, action, diner, now)
    }
  }

  claim if action is :discount(_) { result.baselines.is_empty() }

  match action {
    // This counts even on an empty tab, since seating someone there while it's open raises nothing.
    :discount(discount) => Watch { tabs: [discount.tab] }
    :seat(seat) => Watch { tabs: closed_of_tabs(state, [seat.tab]) }
    :order(order) => Watch { tabs: closed_of_diners(state, order.shares.keys()) }
    :pay(payment) => Watch { tabs: closed_of_diners(state, payment.diners.keys()) }
    :move(move) => Watch {
      tabs: closed_of_tabs(state, [move.tab]),
      baselines: baseline_of_diner(state, move.diner),
    }
    :join(join) => Watch {
      tabs: closed_of_tabs(state, [join.tab, join.into]),
      baselines: baselines_of_tab(state, join.tab) + baselines_of_tab(state, join.into),
    }
    :divide(divide) => Watch {
      tabs: closed_of_diners(state, divide.shares.keys()),
      baselines: baselines_of_division(state, divide),
    }
    :open_tab(_) | :cancel(_) | :close(_) => Watch {}
  }
}

// What the owner has to be told, if anything, of a change that has just taken effect. A discount is
// large if it's above `limit`.
pub fn find(state: State, change: Change, watched: Watch, limit: Percent) -> LargeDiscount? {
  claim every diner: Text {
    names(result, diner)
      == (has_gained(state, change, watched.baselines, limit, diner) or any id in watched.tabs {
        is_open_above(state, id, limit) and tab_specs.is_on(state, diner, id)
      })
  }

  claim every id in watched.tabs {
    if is_open_above(state, id, limit) {
      result is some(found) and found.percent >= tab_specs.discount_of_tab(state, id)
    }
  }

  // A discount is reported at its own tab's percent, and only if that's large.
  claim if change.action.value is :discount(discount)
      and watched.baselines.is_empty()
      and watched.tabs.has(discount.tab)
      and every id in watched.tabs { id == discount.tab } {
    now = tab_specs.discount_of_tab(state, discount.tab)
    result?.percent == if is_open_above(state, discount.tab, limit) { some(now) } else { none }
  }

  action = change.action.value
  mains = open_above(state, watched.tabs, limit)
  prove every id in watched.tabs {
    if is_open_above(state, id, limit) { state.tabs.row(id) is some(tab) and mains.has(tab.main) }
  }

  gained = if action is :pay(payment) {
    gained_by_quote(state, change.id, payment, limit)
  } else {
    gained_by_tab(state, watched.baselines, limit)
  }

  percent = highest(state, mains, gained) else return none
  diners = everyone(state, mains, gained)

  // A discount's review stays with its tab. Any other follows its diners, if it has any.
  tab = if action is :discount(_) or diners.is_empty() { mains.first() } else { none }
  LargeDiscount { percent, diners, tab }
}

// The main tabs that these are billed on, if they're closed.
fn closed_of_tabs(state: State, ids: [Id]) -> List<Text> {
  tabs.mains_of_known_tabs(state, ids).filter(id => is_closed(state, id))
}

fn closed_of_diners(state: State, diners: [Id]) -> List<Text> {
  tabs.mains_of_known_diners(state, diners).filter(id => is_closed(state, id))
}

fn is_closed(state: State, main: Str) -> Bool {
  state.tabs.get(main) is some(tab) and tab.main == main and not tab.is_open
}

fn baseline_of_diner(state: State, diner: Str) -> List<DinerDiscount> {
  if not state.diners.has(diner) { return [] }
  [DinerDiscount { diner, percent: tabs.discount_of_diner(state, diner) }]
}

fn baselines_of_tab(state: State, tab: Str) -> List<DinerDiscount> {
  claim every diner: Text {
    every now: Int {
      gains(result, diner, now)
        == (tab_specs.is_on(state, diner, tab) and now > tab_specs.discount_of_diner(state, diner))
    }
  }

  main = state.tabs.get(tab)?.main else return []
  percent = tabs.discount_of_main(state, main)
  tabs.diners_on(state, main).map(diner => DinerDiscount { diner, percent })
}

// Whoever gets a share is compared with the lowest discount of those who have one now.
fn baselines_of_division(state: State, divide: Divide) -> List<DinerDiscount> {
  dish = state.dishes.get(divide.dish) else return []
  lowest = dish.shares.map(share => tabs.discount_of_diner(state, share.diner)).min()
    else panic("a dish has a share")

  divide.shares.keys().map(diner => DinerDiscount { diner, percent: lowest })
}

// The main tabs that these are billed on now, if they're open and have a discount above `limit`.
fn open_above(state: State, ids: [Text], limit: Percent) -> List<Text> {
  claim every main: Text {
    result.has(main) == any id in ids {
      is_open_above(state, id, limit) and state.tabs.row(id)?.main == main
    }
  }

  mains = Set.of(ids.map(id => state.tab(id).main)).keys()
  mains.filter(main => state.tab(main).is_open and tabs.discount_of_main(state, main) > limit)
}

// The diners whose tabs now have a discount that's above both `limit` and their baseline.
fn gained_by_tab(state: State, baselines: [DinerDiscount], limit: Percent) -> List<DinerDiscount> {
  claim every diner: Text {
    now = tab_specs.discount_of_diner(state, diner)
    lists(result, diner) == (now > limit and gains(baselines, diner, now))
  }

  claim result.size <= baselines.size

  baselines.filter_map(baseline => {
    percent = tabs.discount_of_diner(state, baseline.diner)
    if percent <= max(limit, baseline.percent) { return none }
    some(DinerDiscount { diner: baseline.diner, percent })
  })
}

// The diners for whom this payment fixed a price, at a quote that's above both `limit` and their
// tab's discount.
fn gained_by_quote(state: State, id: Str, payment: Pay, limit: Percent) -> List<DinerDiscount> {
  claim every diner: Text {
    lists(result, diner)
      == (payment.quote() is some(quote)
        and quote > max(limit, tab_specs.discount_of_diner(state, diner))
        and has_priced_for(state, id, diner))
  }

  quote = payment.quote() else return []
  if quote <= limit { return [] }
  receipt = state.receipts.get(id) else panic("each payment has a receipt")
  priced = priced_by(receipt)
  var gained = List<DinerDiscount>()
  for done, diner in receipt.diners {
    invariant every other: Text {
      lists(gained, other)
        == (receipt.diners[..done].has(other)
          and priced.has(other)
          and quote > tab_specs.discount_of_diner(state, other))
    }

    if priced.has(diner) and quote > tabs.discount_of_diner(state, diner) {
      gained.push(DinerDiscount { diner, percent: quote })
    }
  }

  gained
}

// The diners who have a share that got its first money, and so its price, from this payment.
fn priced_by(receipt: Receipt) -> Set<Text> {
  claim every diner: Text { result.has(diner) == has_first_money(receipt.lines, diner) }

  var diners = Set<Text>()
  for line in receipt.lines {
    if paid_earlier(line) == 0 { diners.add(line.diner) }
  }

  diners
}

// What was on a line's share before its payment. A share's total is made up of that, what the
// payment put on it and what's still unpaid, which `still_owed` has even if it's written off.
fn paid_earlier(line: ReceiptLine) -> Int { line.charge.total() - line.paid - line.still_owed }

// The highest of these tabs' and diners' discounts, if there are any.
fn highest(state: State, mains: [Text], gained: [DinerDiscount]) -> Percent? {
  claim (result is none) == (mains.is_empty() and gained.is_empty())
  claim every main in mains {
    result is some(percent) and percent >= tab_specs.discount_of_main(state, main)
  }

  claim if gained.is_empty() and result is some(percent) {
    any main in mains { percent == tab_specs.discount_of_main(state, main) }
  }

  (mains.map(main => tabs.discount_of_main(state, main)) + gained.map(it => it.percent)).max()
}

// Those who gained, in the change's own order, or if there are tabs too, all in seating order.
fn everyone(state: State, mains: [Text], gained: [DinerDiscount]) -> List<Text> {
  claim every diner: Text {
    result.has(diner)
      == (lists(gained, diner)
        or any main in mains { tab_specs.main_of_diner(state, diner) == main })
  }

  gainers = gained.map(it => it.diner)
  if mains.is_empty() { return gainers }
  var diners = diners_on_any(state, mains)
  diners.append(gainers.filter(diner => not mains.has(tabs.main_of_diner(state, diner))))
  tabs.in_seating_order(state, diners)
}

fn diners_on_any(state: State, mains: [Text]) -> List<Text> {
  claim every diner: Text {
    result.has(diner) == any main in mains { tab_specs.main_of_diner(state, diner) == main }
  }

  mains.flat_map(main => tabs.unsorted_diners_on(state, main))
}
