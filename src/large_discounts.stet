// Finds the changes that give someone a larger discount than a waiter may give unseen, or that
// bring a closed tab with one back into use.
import ./changes { Action, Change, Id, SetDiscount }
import ./money { Percent }
import ./state { LargeDiscount, Receipt, ReceiptLine, State }
import ./tabs
import ./tab_specs

// A diner gains by a change if it leaves their tab's discount higher than this.
pub data Baseline { diner: Text, percent: Percent }

// Who could gain by a move, a join or a division. This is asked before the change is applied, so
// what it names may not exist.
pub fn baselines(state: State, action: Action) -> List<Baseline> {
  claim every diner: Text {
    every now: Int {
      gains(result, diner, now) == would_gain(state, action, diner, now)
    }
  }

  match action {
    :move(move) => {
      if not state.diners.has(move.diner) { return [] }
      [Baseline { diner: move.diner, percent: tabs.discount_of_diner(state, move.diner) }]
    }
    :join(join) => baselines_on(state, join.tab) + baselines_on(state, join.into)
    :divide(divide) => {
      dish = state.dishes.get(divide.dish) else return []
      lowest = dish.shares.map(share => tabs.discount_of_diner(state, share.diner)).min()
        else panic("a dish has a share")

      divide.shares.keys().map(diner => Baseline { diner, percent: lowest })
    }
    :open_tab(_) | :seat(_) | :discount(_) | :order(_) | :cancel(_) | :pay(_) | :close(_) => []
  }
}

fn baselines_on(state: State, tab: Str) -> List<Baseline> {
  claim every diner: Text {
    every now: Int {
      gains(result, diner, now)
        == (tab_specs.is_on(state, diner, tab) and now > tab_specs.discount_of_diner(state, diner))
    }
  }

  main = state.tabs.get(tab)?.main else return []
  percent = tabs.discount_of_main(state, main)
  tabs.diners_on(state, main).map(diner => Baseline { diner, percent })
}

// The closed main tabs that a change could open. This too is asked before it's applied.
pub fn closed_tabs(state: State, action: Action) -> List<Text> {
  claim every id: Text {
    result.has(id) == (tab_specs.is_closed_main(state, id) and may_open(state, action, id))
  }

  named: List<Text> = match action {
    :seat(seat) => tabs.mains_of_known_tabs(state, [seat.tab])
    :move(move) => tabs.mains_of_known_tabs(state, [move.tab])
    :join(join) => tabs.mains_of_known_tabs(state, [join.tab, join.into])
    :discount(discount) => tabs.mains_of_known_tabs(state, [discount.tab])
    :order(order) => tabs.mains_of_known_diners(state, order.shares.keys())
    :divide(divide) => tabs.mains_of_known_diners(state, divide.shares.keys())
    :pay(payment) => tabs.mains_of_known_diners(state, payment.diners.keys())
    :open_tab(_) | :cancel(_) | :close(_) => []
  }

  named.filter(id => state.tabs.get(id) is some(tab) and tab.main == id and not tab.is_open)
}

// The discount above `limit`, if any, that was given by a change which has just taken effect.
pub fn given_by(
  state: State,
  change: Change,
  before: [Baseline],
  limit: Percent,
) -> LargeDiscount? {
  match change.action.value {
    :discount(discount) => by_discount(state, discount, limit)
    :move(_) | :join(_) | :divide(_) => by_better_tab(state, before, limit)
    :pay(payment) => by_quote(state, change.id, try payment.quote(), limit)
    :open_tab(_) | :seat(_) | :order(_) | :cancel(_) | :close(_) => none
  }
}

// Adds to `given` each of the `closed` tabs that's now in use with a discount above `limit`.
pub fn with_reopened(
  state: State,
  closed: [Text],
  limit: Percent,
  given: LargeDiscount?,
) -> LargeDiscount? {
  claim every diner: Text {
    names(result, diner)
      == (names(given, diner) or any id in closed {
        is_open_above(state, id, limit) and tab_specs.is_on(state, diner, id)
      })
  }

  claim every id in closed {
    if is_open_above(state, id, limit) {
      result is some(all) and all.percent >= tab_specs.discount_of_tab(state, id)
    }
  }

  opened = open_above(state, closed, limit)
  prove every id in closed {
    if is_open_above(state, id, limit) { state.tabs.row(id) is some(tab) and opened.has(tab.main) }
  }

  if opened.is_empty() { return given }
  highest = highest_discount(state, opened)
  seated = diners_on_any(state, opened)
  diners = in_seating_order(state, seated + (given?.diners else []))

  // With no diners, only the tab can show the owner where it was.
  tab = if diners.is_empty() { some(opened[0]) } else { given?.tab }
  LargeDiscount { percent: max(highest, given?.percent else 0), diners, tab }
}

// The main tabs that these are billed on now, if they're open and have a discount above `limit`.
fn open_above(state: State, ids: [Text], limit: Percent) -> List<Text> {
  claim every main: Text {
    result.has(main) == any id in ids {
      is_open_above(state, id, limit) and state.tabs.row(id)?.main == main
    }
  }

  mains = Set.of(ids.map(id => state.tab(id).main)).keys()
  mains.filter(main => state.tab(main).is_open and tabs.discount_of_main(state, main) > limit)
}

fn highest_discount(state: State, mains: [Text]) -> Percent {
  claim every main in mains { result >= (state.tabs.row(main)?.discount?.percent else 0) }

  mains.map(main => tabs.discount_of_main(state, main)).max() else panic("there's at least one tab")
}

fn diners_on_any(state: State, mains: [Text]) -> List<Text> {
  claim every diner: Text {
    result.has(diner) == any main in mains { tab_specs.main_of_diner(state, diner) == main }
  }

  mains.flat_map(main => tabs.diners_on(state, main))
}

// Each is listed once.
fn in_seating_order(state: State, diners: [Text]) -> List<Text> {
  claim every diner: Text { result.has(diner) == diners.has(diner) }

  Set.of(diners).keys().sorted_by(id => state.diner(id).number)
}

// This counts even on an empty tab, since seating someone there while it's open raises nothing.
fn by_discount(state: State, discount: SetDiscount, limit: Percent) -> LargeDiscount? {
  claim result?.percent == if discount.percent > limit { some(discount.percent) } else { none }
  claim every diner: Text {
    names(result, diner)
      == (discount.percent > limit and tab_specs.is_on(state, diner, discount.tab))
  }

  SetDiscount { tab, percent } = discount
  if percent <= limit { return none }
  LargeDiscount { percent, diners: tabs.diners_on(state, state.tab(tab).main), tab }
}

fn by_better_tab(state: State, before: [Baseline], limit: Percent) -> LargeDiscount? {
  claim every diner: Text {
    now = tab_specs.discount_of_diner(state, diner)
    names(result, diner) == (now > limit and gains(before, diner, now))
  }

  var given = LargeDiscount { percent: 0, diners: [] }
  for done, baseline in before {
    invariant every diner: Text {
      now = tab_specs.discount_of_diner(state, diner)
      given.diners.has(diner) == (now > limit and gains(before[..done], diner, now))
    }

    percent = tabs.discount_of_diner(state, baseline.diner)
    if percent <= max(limit, baseline.percent) { continue }
    given.diners.push(baseline.diner)
    given.percent = max(given.percent, percent)
  }

  if given.diners.is_empty() { none } else { given }
}

fn by_quote(state: State, id: Str, quote: Percent, limit: Percent) -> LargeDiscount? {
  claim every diner: Text {
    names(result, diner)
      == (quote > max(limit, tab_specs.discount_of_diner(state, diner))
        and has_priced_for(state, id, diner))
  }

  if quote <= limit { return none }
  receipt = state.receipts.get(id) else panic("each payment has a receipt")
  priced = priced_by(receipt)
  var diners = List<Text>()
  for done, diner in receipt.diners {
    invariant every other: Text {
      diners.has(other)
        == (receipt.diners[..done].has(other)
          and priced.has(other)
          and quote > tab_specs.discount_of_diner(state, other))
    }

    if priced.has(diner) and quote > tabs.discount_of_diner(state, diner) { diners.push(diner) }
  }

  if diners.is_empty() { none } else { LargeDiscount { percent: quote, diners } }
}

// The diners who have a share that got its first money, and so its price, from this payment.
fn priced_by(receipt: Receipt) -> Set<Text> {
  claim every diner: Text { result.has(diner) == has_first_money(receipt.lines, diner) }

  var diners = Set<Text>()
  for line in receipt.lines {
    if line.paid + line.still_owed == line.charge.total() { diners.add(line.diner) }
  }

  diners
}

// Whether a change that took `was` to `state` opened the tab that this diner is now on, or joined a
// closed one to it, and that has a discount above `limit`.
pub spec fn is_on_reopened(state: State, was: State, limit: Percent, diner: Text) -> Bool {
  tab_specs.discount_of_diner(state, diner) > limit and any id: Text {
    tab_specs.has_reopened(state, was, id) and tab_specs.is_on(state, diner, id)
  }
}

// Whether this is a main tab that a change names, or that one of its diners is on. It opens no
// other.
pub spec fn may_open(state: State, action: Action, main: Text) -> Bool {
  match action {
    :seat(seat) => state.tabs.row(seat.tab)?.main == main
    :move(move) => state.tabs.row(move.tab)?.main == main
    :join(join) => state.tabs.row(join.tab)?.main == main or state.tabs.row(join.into)?.main == main
    :discount(discount) => state.tabs.row(discount.tab)?.main == main
    :order(order) => any diner, _ in order.shares { tab_specs.main_of_diner(state, diner) == main }
    :divide(divide) => any diner, _ in divide.shares {
      tab_specs.main_of_diner(state, diner) == main
    }
    :pay(payment) => any diner in payment.diners { tab_specs.main_of_diner(state, diner) == main }
    :open_tab(_) | :cancel(_) | :close(_) => false
  }
}

// Whether a change that took `was` to `state` gave this diner a discount above `limit`.
pub spec fn favors(state: State, was: State, change: Change, limit: Percent, diner: Text) -> Bool {
  now = tab_specs.discount_of_diner(state, diner)
  match change.action.value {
    :discount(discount) => discount.percent > limit and tab_specs.is_on(state, diner, discount.tab)
    :move(_) | :join(_) => has_risen(state, was, limit, diner)
    :divide(_) => now > limit and would_gain(was, change.action.value, diner, now)
    :pay(payment) => payment.quote() is some(quote)
      and quote > max(limit, now)
      and has_priced_for(state, change.id, diner)
    :open_tab(_) | :seat(_) | :order(_) | :cancel(_) | :close(_) => false
  }
}

pub spec fn has_risen(state: State, was: State, limit: Percent, diner: Text) -> Bool {
  tab_specs.main_of_diner(was, diner) is not none
    and tab_specs.discount_of_diner(state, diner)
      > max(limit, tab_specs.discount_of_diner(was, diner))
}

// These are the only ways for a diner's discount to rise.
pub spec fn explains_rise(state: State, was: State, action: Action, diner: Text) -> Bool {
  now = tab_specs.discount_of_diner(state, diner)
  match action {
    :discount(discount) => tab_specs.is_on(state, diner, discount.tab) and now == discount.percent
    :move(_) | :join(_) => would_gain(was, action, diner, now)
    else => false
  }
}

spec fn is_open_above(state: State, id: Str, limit: Percent) -> Bool {
  state.tabs.row(id) is some(tab)
    and state.tabs.row(tab.main)?.is_open == true
    and tab_specs.discount_of_tab(state, id) > limit
}

spec fn has_priced_for(state: State, payment: Str, diner: Text) -> Bool {
  state.receipts.row(payment) is some(receipt)
    and receipt.diners.has(diner)
    and has_first_money(receipt.lines, diner)
}

spec fn has_first_money(lines: [ReceiptLine], diner: Text) -> Bool {
  any line in lines {
    total = line.charge.food - line.charge.discount + line.charge.service
    line.diner == diner and line.paid + line.still_owed == total
  }
}

spec fn names(given: LargeDiscount?, diner: Text) -> Bool {
  given is some(it) and it.diners.has(diner)
}

spec fn gains(before: [Baseline], diner: Text, now: Int) -> Bool {
  any it in before { it.diner == diner and now > it.percent }
}

// Whether this move, join or division is a gain for a diner whom it leaves with the discount `now`.
spec fn would_gain(state: State, action: Action, diner: Text, now: Int) -> Bool {
  is_higher = now > tab_specs.discount_of_diner(state, diner)
  match action {
    :move(move) => is_higher and diner == move.diner and state.diners.row(diner) is not none
    :join(join) => is_higher
      and (tab_specs.is_on(state, diner, join.tab) or tab_specs.is_on(state, diner, join.into))
    :divide(divide) => (any id, _ in divide.shares { id == diner })
      and state.dishes.row(divide.dish) is some(dish)
      and any share in dish.shares { now > tab_specs.discount_of_diner(state, share.diner) }
    else => false
  }
}
