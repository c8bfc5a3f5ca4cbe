// The terms in which claims say who has been given a large discount. None of this runs.
part of large_discounts

// Whether a change that took `was` to `state` opened the tab that this diner is now on, or joined a
// closed one to it, and that has a discount above `limit`.
pub spec fn is_on_reopened(state: State, was: State, limit: Percent, diner: Text) -> Bool {
  tab_specs.discount_of_diner(state, diner) > limit and any id: Text {
    tab_specs.has_reopened(state, was, id) and tab_specs.is_on(state, diner, id)
  }
}

// Whether this is a main tab that a change names, or that one of its diners is on. It opens no
// other.
pub spec fn may_open(state: State, action: Action, main: Text) -> Bool {
  match action {
    :seat(seat) => state.tabs.row(seat.tab)?.main == main
    :move(move) => state.tabs.row(move.tab)?.main == main
    :join(join) => state.tabs.row(join.tab)?.main == main or state.tabs.row(join.into)?.main == main
    :discount(discount) => state.tabs.row(discount.tab)?.main == main
    :order(order) => any diner, _ in order.shares { tab_specs.main_of_diner(state, diner) == main }
    :divide(divide) => any diner, _ in divide.shares {
      tab_specs.main_of_diner(state, diner) == main
    }
    :pay(payment) => any diner in payment.diners { tab_specs.main_of_diner(state, diner) == main }
    :open_tab(_) | :cancel(_) | :close(_) => false
  }
}

// Whether a change that took `was` to `state` gave this diner a discount above `limit`.
pub spec fn favors(state: State, was: State, change: Change, limit: Percent, diner: Text) -> Bool {
  now = tab_specs.discount_of_diner(state, diner)
  match change.action.value {
    :discount(discount) => discount.percent > limit and tab_specs.is_on(state, diner, discount.tab)
    :move(_) | :join(_) => has_risen(state, was, limit, diner)
    :divide(_) => now > limit and would_gain(was, change.action.value, diner, now)
    :pay(payment) => payment.quote() is some(quote)
      and quote > max(limit, now)
      and has_priced_for(state, change.id, diner)
    :open_tab(_) | :seat(_) | :order(_) | :cancel(_) | :close(_) => false
  }
}

pub spec fn has_risen(state: State, was: State, limit: Percent, diner: Text) -> Bool {
  tab_specs.main_of_diner(was, diner) is not none
    and tab_specs.discount_of_diner(state, diner)
      > max(limit, tab_specs.discount_of_diner(was, diner))
}

// These are the only ways for a diner's discount to rise.
pub spec fn explains_rise(state: State, was: State, action: Action, diner: Text) -> Bool {
  now = tab_specs.discount_of_diner(state, diner)
  match action {
    :discount(discount) => tab_specs.is_on(state, diner, discount.tab) and now == discount.percent
    :move(_) | :join(_) => would_gain(was, action, diner, now)
    else => false
  }
}

// Whether a change has left this diner better off by a discount above `limit`.
spec fn has_gained(
  state: State,
  change: Change,
  baselines: [DinerDiscount],
  limit: Percent,
  diner: Text,
) -> Bool {
  now = tab_specs.discount_of_diner(state, diner)
  :pay(payment) = change.action.value else return now > limit and gains(baselines, diner, now)
  payment.quote() is some(quote)
    and quote > max(limit, now)
    and has_priced_for(state, change.id, diner)
}

// Whether the owner is told of this tab, if the change leaves it open with a large discount.
spec fn is_watched(state: State, action: Action, id: Text) -> Bool {
  if action is :discount(discount) { return id == discount.tab }
  tab_specs.is_closed_main(state, id) and may_open(state, action, id)
}

spec fn is_open_above(state: State, id: Str, limit: Percent) -> Bool {
  state.tabs.row(id) is some(tab)
    and state.tabs.row(tab.main)?.is_open == true
    and tab_specs.discount_of_tab(state, id) > limit
}

spec fn has_priced_for(state: State, payment: Str, diner: Text) -> Bool {
  state.receipts.row(payment) is some(receipt)
    and receipt.diners.has(diner)
    and has_first_money(receipt.lines, diner)
}

spec fn has_first_money(lines: [ReceiptLine], diner: Text) -> Bool {
  any line in lines {
    total = line.charge.food - line.charge.discount + line.charge.service
    line.diner == diner and line.paid + line.still_owed == total
  }
}

spec fn names(given: LargeDiscount?, diner: Text) -> Bool {
  given is some(it) and it.diners.has(diner)
}

spec fn lists(discounts: [DinerDiscount], diner: Text) -> Bool {
  any it in discounts { it.diner == diner }
}

spec fn gains(baselines: [DinerDiscount], diner: Text, now: Int) -> Bool {
  any it in baselines { it.diner == diner and now > it.percent }
}

// Whether this move, join or division is a gain for a diner whom it leaves with the discount `now`.
spec fn would_gain(state: State, action: Action, diner: Text, now: Int) -> Bool {
  is_higher = now > tab_specs.discount_of_diner(state, diner)
  match action {
    :move(move) => is_higher and diner == move.diner and state.diners.row(diner) is not none
    :join(join) => is_higher
      and (tab_specs.is_on(state, diner, join.tab) or tab_specs.is_on(state, diner, join.into))
    :divide(divide) => (any id, _ in divide.shares { id == diner })
      and state.dishes.row(divide.dish) is some(dish)
      and any share in dish.shares { now > tab_specs.discount_of_diner(state, share.diner) }
    else => false
  }
}
