// Finds the changes that give someone a larger discount than a waiter may give unseen.
import ./changes { Action, Change, SetDiscount }
import ./money { Percent }
import ./state { LargeDiscount, Receipt, ReceiptLine, State }
import ./tabs { discount_of }

// A diner gains by a change if it leaves their tab's discount higher than this.
pub data Baseline { diner: Text, percent: Percent }

// Who could gain by a move, a join or a division. This is asked before the change is applied, so
// what it names may not exist.
pub fn baselines(state: State, action: Action) -> List<Baseline> {
  match action {
    :move(move) => {
      if not state.diners.has(move.diner) { return [] }
      [Baseline { diner: move.diner, percent: discount_of(state, move.diner) }]
    }
    :join(join) => baselines_on(state, join.tab) + baselines_on(state, join.into)
    :divide(divide) => {
      dish = state.dishes.get(divide.dish) else return []
      lowest = dish.shares.map(share => discount_of(state, share.diner)).min()
        else panic("a dish has a share")

      divide.shares.keys().map(diner => Baseline { diner, percent: lowest })
    }
    :open_tab(_) | :seat(_) | :discount(_) | :order(_) | :cancel(_) | :pay(_) | :close(_) => []
  }
}

fn baselines_on(state: State, tab: Str) -> List<Baseline> {
  main = state.tabs.get(tab)?.main else return []
  percent = tabs.discount_on(state, main)
  tabs.diners_on(state, main).map(diner => Baseline { diner, percent })
}

// The discount above `limit`, if any, that was given by a change which has just taken effect.
pub fn given_by(
  state: State,
  change: Change,
  before: [Baseline],
  limit: Percent,
) -> LargeDiscount? {
  match change.action.value {
    :discount(discount) => by_discount(state, discount, limit)
    :move(_) | :join(_) | :divide(_) => by_better_tab(state, before, limit)
    :pay(payment) => by_quote(state, change.id, try payment.quote(), limit)
    :open_tab(_) | :seat(_) | :order(_) | :cancel(_) | :close(_) => none
  }
}

// This counts even on an empty tab, since seating someone there later raises nothing.
fn by_discount(state: State, discount: SetDiscount, limit: Percent) -> LargeDiscount? {
  SetDiscount { tab, percent } = discount
  if percent <= limit { return none }
  LargeDiscount { percent, diners: tabs.diners_on(state, state.tab(tab).main), tab }
}

fn by_better_tab(state: State, before: [Baseline], limit: Percent) -> LargeDiscount? {
  gains = before.filter(it => discount_of(state, it.diner) > max(limit, it.percent))
  percent = try gains.map(it => discount_of(state, it.diner)).max()
  LargeDiscount { percent, diners: gains.map(it => it.diner) }
}

fn by_quote(state: State, id: Str, quote: Percent, limit: Percent) -> LargeDiscount? {
  if quote <= limit { return none }
  receipt = state.receipts.get(id) else panic("each payment has a receipt")
  priced = Set.of(receipt.lines.filter(is_first_money).map(line => line.diner))
  diners = receipt.diners.filter(diner => priced.has(diner) and quote > discount_of(state, diner))
  if diners.is_empty() { none } else { LargeDiscount { percent: quote, diners } }
}

// Whether the line's share had no money on it before, so that this payment fixed its price.
fn is_first_money(line: ReceiptLine) -> Bool { line.paid + line.still_owed == line.charge.total() }
