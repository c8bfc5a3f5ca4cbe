// Finds the changes that give someone a larger discount than a waiter may give unseen.
import ./changes { Change, Divide, Pay, SetDiscount }
import ./money { Percent }
import ./state { LargeDiscount, ReceiptLine, State }
import ./tabs { discount_of }

// The discount above `limit`, if any, that was given by a change which took `before` to `after`.
pub fn given_by(change: Change, before: State, after: State, limit: Percent) -> LargeDiscount? {
  match change.action.value {
    :discount(discount) => by_discount(discount, after, limit)
    :move(move) => by_new_tab([move.diner], before, after, limit)
    :join(join) => by_new_tab(diners_with(after, join.into), before, after, limit)
    :divide(divide) => by_division(divide, before, limit)
    :pay(payment) => {
      quote = try payment.quote()
      if quote <= limit { return none }
      receipt = after.receipts.get(change.id) else panic("each payment has a receipt")
      by_quote(quote, receipt.lines, before)
    }
    :open_tab(_) | :seat(_) | :order(_) | :cancel(_) | :close(_) => none
  }
}

// Everyone who's billed together with this tab, which may have been joined to another.
fn diners_with(state: State, tab: Str) -> List<Text> { tabs.diners_on(state, state.tab(tab).main) }

// This counts even on an empty tab, since seating someone there later raises nothing.
fn by_discount(discount: SetDiscount, state: State, limit: Percent) -> LargeDiscount? {
  SetDiscount { tab, percent } = discount
  if percent <= limit { return none }
  LargeDiscount { percent, diners: diners_with(state, tab), tab }
}

fn by_new_tab(diners: [Text], before: State, after: State, limit: Percent) -> LargeDiscount? {
  on_tabs_of(
    after,
    diners.filter(id => discount_of(after, id) > max(limit, discount_of(before, id))),
  )
}

fn by_division(divide: Divide, before: State, limit: Percent) -> LargeDiscount? {
  earlier = before.dish(divide.dish).shares.map(share => discount_of(before, share.diner))
  lowest = earlier.min() else panic("a dish has a share")
  diners = divide.shares.keys().map(id => Text(id))
  on_tabs_of(before, diners.filter(id => discount_of(before, id) > max(limit, lowest)))
}

// The highest discount that these diners get from their tabs, or none if there's nobody.
fn on_tabs_of(state: State, take diners: List<Text>) -> LargeDiscount? {
  percent = try diners.map(id => discount_of(state, id)).max()
  LargeDiscount { percent, diners }
}

fn by_quote(quote: Percent, lines: [ReceiptLine], before: State) -> LargeDiscount? {
  var priced = Set<Text>()
  for line in lines {
    if not priced.has(line.diner) and is_first_money(line, before) { priced.add(line.diner) }
  }

  diners = priced.keys().filter(id => quote > discount_of(before, id))
  if diners.is_empty() { none } else { LargeDiscount { percent: quote, diners } }
}

fn is_first_money(line: ReceiptLine, before: State) -> Bool {
  before.dishes.read(line.dish, dish => {
    dish.shares.any(share => share.diner == line.diner and share.paid is none)
  }) else panic("dishes are never removed")
}
