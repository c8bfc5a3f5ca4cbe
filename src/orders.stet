// Ordering, dividing and canceling dishes. A share belongs to a diner and not to a tab, so it
// goes wherever they do.
import ./changes { Divide, Order, Outcome, Refusal, Shares, Stamp }
import ./dish { Dish }
import ./money { Percent }
import ./reviews
import ./state { Signature, State }
import ./tabs

// With a tab's 100 diners, this keeps a payment for the whole tab within one change to the store.
const max_dishes_per_diner = 200

pub fn order(edit state: State, id: Str, new: Order, service: Percent, stamp: Stamp) -> Outcome {
  check_diners(state, new.shares, none)
  state.dishes.insert(id, Dish(new, service, stamp.number))
  reopen_tabs(edit state, new.shares)
  :applied
}

pub fn divide(edit state: State, wanted: Divide, stamp: Stamp) -> Outcome {
  var dish = state.dishes.get(wanted.dish) else fail Refusal.unknown_dish
  if dish.standing is :canceled { fail Refusal.dish_canceled }
  if not stamp.overrules(dish.divided) { return :superseded }
  if dish.has_payment() { fail Refusal.already_paid }

  check_diners(state, wanted.shares, dish)
  dish.divide(wanted.shares, stamp)
  state.dishes.put(wanted.dish, dish)
  reopen_tabs(edit state, wanted.shares)
  :applied
}

pub fn cancel(edit state: State, id: Str, signature: Signature) -> Outcome {
  var dish = state.dishes.get(id) else fail Refusal.unknown_dish
  cancellation = dish.cancel()
  state.dishes.put(id, dish)
  match cancellation {
    :removed => hand_over_money(edit state, id, signature)
    :repeated => :unchanged
    :disputed => {
      reviews.raise(edit state, :cooked_then_canceled, id, signature)
      :sent_to_owner
    }
  }
}

// Carries out the owner's decision about a cooked dish that a waiter canceled.
pub fn settle(edit state: State, id: Str, stays_on_bill: Bool, signature: Signature) {
  var dish = state.dish(id)
  dish.settle(stays_on_bill)
  state.dishes.put(id, dish)
  if not stays_on_bill { _ = hand_over_money(edit state, id, signature) }
}

// Sends the owner whatever was paid for a dish that has just left the bill. Its receipts stand.
fn hand_over_money(edit state: State, id: Str, signature: Signature) -> Outcome {
  held = state.dish(id).amount_paid()
  if held == 0 { return :applied }
  reviews.raise(edit state, :paid_then_canceled, id, signature, held)
  :sent_to_owner
}

// Fails unless each diner exists, and has room for the dish or already shares it.
fn check_diners(state: State, shares: Shares, existing: Dish?) {
  for diner, _ in shares {
    if not state.diners.has(diner) { fail Refusal.unknown_diner }
    if existing?.position_of(diner) is not none { continue }
    if state.dishes.count_by(it => it.diner, diner) >= max_dishes_per_diner {
      fail Refusal.bill_full
    }
  }
}

fn reopen_tabs(edit state: State, shares: Shares) {
  for diner, _ in shares { tabs.reopen(edit state, tabs.main_tab_of(state, diner)) }
}
