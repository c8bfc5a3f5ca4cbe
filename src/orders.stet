// Ordering, dividing and canceling dishes. A share belongs to a diner and not to a tab, so it
// goes wherever they do.
import ./bills
import ./changes { Divide, Id, Order, Outcome, Refusal, Shares, Stamp }
import ./dish { Dish, is_shared_as }
import ./money { Percent }
import ./reviews { has_raised }
import ./state { CanceledDish, Signature, State }
import ./tabs
import ./tab_specs

// With a tab's 100 diners, this keeps a payment for the whole tab within one change to the store.
const max_dishes_per_diner = 200

pub fn order(edit state: State, id: Str, new: Order, service: Percent, stamp: Stamp) -> Outcome {
  // However late it is, and whatever has become of their tabs, it's taken if its diners have room.
  claim succeeds == every diner, _ in new.shares {
    (old state).diners.has(diner)
      and (old state).dishes.count_by(it => it.diner, diner) < max_dishes_per_diner
  }

  claim if succeeds {
    is_placed(state, id, new) and state.dishes.row(id)?.ordered_at == stamp.at
  }

  // It moves nobody, and changes no other dish and no receipt.
  claim every diner: Text {
    tab_specs.main_of_diner(state, diner) == tab_specs.main_of_diner(old state, diner)
  }

  claim every other: Text {
    other == id or identical(state.dishes.row(other), (old state).dishes.row(other))
  }

  claim identical(state, State { ..old state, dishes: state.dishes, tabs: state.tabs })

  check_diners(state, new.shares, none)
  state.dishes.insert(id, Dish(new, service, stamp))
  reopen_tabs(edit state, new.shares, stamp)
  :applied
}

// Whether the order is stored as a dish that's shared as it asked.
pub spec fn is_placed(state: State, id: Str, new: Order) -> Bool {
  state.dishes.row(id) is some(placed)
    and placed.standing is :billed
    and placed.name == new.name
    and placed.price == new.price
    and is_shared_as(placed.shares, new.price, new.shares)
    and every diner: Id { placed.is_billed_to(diner) == new.shares.has(diner) }
}

// An order names no tab. It's on the bill of each of its diners, on whichever tab they're on now,
// and on no other bill.
pub proof fn order_follows_its_diners(state: State, id: Str, new: Order, diner: Id, main: Str) {
  require is_placed(state, id, new)

  claim if bills.view(state, main) returns tab {
    tab.bills.count(bill => bill.diner == diner)
        == Int(tab_specs.main_of_diner(state, diner) == main)
      and every bill in tab.bills {
        bill.diner != diner
          or bill.lines.count(line => line.dish == id) == Int(new.shares.has(diner))
      }
  }
}

pub fn divide(edit state: State, wanted: Divide, stamp: Stamp) -> Outcome {
  claim if succeeds and (old state).dishes.row(wanted.dish) is some(was) {
    if stamp.overrules(was.divided) {
      result is :applied
        and state.dishes.row(wanted.dish) is some(now)
        and now.divided == stamp
        and is_shared_as(now.shares, was.price, wanted.shares)
    } else {
      result is :superseded and identical(state, old state)
    }
  }

  var dish = state.dishes.get(wanted.dish) else fail Refusal.unknown_dish
  if dish.standing is :canceled { fail Refusal.dish_canceled }
  if not stamp.overrules(dish.divided) { return :superseded }
  if dish.has_payment() { fail Refusal.already_paid }

  check_diners(state, wanted.shares, dish)
  if dish.has_write_off() { fail Refusal.written_off }

  dish.divide(wanted.shares, stamp)
  state.dishes.put(wanted.dish, dish)
  reopen_tabs(edit state, wanted.shares, stamp)
  :applied
}

pub fn cancel(edit state: State, id: Str, signature: Signature) -> Outcome {
  claim succeeds == (old state).dishes.has(id)
  claim state.dishes.differs_only_at((old state).dishes, id)
  claim if succeeds and (old state).dishes.row(id) is some(was) {
    now = state.dishes.row(id)
    if was.standing is not :billed {
      // Whoever is second to cancel it changes nothing, and the owner isn't asked again.
      result is :unchanged
        and identical(now, some(was))
        and identical(state.reviews, (old state).reviews)
    } else if was.is_cooked {
      now?.standing == :disputed
        and result is :sent_to_owner
        and has_raised(state, old state, :cooked_then_canceled, id, 0)
    } else if was.amount_paid() > 0 {
      now?.standing == :canceled
        and result is :sent_to_owner
        and has_raised(state, old state, :paid_then_canceled, id, was.amount_paid())
    } else {
      now?.standing == :canceled
        and result is :applied
        and identical(state.reviews, (old state).reviews)
    }
  }

  // It's recorded for the owner's report just if it leaves the bill now.
  claim if (old state).dishes.row(id) is some(was)
      and was.standing is :billed
      and not was.is_cooked {
    number = (old state).canceled.size() + 1
    state.canceled.differs_only_at((old state).canceled, number)
      and state.canceled.row(number)
        == CanceledDish { dish: id, name: was.name, price: was.price, by: signature.by }
  } else {
    identical(state.canceled, (old state).canceled)
  }

  var dish = state.dishes.get(id) else fail Refusal.unknown_dish
  cancellation = dish.cancel()
  state.dishes.put(id, dish)
  match cancellation {
    :removed => {
      record = CanceledDish { dish: id, name: dish.name, price: dish.price, by: signature.by }
      state.canceled.insert(state.canceled.size() + 1, record)
      hand_over_money(edit state, id, signature)
    }
    :repeated => :unchanged
    :disputed => {
      reviews.raise(edit state, :cooked_then_canceled, id, signature)
      :sent_to_owner
    }
  }
}

// Carries out the owner's decision about a cooked dish that a waiter canceled.
pub fn settle(edit state: State, id: Str, stays_on_bill: Bool, signature: Signature) {
  var dish = state.dish(id)
  dish.settle(stays_on_bill)
  state.dishes.put(id, dish)
  if not stays_on_bill { _ = hand_over_money(edit state, id, signature) }
}

// Sends the owner whatever was paid for a dish that has just left the bill. Its receipts stand.
fn hand_over_money(edit state: State, id: Str, signature: Signature) -> Outcome {
  held = state.dish(id).amount_paid()
  if held == 0 { return :applied }
  reviews.raise(edit state, :paid_then_canceled, id, signature, held)
  :sent_to_owner
}

// Fails unless each diner exists, and has room for the dish or already shares it.
fn check_diners(state: State, shares: Shares, existing: Dish?) {
  for diner, _ in shares {
    if not state.diners.has(diner) { fail Refusal.unknown_diner }
    if existing?.position_of(diner) is not none { continue }
    if state.dishes.count_by(it => it.diner, diner) >= max_dishes_per_diner {
      fail Refusal.bill_full
    }
  }
}

fn reopen_tabs(edit state: State, shares: Shares, stamp: Stamp) {
  claim identical(state, State { ..old state, tabs: state.tabs })
  claim has_only_reopened(state, old state, shares)

  for diner, _ in shares {
    tabs.reopen(edit state, tabs.main_of_diner(state, diner), stamp)
  }
}

// Whether only these diners' tabs have changed, and none has been joined or discounted.
spec fn has_only_reopened(state: State, was: State, shares: Shares) -> Bool {
  every id: Text {
    (now, earlier) = (state.tabs.row(id), was.tabs.row(id))
    now?.main == earlier?.main
      and now?.discount == earlier?.discount
      and (now == earlier or any diner, _ in shares { tab_specs.main_of_diner(was, diner) == id })
  }
}
