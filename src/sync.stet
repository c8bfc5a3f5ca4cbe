// Merges the changes that a waiter's device has queued.
import error
import json { Json }
import settings
import server/http { Request, Response }
import server/verbs { Verbs }
import ./accounts { Waiter }
import ./changes { Change, Outcome, Refusal, Stamp }
import ./dish { Dish, Standing }
import ./kitchen
import ./large_discounts
import ./money { Percent }
import ./orders
import ./payments
import ./reviews
import ./rules
import ./state { database, owner_role, Merged, Signature, State }
import ./tabs
import ./tab_specs

pub fn add_routes(edit router: http.Router<Text>) {
  // This has room for a full batch of the largest orders, and time to pay the largest tab.
  router.with(http.Options { max_body: 4 << 20, cpu: 2s }, group => group.write("POST /sync", sync))
}

const max_changes = 200

type Changes = List<Change> where it.size <= max_changes
data Batch is Json { changes: Changes }

data Result { id: Text, outcome: Outcome, reason: Refusal? = none, is_repeat: Bool = false }
data Results is Json { results: List<Result> }

// The owner is told when a waiter gives a discount that's above `waiter_discount`.
pub data Policy { service: Percent, waiter_discount: Percent }

// The circumstances in which a batch arrives.
data Delivery { sent: Signature, is_from_owner: Bool, policy: Policy }

fn sync(waiter: Waiter, request: Request, batch: Batch) -> Response {
  policy = settings.Given<Policy>.get()
  database.write(request, waiter.caller, (state, tx) => {
    delivery = Delivery {
      sent: accounts.signature(tx),
      is_from_owner: tx.role >= owner_role,
      policy,
    }

    http.json_of(200, Results { results: merge(edit state, batch.changes, delivery) })
  })
}

// Merges a batch in the order that it was sent.
fn merge(edit state: State, batch: [Change], delivery: Delivery) -> List<Result> {
  claim has_only_waiters_edits(state, old state)
  claim rules.keeps_money(state, old state)

  // The waiter has the money, so each new payment in a batch that's saved has to be in the takings.
  claim if succeeds {
    every change in batch {
      (old state).merged.row(change.id) is not none or is_counted(state, change, delivery.sent)
    }
  }

  var results = List<Result>()
  for position, change in batch {
    invariant has_only_waiters_edits(state, old state) and rules.keeps_money(state, old state)
    invariant every id: Text {
      if (old state).merged.row(id) is none and state.merged.row(id) is some(new) {
        is_counted(state, new.change, delivery.sent)
      }
    }

    invariant every earlier in batch[..position] {
      (old state).merged.row(earlier.id) is not none or is_counted(state, earlier, delivery.sent)
    }

    if state.merged.get(change.id) is some(earlier) {
      // The whole batch fails, since its later changes would follow this id to someone else's tab.
      if earlier.change != change {
        fail error.conflict("changes[{position}] has the id of another change", code: "id_reused")
      }

      results.push(Result { id: change.id, outcome: earlier.outcome, is_repeat: true })
      continue
    }

    stamp = Stamp(change.at, delivery.sent.at, state.merged.size())
    outcome = apply_and_report(edit state, change, delivery, stamp) catch reason {
      results.push(Result { id: change.id, outcome: :refused, reason })
      continue
    }

    state.merged.insert(change.id, Merged { change, sent: delivery.sent, outcome })
    results.push(Result { id: change.id, outcome })
  }

  // This waits for the end, so the kitchen never hears of a dish that was ordered and canceled
  // while the waiter was offline.
  for change in batch {
    if change.action.value is :order(_) { kitchen.announce(edit state, change.id) }
    if change.action.value is :cancel(cancel) { kitchen.announce(edit state, cancel.dish) }
  }

  results
}

// Whether this change, if it's a payment, has a receipt for all of it in the period that's open.
spec fn is_counted(state: State, change: Change, sent: Signature) -> Bool {
  :pay(payment) = change.action.value else return true
  state.receipts.row(change.id) is some(receipt)
    and receipt.amount == payment.amount
    and receipt.method == payment.method
    and receipt.received == sent
    and receipt.period == state.open_period()
}

// Whether every receipt is still there, and the same period is open.
spec fn keeps_takings(state: State, was: State) -> Bool {
  identical(state.cashups, was.cashups) and every id: Text {
    was.receipts.row(id) is none or identical(state.receipts.row(id), was.receipts.row(id))
  }
}

// Whether all that has happened to the dishes is what a waiter may do. The rules about dishes are
// proved from this, which is much quicker than from the code.
spec fn has_only_waiters_edits(state: State, was: State) -> Bool {
  every id: Text {
    if was.dishes.row(id) is some(earlier) {
      state.dishes.row(id) is some(dish) and is_waiters_edit(dish, earlier)
    } else {
      if state.dishes.row(id) is some(dish) {
        not dish.is_cooked and every share in dish.shares { not share.is_written_off }
      }
    }
  }
}

spec fn is_waiters_edit(dish: Dish, was: Dish) -> Bool {
  once_canceled: Standing = if was.is_cooked { :disputed } else { :canceled }
  dish.follows(was)
    and dish.has_no_new_write_off(was)
    and dish.is_cooked == was.is_cooked
    and (dish.standing == was.standing
      or (was.standing is :billed and dish.standing == once_canceled))
}

// A large discount still takes effect, since the guest has been promised it.
fn apply_and_report(edit state: State, change: Change, delivery: Delivery, stamp: Stamp) -> Outcome
    fails Refusal {
  spec limit = delivery.policy.waiter_discount
  claim if fails { identical(state, old state) }
  claim has_only_waiters_edits(state, old state)
  claim rules.keeps_money(state, old state)
  claim keeps_takings(state, old state)
  claim if change.action.value is :pay(_) { succeeds and is_counted(state, change, delivery.sent) }

  // Whatever kind of change a waiter sends, no guest's discount rises above the limit unseen.
  claim if succeeds and not delivery.is_from_owner {
    every diner: Text {
      if large_discounts.has_risen(state, old state, limit, diner) {
        reviews.reports(state, old state, change.id, diner)
      }
    }
  }

  // Nor does a closed tab with a large discount come back into use unseen.
  claim if succeeds and not delivery.is_from_owner {
    every tab: Text {
      if tab_specs.has_reopened(state, old state, tab)
          and tab_specs.discount_of_tab(state, tab) > limit {
        result is :sent_to_owner
          and reviews.reported(state, old state, change.id) is some(review)
          and review.percent >= tab_specs.discount_of_tab(state, tab)
          and every diner: Text {
            review.diners.has(diner) or not tab_specs.is_on(state, diner, tab)
          }
      }
    }
  }

  // The owner hears of just the diners who meet the rule for this kind of change, or are on a tab
  // that it opened.
  claim if succeeds {
    is_judged = not delivery.is_from_owner and result is not (:unchanged | :superseded)
    every diner: Text {
      is_favored = is_judged
        and (large_discounts.favors(state, old state, change, limit, diner)
          or large_discounts.is_on_reopened(state, old state, limit, diner))
      reviews.reports(state, old state, change.id, diner) == is_favored
        and if is_favored { result is :sent_to_owner }
    }
  }

  // A waiter's discount that takes effect is reported at its percent if that's large, even on an
  // empty tab.
  claim if succeeds and not delivery.is_from_owner and result is not :superseded {
    if change.action.value is :discount(discount) and discount.percent > limit {
      reviews.reported(state, old state, change.id)?.percent == discount.percent
    }
  }

  watched = large_discounts.watch(state, change.action.value)
  outcome = apply(edit state, change, delivery, stamp)
  if delivery.is_from_owner or outcome is :unchanged | :superseded { return outcome }

  prove every tab: Text {
    if tab_specs.has_reopened(state, old state, tab) {
      any id in watched.tabs { state.tabs.row(id)?.main == state.tabs.row(tab)?.main }
    }
  }

  allowed = delivery.policy.waiter_discount
  given = large_discounts.find(state, change, watched, allowed) else return outcome
  reviews.raise(edit state, :large_discount, change.id, delivery.sent, large_discount: given)
  :sent_to_owner
}

fn apply(edit state: State, change: Change, delivery: Delivery, stamp: Stamp) -> Outcome
    fails Refusal {
  // The rest of the batch is saved, so a change that's refused mustn't be half done.
  claim if fails { identical(state, old state) }
  claim has_only_waiters_edits(state, old state)
  claim rules.keeps_money(state, old state)
  claim keeps_takings(state, old state)

  // No job reports a large discount itself, or raises a discount in a way that isn't looked for.
  claim state.reviews.size() >= (old state).reviews.size()
  claim every diner: Text { not reviews.reports(state, old state, change.id, diner) }
  claim if succeeds {
    every diner: Text {
      if large_discounts.has_risen(state, old state, 0, diner) {
        result is :applied
          and large_discounts.explains_rise(state, old state, change.action.value, diner)
      }
    }
  }

  // Nor does one open a tab that isn't looked at.
  claim if succeeds {
    every tab: Text {
      if tab_specs.has_reopened(state, old state, tab) {
        result is not (:unchanged | :superseded)
          and large_discounts.may_open(old state, change.action.value, tab)
      }
    }
  }

  claim if change.action.value is :pay(_) { succeeds and is_counted(state, change, delivery.sent) }

  // A discount that isn't superseded is left on its tab, which is open.
  claim if succeeds and result is not :superseded and change.action.value is :discount(discount) {
    state.tabs.row(discount.tab) is some(tab)
      and tab.main == (old state).tabs.row(discount.tab)?.main
      and state.tabs.row(tab.main)?.is_open == true
      and tab_specs.discount_of_main(state, tab.main) == discount.percent
  }

  claim if succeeds and change.action.value is :order(order) {
    orders.is_placed(state, change.id, order)
  }

  match change.action.value {
    :open_tab(open) => tabs.open(edit state, change.id, open)
    :seat(seat) => tabs.seat(edit state, change.id, seat, stamp)
    :move(move) => tabs.move(edit state, move, stamp)
    :join(join) => tabs.join(edit state, join, stamp)
    :discount(discount) => tabs.set_discount(edit state, discount, stamp)
    :order(order) => orders.order(edit state, change.id, order, delivery.policy.service, stamp)
    :divide(divide) => orders.divide(edit state, divide, stamp)
    :cancel(cancel) => orders.cancel(edit state, cancel.dish, delivery.sent)
    :pay(payment) => payments.pay(edit state, change.id, payment, stamp.at, delivery.sent)
    :close(close) => tabs.close(edit state, close.tab, stamp)
  }
}
