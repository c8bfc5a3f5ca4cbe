// Merges the changes that a waiter's device has queued.
import error
import json { Json }
import settings
import server/http { Request, Response }
import server/verbs { Verbs }
import ./accounts { Waiter }
import ./changes { Change, Outcome, Refusal, Stamp }
import ./kitchen
import ./money { Percent }
import ./orders
import ./state { database, Merged, State }
import ./tabs

pub fn add_routes(edit router: http.Router<Text>) { router.write("POST /sync", sync) }

const max_changes = 200

type Changes = List<Change> where it.size <= max_changes
data Batch is Json { changes: Changes }

data Result { id: Text, outcome: Outcome, reason: Refusal? = none, is_repeat: Bool = false }
data Results is Json { results: List<Result> }

pub data ServiceCharge { percent: Percent }

// The circumstances in which a batch arrives.
data Delivery { sent_by: Text, now: Moment, service: Percent }

fn sync(waiter: Waiter, request: Request, batch: Batch) -> Response {
  service = settings.Given<ServiceCharge>.get().percent
  database.write(request, waiter.caller, (state, tx) => {
    sender = tx.members.get(tx.user_id) else panic("whoever is signed in has an account")
    delivery = Delivery { sent_by: sender.name, now: tx.now, service }
    http.json_of(200, Results { results: merge(edit state, batch.changes, delivery) })
  })
}

// Merges a batch in the order that it was sent.
fn merge(edit state: State, batch: [Change], delivery: Delivery) -> List<Result> {
  var results = List<Result>()
  for position, change in batch {
    if state.merged.get(change.id) is some(earlier) {
      // The whole batch fails, since its later changes would follow this id to someone else's tab.
      if earlier.change != change {
        fail error.conflict("changes[{position}] has the id of another change", code: "id_reused")
      }

      results.push(Result { id: change.id, outcome: earlier.outcome, is_repeat: true })
      continue
    }

    stamp = Stamp(change.at, delivery.now, state.merged.size())
    outcome = apply(edit state, change, delivery.service, stamp) catch reason {
      results.push(Result { id: change.id, outcome: :refused, reason })
      continue
    }

    state.merged.insert(change.id, Merged { change, sent_by: delivery.sent_by, outcome })
    results.push(Result { id: change.id, outcome })
  }

  for change in batch {
    if state.dishes.has(change.id) { kitchen.announce(edit state, change.id) }
  }

  results
}

fn apply(edit state: State, change: Change, service: Percent, stamp: Stamp) -> Outcome
    fails Refusal {
  // The rest of the batch is saved, so a change that's refused mustn't be half done.
  claim if fails { identical(state, old state) }

  match change.action.value {
    :open_tab(open) => tabs.open(edit state, change.id, open)
    :seat(seat) => tabs.seat(edit state, change.id, seat, stamp)
    :move(move) => tabs.move(edit state, move, stamp)
    :join(join) => tabs.join(edit state, join)
    :order(order) => orders.order(edit state, change.id, order, service, stamp)
    :divide(divide) => orders.divide(edit state, divide, stamp)
  }
}
