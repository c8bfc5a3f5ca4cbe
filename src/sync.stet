// Merges the changes that a waiter's device has queued.
import json { Json }
import server/http { Request, Response }
import server/verbs { Verbs }
import ./accounts { Waiter }
import ./changes { Change, Outcome }
import ./state { database, State, Tab }

pub fn add_routes(edit router: http.Router<Text>) { router.write("POST /sync", sync) }

const max_changes = 200

type Changes = List<Change> where it.size <= max_changes
data Batch is Json { changes: Changes }

data Result { id: Text, outcome: Outcome }
data Results is Json { results: List<Result> }

fn sync(waiter: Waiter, request: Request, batch: Batch) -> Response {
  database.write(request, waiter.caller, (state, _) => {
    results =
      batch.changes.map(change => Result { id: change.id, outcome: apply(edit state, change) })
    http.json_of(200, Results { results })
  })
}

fn apply(edit state: State, change: Change) -> Outcome {
  if state.tabs.has(change.id) { return :unchanged }
  match change.action.value {
    :open_tab(open) => state.tabs.insert(change.id, Tab { table: open.table })
  }

  :applied
}
