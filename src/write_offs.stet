// Lets the owner write off what guests owe, so that a walk-out's tab can close.
import error
import json { Json }
import server/http { Request, Response }
import server/verbs { Verbs }
import ./accounts { Owner }
import ./changes { Diners, Id }
import ./payments
import ./state { database, owner_role, Reason, State, WriteOff }
import ./tabs

pub fn add_routes(edit router: http.Router<Text>) {
  // A write-off may reach as many dishes as a payment.
  router.with(http.Options { cpu: 2s }, group => group.write("POST /write_offs", post_write_off))
}

data Wanted is Json { id: Id, diners: Diners, reason: Reason }

fn post_write_off(owner: Owner, request: Request, wanted: Wanted) -> Response {
  database.write(request, owner, (state, tx) => {
    // The route has checked this already, but the rules' proofs only see what's inside the change.
    if tx.role < owner_role { fail error.forbidden() }
    http.json_of(200, write_off(edit state, wanted))
  })
}

// The same one may be sent again, as after a lost reply, and does nothing.
fn write_off(edit state: State, wanted: Wanted) -> WriteOff {
  Wanted { id, diners, reason } = wanted
  if state.write_offs.find(it => it.id, id) is some((_, earlier)) {
    if earlier.diners == diners and earlier.reason == reason { return earlier }
    fail error.conflict("Another write-off has that id.", code: "id_reused")
  }

  if not diners.all(diner => state.diners.has(diner)) {
    fail error.conflict("There's no such diner.", code: "unknown_diner")
  }

  amount = write_off_shares(edit state, diners.map(diner => Text(diner)))
  if amount == 0 {
    fail error.conflict("They owe nothing.", code: "nothing_owed")
  }

  done = WriteOff { id, diners, reason, amount }
  state.write_offs.insert(state.write_offs.size() + 1, done)
  done
}

// Writes off each share on which these diners owe something, and returns how much they owed.
fn write_off_shares(edit state: State, diners: [Text]) -> Int {
  discounts = Map.of(diners, id => (id, tabs.discount_of(state, id)))
  var amount = 0
  for id in payments.dishes_of(state, diners) {
    var dish = state.dish(id), owed = 0
    for position in 0..dish.shares.size {
      discount = discounts.get(dish.shares[position].diner) else continue
      owed += dish.write_off(position, discount)
    }

    if owed > 0 { state.dishes.put(id, dish) }
    amount += owed
  }

  amount
}
