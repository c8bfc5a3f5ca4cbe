// Lets the owner correct how a payment was made. A receipt never changes, so each correction is a
// row of its own.
import error
import json { Json }
import server/http { Request, Response }
import server/verbs { Verbs }
import ./accounts { Owner }
import ./changes { Id, Method }
import ./state { database, owner_role, Correction, Receipt, State }

pub fn add_routes(edit router: http.Router<Text>) {
  router.write("POST /corrections", post_correction)
}

// `payment` isn't an Id, since a credit's id isn't one, and that has to get `unknown_payment`.
data Wanted is Json { id: Id, payment: Text, method: Method }

fn post_correction(owner: Owner, request: Request, wanted: Wanted) -> Response {
  database.write(request, owner, (state, tx) => {
    // The route has checked this already, but the rules' proofs only see what's inside the change.
    if tx.role < owner_role { fail error.forbidden() }
    http.json_of(200, correct_method(edit state, wanted))
  })
}

// The same one may be sent again, as after a lost reply, and does nothing.
fn correct_method(edit state: State, wanted: Wanted) -> Correction {
  // It changes no bill, receipt, review or cash-up.
  claim identical(state, State { ..old state, corrections: state.corrections })

  spec is_new = (old state).corrections.rows_with(it => it.id, wanted.id).size() == 0
  claim if fails or not is_new { identical(state, old state) }

  // A new one is taken just if it gives a payment another method.
  claim if is_new {
    was = counted_as(old state, wanted.payment)
    succeeds == (was is not none and was != wanted.method)
  }

  // It's saved as it's replied, with the payment's own sender and amount.
  claim if is_new and succeeds {
    state.corrections.row(state.corrections.size()) == result
      and result.id == wanted.id
      and result.payment == wanted.payment
      and result.method == wanted.method
      and result.was == counted_as(old state, wanted.payment)
      and (old state).receipts.row(wanted.payment) is some(receipt)
      and result.by == receipt.received.by
      and result.amount == receipt.amount
  }

  Wanted { id, payment, method } = wanted
  if state.corrections.find(it => it.id, id) is some((_, earlier)) {
    if earlier.payment == payment and earlier.method == method { return earlier }
    fail error.conflict("Another correction has that id.", code: "id_reused")
  }

  receipt = state.receipts.get(payment) else fail unknown_payment()
  was = current_method(state, payment, receipt) else fail unknown_payment()  // It's a credit.
  if was == method {
    fail error.conflict("It already counts under that method.", code: "same_method")
  }

  done = Correction { id, payment, method, by: receipt.received.by, amount: receipt.amount, was }
  state.corrections.insert(state.corrections.size() + 1, done)
  done
}

// The method that the payment with this id and receipt counts under now. A credit has none.
pub fn current_method(state: State, id: Str, receipt: Receipt) -> Method? {
  sent_as = try receipt.method
  corrected_method(state, id) else sent_as
}

// The method in this payment's last correction, if it has had any.
fn corrected_method(state: State, payment: Str) -> Method? {
  claim (result is none) == every number: Int { state.corrections.row(number)?.payment != payment }
  claim every number: Int {
    if is_last_correction(state, number, payment) {
      result == state.corrections.row(number)?.method
    }
  }

  last = try state.corrections.all_with_key(it => it.payment, payment).keys().max()
  state.corrections.get(last)?.method
}

spec fn is_last_correction(state: State, number: Int, payment: Str) -> Bool {
  state.corrections.row(number)?.payment == payment and every later: Int {
    later <= number or state.corrections.row(later)?.payment != payment
  }
}

// What claims hold `current_method` to. It's none for anything that isn't a payment.
pub spec fn counted_as(state: State, id: Str) -> Method? {
  sent_as = try state.receipts.row(id)?.method
  corrected_method(state, id) else sent_as
}

fn unknown_payment() -> error.Error {
  error.conflict("There's no such payment.", code: "unknown_payment")
}
