// Reports what was sold, and what each waiter should hand in.
import server/http { Request }
import server/verbs { Verbs }
import ./accounts { Owner }
import ./bills { Sums }
import ./changes { Method }
import ./state { database, Receipt, Report, Sales, State, Takings, Totals }

pub fn add_routes(edit router: http.Router<Text>) {
  // A report reads every dish that the café has ever sold, so it gets all the time that it may.
  router.with(http.Options { cpu: 60s }, group => group.read("GET /takings", show_takings))
}

fn show_takings(_: Owner, request: Request) -> Report {
  database.read(request, state => report(state, totals(state)))
}

fn report(state: State, now: Totals) -> Report {
  payments = payments_so_far(state)
  Report {
    number: 1,
    takings: takings_of(payments),
    taken: payments.sum(payment => payment.amount),
    sales: now.sales,
    refunded: now.refunded,
    tips: now.tips,
    write_offs: state.write_offs.all().values(),
    owed: now.owed,
    held: now.held,
  }
}

fn totals(state: State) -> Totals {
  Sums { food, discount, service, total, written_off, balance, .. } = bills.all_bills(state)
  var refunded = 0, tips = 0, held = 0
  for row in state.reviews.all() {
    review = row.value()
    match review.ruling?.decision {
      none => held += review.held
      some(:refund) => refunded += review.held
      some(:keep) => tips += review.held
      some(:credit) | some(:remove) | some(:charge) | some(:acknowledge) => {}
    }
  }

  sales = Sales { food, discount, service, total, written_off }
  Totals { sales, refunded, tips, owed: balance, held }
}

data Payment {
  id: Text,
  by: Text,
  method: Method,
  amount: Int,
  number: Int,
  arrived: Moment,
  made: Moment,
}

// They're in order of arrival. Those that were saved without a number come first, and have only
// their times to go by.
fn payments_so_far(state: State) -> List<Payment> {
  var payments = List<Payment>()
  for row in state.receipts.all() {
    if payment_of(state, row.key(), row.value()) is some(payment) { payments.push(payment) }
  }

  payments.sorted_by(payment => (payment.number, payment.arrived, payment.made))
}

// A credit's receipt is no payment.
fn payment_of(state: State, id: Str, receipt: Receipt) -> Payment? {
  method = try receipt.method
  Receipt { amount, number, received, .. } = receipt
  at = state.merged.get(id)?.change.at else panic("a payment has its change's id")
  made = min(at, received.at)  // A time in the future counts as the time of arrival.
  Payment { id, by: received.by, method, amount, number, arrived: received.at, made }
}

fn takings_of(payments: [Payment]) -> List<Takings> {
  groups = payments.group_by(payment => (payment.by, payment.method))
  rows = groups.map(((by, method), group) => Takings {
    by,
    method,
    amount: group.sum(payment => payment.amount),
    receipts: group.map(payment => payment.id),
  })

  rows.sorted_by(row => (row.by[..], row.method.name))
}
