// Reports what was sold and what each waiter should hand in, and ends a period with a cash-up.
import error
import format
import json { Json }
import server/http { Request, Response }
import server/verbs { Verbs }
import ./accounts { Owner }
import ./bills { Sums }
import ./changes { Id, Method }
import ./corrections
import ./state { database, Cashup, Receipt, Report, Sales, Signature, State, Takings, Totals }

pub fn add_routes(edit router: http.Router<Text>) {
  router.read("GET /cashups", list)
  router.read("GET /cashups/:id", show_cashup)

  // These read every dish that the café has ever sold, so they get all the time that a route may.
  router.with(http.Options { cpu: 60s }, group => {
    group.read("GET /takings", show_takings)
    group.write("POST /cashups", post_cashup)
  })
}

data CashupView is Json { id: Text, closed: Signature, report: format.Flat<Report> }

fn view(take cashup: Cashup) -> CashupView {
  CashupView { id: cashup.id, closed: cashup.closed, report: format.Flat(cashup.report) }
}

const page_size = 100

data Wanted is http.Query { from: Text = "" }
data Summary { id: Text, number: Int, closed: Signature, taken: Int }
data Summaries is Json { cashups: List<Summary>, next: Text? }

fn list(_: Owner, request: Request, wanted: Wanted) -> Summaries {
  database.read(request, state => {
    page = state.cashups.all().reversed().page(wanted.from, page_size, (number, cashup) => {
      Summary { id: cashup.id, number, closed: cashup.closed, taken: cashup.report.taken }
    })

    Summaries { cashups: page.items, next: page.next }
  })
}

fn show_cashup(_: Owner, request: Request, id: Str) -> CashupView {
  database.read(request, state => view(error.found(state.cashups.find(it => it.id, id)).1))
}

fn show_takings(_: Owner, request: Request) -> Report {
  database.read(request, state => report(state, totals(state)))
}

data NewCashup is Json { id: Id }

fn post_cashup(owner: Owner, request: Request, new: NewCashup) -> Response {
  database.write(request, owner, (state, tx) => {
    http.json_of(200, view(end_period(edit state, new.id, accounts.signature(tx))))
  })
}

// The same one may be sent again, as after a lost reply, and does nothing.
fn end_period(edit state: State, id: Id, closed: Signature) -> Cashup {
  if state.cashups.find(it => it.id, id) is some((_, earlier)) { return earlier }

  now = totals(state)
  cashup = Cashup { id, closed, report: report(state, now), totals: now }
  state.cashups.insert(state.open_period(), cashup)
  cashup
}

// The open period's report.
fn report(state: State, now: Totals) -> Report {
  claim result.number == state.open_period() and result.owed == now.owed and result.held == now.held

  // Each of the period's payments is listed once, and nothing else is.
  claim every id: Text {
    result.takings.sum(row => row.receipts.count_of(id))
      == Int(is_payment_in(state, result.number, id))
  }

  // Each is in the row of its sender, and of the method that it counts under now.
  claim every row in result.takings {
    every id in row.receipts {
      state.receipts.row(id)?.received.by == row.by
        and corrections.counted_as(state, id) == row.method
    }
  }

  // Whatever has been corrected, each sender's rows add up to their own receipts.
  claim every sender: Text {
    result.takings.sum(row => if row.by == sender { row.amount } else { 0 })
      == taken_by(state, result.number, sender)
  }

  number = state.open_period()
  last = state.cashups.get(number - 1)
  was = last?.totals else Totals {}
  payments = payments_in(state, number)
  late = payments.filter(payment => last is some(cashup) and payment.made < cashup.closed.at)
  Report {
    number,
    takings: takings_of(payments),
    taken: payments.sum(payment => payment.amount),
    late: late.map(payment => payment.id),
    sales: Sales {
      food: now.sales.food - was.sales.food,
      discount: now.sales.discount - was.sales.discount,
      service: now.sales.service - was.sales.service,
      total: now.sales.total - was.sales.total,
      written_off: now.sales.written_off - was.sales.written_off,
    },
    refunded: now.refunded - was.refunded,
    tips: now.tips - was.tips,
    write_offs: state.write_offs.all().after(was.write_off_count).values(),
    corrections: state.corrections.all().after(was.correction_count).values(),
    canceled: state.canceled.all().after(was.canceled_count).values(),
    owed: now.owed,
    held: now.held,
  }
}

fn totals(state: State) -> Totals {
  claim result.sales.food == bills.whole_cafe(state, :food)
  claim result.sales.discount == bills.whole_cafe(state, :discount)
  claim result.sales.service == bills.whole_cafe(state, :service)
  claim result.sales.total == bills.whole_cafe(state, :total)
  claim result.sales.written_off == bills.whole_cafe(state, :written_off)
  claim result.owed == bills.whole_cafe(state, :balance)

  Sums { food, discount, service, total, written_off, balance, .. } = bills.all_bills(state)
  var refunded = 0, tips = 0, held = 0
  for row in state.reviews.all() {
    review = row.value()
    match review.ruling?.decision {
      none => held += review.held
      some(:refund) => refunded += review.held
      some(:keep) => tips += review.held
      some(:credit) | some(:remove) | some(:charge) | some(:acknowledge) => {}
    }
  }

  Totals {
    sales: Sales { food, discount, service, total, written_off },
    refunded,
    tips,
    write_off_count: state.write_offs.size(),
    correction_count: state.corrections.size(),
    canceled_count: state.canceled.size(),
    owed: balance,
    held,
  }
}

data Payment {
  id: Text,
  by: Text,
  method: Method,
  amount: Int,
  number: Int,
  arrived: Moment,
  made: Moment,
}

// They're in order of arrival. Those that were saved without a number come first, and have only
// their times to go by.
fn payments_in(state: State, period: Int) -> List<Payment> {
  claim every id: Text {
    result.count(payment => payment.id == id) == Int(is_payment_in(state, period, id))
  }

  claim every payment in result { is_true_of(state, payment) }
  claim every sender: Text {
    result.sum(payment => payment.amount_for(sender)) == taken_by(state, period, sender)
  }

  ids = state.receipts.all_with_key(it => it.period, period).keys()
  prove every id: Text { ids.count_of(id) == Int(is_payment_in(state, period, id)) }
  payments = ids.map(id => payment_of(state, id))
  prove every id: Text {
    payments.count(payment => payment.id == id) == ids.count_of(id)
  }

  prove every sender: Text {
    payments.sum(payment => payment.amount_for(sender))
      == ids.sum(id => amount_for(state, id, sender))
  } by {
    prove every i in 0..ids.size {
      payments[i].amount_for(sender) == amount_for(state, ids[i], sender)
    }
  }

  payments.sorted_by(payment => (payment.number, payment.arrived, payment.made))
}

spec fn is_payment_in(state: State, period: Int, id: Str) -> Bool {
  state.receipts.row(id) is some(receipt)
    and receipt.from_review is none
    and receipt.period == period
}

// This looks at no correction.
spec fn taken_by(state: State, period: Int, sender: Str) -> Int {
  state.receipts
    .all_with_key(it => it.period, period)
    .keys()
    .sum(id => amount_for(state, id, sender))
}

spec fn amount_for(state: State, id: Str, sender: Str) -> Int {
  receipt = state.receipts.row(id) else return 0
  if receipt.received.by == sender { receipt.amount } else { 0 }
}

spec fn Payment.amount_for(self, sender: Str) -> Int {
  if @by == sender { @amount } else { 0 }
}

spec fn is_true_of(state: State, payment: Payment) -> Bool {
  state.receipts.row(payment.id) is some(receipt)
    and payment.by == receipt.received.by
    and payment.amount == receipt.amount
    and payment.method == corrections.counted_as(state, payment.id)
}

fn payment_of(state: State, id: Str) -> Payment {
  claim result.id == id and is_true_of(state, result)

  receipt = state.receipts.get(id) else panic("receipts are never removed")
  method = corrections.current_method(state, id, receipt) else panic("the index leaves out credits")
  Receipt { amount, number, received, .. } = receipt
  made = state.time_of(id)
  Payment { id, by: received.by, method, amount, number, arrived: received.at, made }
}

fn takings_of(payments: [Payment]) -> List<Takings> {
  claim every id: Text {
    result.sum(row => row.receipts.count_of(id)) == payments.count(payment => payment.id == id)
  }

  claim every row in result {
    every id in row.receipts {
      any payment in payments {
        payment.id == id and payment.by == row.by and payment.method == row.method
      }
    }
  }

  claim every sender: Text {
    result.sum(row => if row.by == sender { row.amount } else { 0 })
      == payments.sum(payment => payment.amount_for(sender))
  }

  groups = payments.group_by(payment => (payment.by, payment.method))
  rows = groups.map(((by, method), group) => Takings {
    by,
    method,
    amount: group.sum(payment => payment.amount),
    receipts: group.map(payment => payment.id),
  })

  prove every id: Text {
    rows.sum(row => row.receipts.count_of(id)) == payments.count(payment => payment.id == id)
  } by {
    sum_by_groups(
      payments,
      payment => (payment.by, payment.method),
      groups,
      payment => Int(payment.id == id),
    )
    prove every entry in groups.entry_list() {
      entry.value.map(payment => payment.id).count_of(id)
        == entry.value.sum(payment => Int(payment.id == id))
    }

    prove rows.sum(row => row.receipts.count_of(id))
      == groups.entry_list().sum(entry => entry.value.sum(payment => Int(payment.id == id)))
  }

  prove every sender: Text {
    rows.sum(row => if row.by == sender { row.amount } else { 0 })
      == payments.sum(payment => payment.amount_for(sender))
  } by {
    sum_by_groups(
      payments,
      payment => (payment.by, payment.method),
      groups,
      payment => payment.amount_for(sender),
    )
    prove every entry in groups.entry_list() {
      entry.value.sum(payment => payment.amount_for(sender))
        == if entry.key.0 == sender { entry.value.sum(payment => payment.amount) } else { 0 }
    }

    prove rows.sum(row => if row.by == sender { row.amount } else { 0 })
      == groups.entry_list().sum(entry => entry.value.sum(payment => payment.amount_for(sender)))
  }

  rows.sorted_by(row => (row.by[..], row.method.name))
}
