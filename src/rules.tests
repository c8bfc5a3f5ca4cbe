// These tests break each rule on purpose. The routes never do, so nothing else would notice if a
// rule were weakened.
import format
import ./changes { Change, Id, Method, OpenTab, Order, Stamp }
import ./money { Parts }
import ./state {
  CanceledDish, Cashup, Correction, Decision, Merged, Receipt, ReceiptLine, Report, Review, Ruling,
  Sales, Signature, Tab, Takings, Ticket, Totals,
}

fn signed() -> Signature { Signature { by: "nok", at: Moment.epoch() } }

fn fish(diner: Id = "ann", price: money.Satang = 100, service: money.Percent = 0) -> Dish {
  shares = Map<Id, Parts>.of_pairs([(diner, 1)])
  Dish(Order { name: "fish", price, shares }, service, Stamp { at: Moment.epoch(), number: 0 })
}

fn paid(take dish: Dish, discount: money.Percent = 0) -> Dish {
  var changed = dish
  _ = changed.pay(0, 10, discount)
  changed
}

fn canceled(take dish: Dish) -> Dish {
  var changed = dish
  _ = changed.cancel()
  changed
}

fn cooked(take dish: Dish) -> Dish {
  var changed = dish
  changed.cook()
  changed
}

fn written_off(take dish: Dish) -> Dish {
  var changed = dish
  _ = changed.write_off(0, tab_discount: 0)
  changed
}

fn settled(stays_on_bill: Bool) -> Dish {
  var dish = canceled(cooked(fish()))
  dish.settle(stays_on_bill)
  dish
}

fn receipt(amount: Size, take lines: List<ReceiptLine> = [], excess: Size = 0) -> Receipt {
  Receipt { diners: ["ann"], amount, method: :cash, received: signed(), lines, excess }
}

// What a receipt should say of `paid(fish())`.
fn line(dish: Str = "waiting") -> ReceiptLine {
  charge = money.Charge { food: 100 }
  ReceiptLine { diner: "ann", dish, name: "fish", charge, paid: 10, still_owed: 90 }
}

fn review(is_decided: Bool) -> Review {
  ruling = if is_decided {
    some(Ruling { decision: :keep, diners: none, signed: signed() })
  } else {
    none
  }

  Review { matter: :double_payment, subject: "p1", held: 5, raised: signed(), ruling }
}

fn dispute(dish: Str, decision: Decision? = none) -> Review {
  ruling = decision.map(it => Ruling { decision: it, diners: none, signed: signed() })
  Review { matter: :cooked_then_canceled, subject: dish, held: 0, raised: signed(), ruling }
}

fn write_off(amount: Int) -> state.WriteOff {
  state.WriteOff { id: "w1", diners: Set<Id>.of(["ann"]), reason: "walked out", amount }
}

fn record(dish: Str) -> CanceledDish { CanceledDish { dish, name: "fish", price: 100, by: "nok" } }

fn evening() -> State {
  var state = State {}
  action = format.Flat<changes.Action>(:open_tab(OpenTab { table: "1" }))
  change = Change { id: "t1", at: Moment.epoch(), action }
  state.merged.put("t1", Merged { change, sent: signed(), outcome: :applied })
  for (id, main) in [("t1", "t1"), ("t2", "t1"), ("t3", "t3")] {
    state.tabs.put(id, Tab { table: id, main })
  }

  state.dishes.put("waiting", fish())
  state.dishes.put("cooked", cooked(fish()))
  state.dishes.put("disputed", canceled(cooked(fish())))
  state.dishes.put("upheld", settled(stays_on_bill: true))
  state.dishes.put("paid", paid(fish()))
  state.dishes.put("gone", canceled(fish()))
  state.dishes.put("lost", written_off(fish()))
  for i, dish in ["waiting", "cooked", "disputed", "upheld", "paid"] {
    state.tickets.put(i + 1, Ticket { dish, news: :new })
  }

  state.tickets.put(0, Ticket { dish: "lost", news: :new })
  state.write_offs.put(1, write_off(100))
  state.receipts.put("p1", receipt(20))
  state.reviews.put(1, review(is_decided: false))
  state.reviews.put(2, review(is_decided: true))
  state.reviews.put(3, dispute("disputed"))
  state
}

// Returns the first rule that this edit breaks, or "".
fn broken_by(make_edit: fn(edit State), role: Int = state.waiter_role) -> Text {
  broken_after(evening(), make_edit, role)
}

fn broken_after(before: State, make_edit: fn(edit State), role: Int = owner_role) -> Text {
  var after = copy before, tx = saved_state.fake_tx("someone", Moment.epoch(), role)
  make_edit(edit after)
  saved_state.run_rules(before, after, edit tx)
  if tx.broken_rule is some(rule) { "{rule.text()}" } else { "" }
}

test "history is kept" {
  expect broken_by(it => it.merged.remove("t1")).contains("never forgotten")
  expect broken_by(it => it.dishes.remove("waiting")).contains("may name is removed")
  expect broken_by(it => it.tabs.put("t3", Tab { table: "3", main: "t1" })) == ""
  expect broken_by(it => it.tabs.put("t3", Tab { table: "3", main: "t2" })).contains("straight")
  expect broken_by(it => it.tabs.put("t1", Tab { table: "1", main: "t3" })).contains("straight")
}

test "the kitchen hears of each order and cancellation" {
  expect broken_by(it => it.tickets.remove(1)).contains("ticket never changes")
  expect broken_by(it => it.dishes.put("new", fish())).contains("kitchen")
  expect broken_by(it => it.dishes.put("waiting", canceled(fish()))).contains("kitchen")
  expect broken_by(it => {
    it.dishes.put("gone", fish())
    it.tickets.put(6, Ticket { dish: "gone", news: :new })
  }).contains("a dish stays")
}

test "the kitchen hears nothing twice, and nothing that's false" {
  expect evening().tickets.has_conflict(6, Ticket { dish: "waiting", news: :new })

  (dish, news): (Text, state.News) =
    each(("waiting", :canceled), ("gone", :new), ("gone", :canceled), ("soup", :new))
  expect broken_by(it => it.tickets.put(6, Ticket { dish, news })).contains("ticket is true")
}

test "what has happened to a dish isn't undone, even by the owner" {
  expect broken_by(it => it.dishes.put("waiting", cooked(fish()))) == ""
  expect broken_by(it => it.dishes.put("cooked", fish()), owner_role).contains("a dish stays")
  for reopened in [cooked(fish()), canceled(cooked(fish())), settled(stays_on_bill: false)] {
    expect broken_by(it => it.dishes.put("upheld", reopened), owner_role).contains("a dish stays")
  }

  for repriced in [fish(price: 101), fish(service: 1)] {
    expect broken_by(it => it.dishes.put("waiting", repriced), owner_role).contains("a dish stays")
  }
}

test "money stays where it was paid" {
  expect broken_by(it => it.receipts.put("p1", receipt(21))).contains("receipt never changes")
  for repriced in [fish(), paid(fish("bo")), paid(fish(), discount: 50)] {
    expect broken_by(it => it.dishes.put("paid", repriced)).contains("keeps its diner")
  }

  expect broken_by(it => it.receipts.put("p2", receipt(10))).contains("each satang")
  expect broken_by(it => it.dishes.put("waiting", paid(fish()))).contains("each satang")
  expect broken_by(it => {
    it.receipts.put("p2", receipt(15, [line()], excess: 5))
    it.dishes.put("waiting", paid(fish()))
    it.reviews.put(4, Review { ..review(is_decided: false), subject: "p2" })
  }) == ""
}

// Puts 10 on the waiting fish, under this receipt. The grand totals agree if that's for 10.
fn broken_by_receipt(issued: Receipt) -> Text {
  broken_by(it => {
    it.receipts.put("p2", issued)
    it.dishes.put("waiting", paid(fish()))
  })
}

test "a receipt's lines are what was put on its diners' shares" {
  expect broken_by_receipt(receipt(10, [line()])) == ""
  expect broken_by_receipt(receipt(10)).contains("adds up")
  expect broken_by_receipt(receipt(10, [line(), ReceiptLine { ..line(), paid: 0 }]))
    .contains("adds up")

  for_bo = Receipt { ..receipt(10, [line()]), diners: ["bo"] }
  expect broken_by_receipt(for_bo).contains("own diners")

  for wrong in [
    receipt(10, [line("cooked")]),
    receipt(10, [ReceiptLine { ..line(), charge: money.Charge { food: 100, discount: 1 } }]),
    receipt(10, [ReceiptLine { ..line(), paid: 9 }], excess: 1),
    Receipt { ..for_bo, lines: [ReceiptLine { ..line(), diner: "bo" }] },
  ] {
    expect broken_by_receipt(wrong).contains("put on each share")
  }
}

test "the owner is asked about the right receipt or dish" {
  (matter, subject) = (each(state.Matter.double_payment, :paid_then_canceled), each("p2", "paid"))
  asked = Review { ..review(is_decided: false), matter, subject, held: 10 }
  overpaid = broken_by(it => {
    it.receipts.put("p2", receipt(10, excess: 10))
    it.reviews.put(4, asked)
  })

  removed = broken_by(it => {
    it.dishes.put("paid", canceled(paid(fish())))
    it.tickets.put(6, Ticket { dish: "paid", news: :canceled })
    it.canceled.put(1, record("paid"))
    it.reviews.put(4, asked)
  })

  misplaced = "money that's on no bill is held by its own review"
  expect overpaid == if matter is :double_payment and subject == "p2" { "" } else { misplaced }
  expect removed == if matter is :paid_then_canceled and subject == "paid" { "" } else { misplaced }
}

test "a credit's receipt names the review that it spends" {
  from_review = each(1, 2)
  broken = broken_by(role: owner_role, it => {
    ruling = Ruling { decision: :credit, diners: none, signed: signed() }
    it.reviews.put(1, Review { ..review(is_decided: false), ruling })
    it.receipts.put("credit", Receipt { ..receipt(5, excess: 5), method: none, from_review })
    it.reviews.put(4, Review { ..review(is_decided: false), subject: "credit" })
  })

  expect if from_review == 1 { broken == "" } else { broken.contains("a credit spends") }
}

fn broken_by_ruling(decision: Decision, dish: Dish) -> Text {
  broken_by(role: owner_role, it => {
    it.reviews.put(3, dispute("disputed", decision))
    it.dishes.put("disputed", dish)
  })
}

test "a dispute reaches the owner, and ends as they rule" {
  disputed = canceled(cooked(fish()))
  expect broken_by(it => it.dishes.put("cooked", disputed)).contains("one open review")
  expect broken_by(it => it.reviews.put(4, dispute("disputed"))).contains("one open review")
  expect broken_by(it => {
    it.dishes.put("cooked", disputed)
    it.reviews.put(4, dispute("cooked"))
  }) == ""

  expect broken_by_ruling(:charge, settled(stays_on_bill: true)) == ""
  expect broken_by_ruling(:remove, settled(stays_on_bill: false)) == ""
  expect broken_by_ruling(:remove, disputed).contains("one open review")
  expect broken_by_ruling(:remove, settled(stays_on_bill: true)).contains("as the owner ruled")
  expect broken_by_ruling(:charge, settled(stays_on_bill: false)).contains("as the owner ruled")
}

fn remove_cooked(edit state: State) { state.dishes.put("cooked", settled(stays_on_bill: false)) }

test "only the owner decides" {
  expect broken_by(remove_cooked).contains("cooked food")
  expect broken_by(remove_cooked, owner_role) == ""
  expect broken_by(it => it.reviews.put(1, review(is_decided: true))).contains("decides")
  expect broken_by(it => it.reviews.put(1, review(is_decided: true)), owner_role) == ""
  expect broken_by(it => it.reviews.put(2, review(is_decided: false)), owner_role)
    .contains("decides")
}

test "only the owner settles a dispute" {
  (id, dish) =
    each(("disputed", settled(true)), ("cooked", settled(true)), ("disputed", cooked(fish())))
  expect broken_by(it => it.dishes.put(id, dish)).contains("settles")
}

test "a ruling leaves the rest of its review alone" {
  ruled = review(is_decided: true)
  altered = each(
    Review { ..ruled, matter: :paid_then_canceled },
    Review { ..ruled, subject: "p2" },
    Review { ..ruled, raised: Signature { ..signed(), by: "dao" } },
  )

  expect broken_by(it => it.reviews.put(1, altered), owner_role).contains("rest of its review")
}

test "a change has one large discount at most, and may have a double payment too" {
  given = state.LargeDiscount { percent: 50, diners: ["ann"] }
  report = Review {
    ..review(is_decided: false),
    matter: :large_discount,
    held: 0,
    large_discount: given,
  }

  var reviews = evening().reviews
  expect not reviews.has_conflict(4, report)
  reviews.put(4, report)
  expect reviews.has_conflict(5, report)
}

test "only the owner writes off a debt" {
  expect broken_by(it => it.dishes.put("waiting", written_off(fish())), owner_role) == ""
  expect broken_by(it => it.dishes.put("waiting", written_off(fish()))).contains("writes off")
  expect broken_by(it => it.dishes.put("lost", cooked(written_off(fish())))) == ""
  expect broken_by(it => {
    it.dishes.put("new", written_off(fish()))
    it.tickets.put(6, Ticket { dish: "new", news: :new })
  }).contains("writes off")
}

test "a write-off isn't undone or passed to another diner, even by the owner" {
  for undone in [fish(), written_off(fish("bo"))] {
    expect broken_by(it => it.dishes.put("lost", undone), owner_role).contains("a dish stays")
  }

  expect broken_by(it => it.write_offs.put(1, write_off(99)), owner_role).contains("never changes")
  expect evening().write_offs.has_conflict(2, write_off(99))
}

fn takings() -> Takings {
  Takings { by: "nok", method: :cash, amount: 20, receipts: ["p1"] }
}

// A report of `evening()` that the rules allow.
fn report() -> Report {
  Report {
    number: 1,
    takings: [takings()],
    taken: 20,
    late: [],
    sales: Sales { total: 500, written_off: 100 },
    refunded: 1,
    tips: 4,
    write_offs: [],
    corrections: [],
    canceled: [],
    owed: 390,
    held: 5,
  }
}

fn cash_up(edit state: State, number: Int, take report: Report) {
  state.cashups.put(number, Cashup { id: "mon", closed: signed(), report, totals: Totals {} })
}

test "a report has to balance, and to list just its period's payments" {
  expect broken_by(it => cash_up(edit it, 1, report())) == ""
  expect broken_by(it => cash_up(edit it, 1, Report { ..report(), held: 6 })).contains("balances")

  for wrong in [
    Report { ..report(), takings: [], taken: 0, owed: 410 },
    Report { ..report(), takings: [takings(), takings()], taken: 40, owed: 370 },
    Report { ..report(), taken: 21, owed: 389 },
    Report { ..report(), takings: [Takings { ..takings(), amount: 21 }], taken: 21, owed: 389 },
    Report { ..report(), takings: [Takings { ..takings(), by: "lek" }] },
    Report { ..report(), takings: [Takings { ..takings(), method: :card }] },
    Report { ..report(), takings: [Takings { ..takings(), receipts: ["p1", "p9"] }] },
  ] {
    expect broken_by(it => cash_up(edit it, 1, wrong)).contains("lists each payment")
  }
}

fn correction(id: Id, was: Method, method: Method) -> Correction {
  Correction { id, payment: "p1", method, by: "nok", amount: 20, was }
}

test "only the owner corrects a payment, and a correction never changes" {
  (first, other) = (correction("k1", :cash, :card), correction("k1", :cash, :transfer))
  expect broken_by(it => it.corrections.put(1, first), owner_role) == ""
  expect broken_by(it => it.corrections.put(1, first)).contains("owner corrects")

  var corrected = evening()
  corrected.corrections.put(1, first)
  expect broken_after(corrected, it => it.corrections.put(1, other)).contains("never changes")
  expect broken_after(corrected, it => it.corrections.remove(1)).contains("never changes")
  expect corrected.corrections.has_conflict(2, other)
}

test "a report has each payment under the method of its last correction" {
  corrections = [correction("k1", :cash, :card), correction("k2", :card, :transfer)]
  method = each(Method.all)
  corrected = Report { ..report(), takings: [Takings { ..takings(), method }], corrections }
  broken = broken_by(it => cash_up(edit it, 1, corrected))
  expect if method is :transfer { broken == "" } else { broken.contains("lists each payment") }
}

fn cancel_waiting(edit state: State, recorded: [Str]) {
  state.dishes.put("waiting", canceled(fish()))
  state.tickets.put(6, Ticket { dish: "waiting", news: :canceled })
  for i, dish in recorded { state.canceled.put(i + 1, record(dish)) }
}

test "a dish that's canceled is recorded once, and is in its period's report" {
  expect broken_by(it => cancel_waiting(edit it, ["waiting"])) == ""
  expect broken_by(it => cancel_waiting(edit it, [])).contains("are recorded")
  expect broken_by(it => cancel_waiting(edit it, ["waiting", "paid"])).contains("are recorded")

  var later = evening()
  cancel_waiting(edit later, ["waiting"])
  expect later.canceled.has_conflict(2, record("waiting"))
  expect broken_after(later, it => it.canceled.remove(1)).contains("never changes")

  (listed, canceled_count) = (each(0..3), each(0..3))
  broken = broken_after(later, it => {
    listing = Report { ..report(), canceled: List.filled(listed, record("waiting")) }
    totals = Totals { canceled_count }
    it.cashups.put(1, Cashup { id: "mon", closed: signed(), report: listing, totals })
  })

  expect if listed == 1 and canceled_count == 1 { broken == "" } else { broken.contains("as many") }
}

test "a period that has ended stays as it was reported" {
  var ended = evening()
  cash_up(edit ended, 1, report())
  expect broken_after(ended, it => it.cashups.remove(1)).contains("never changes")
  expect broken_after(ended, it => cash_up(edit it, 1, Report { ..report(), late: ["p1"] }))
    .contains("never changes")

  period = each(1, 2, 3)
  paid_late = broken_after(ended, it => {
    it.receipts.put("p2", Receipt { ..receipt(10, [line()]), period })
    it.dishes.put("waiting", paid(fish()))
  })

  expect if period == 2 { paid_late == "" } else { paid_late.contains("still open") }

  quiet = Report { ..report(), number: 2, takings: [], taken: 0, owed: 795 }
  again = Report { ..report(), number: 2, owed: 775 }
  expect broken_after(ended, it => cash_up(edit it, 2, quiet)) == ""
  expect broken_after(ended, it => cash_up(edit it, 2, again)).contains("lists each payment")
  expect broken_after(ended, it => cash_up(edit it, 3, Report { ..quiet, number: 3 }))
    .contains("period that was open")
}
