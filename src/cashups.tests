import format
import tasks
import server/scenarios { Reply, TestClient, kill, start, wait }
import ./cafe { apply_all, cash_up, hire, order, outcomes, pay, quoted, rows_of }
import ./changes { Action, Change, Id, Pay }
import ./state { Merged, Signature }

with scenarios

// Runs a scene with Ann, Bo and Cy. It's given the owner, and the waiters Nok and Lek.
fn with_waiters(scene: fn(TestClient, TestClient, TestClient)) {
  cafe.with_guests(owner => {
    scene(owner, hire(owner, "nok", "waiter"), hire(owner, "lek", "waiter"))
  })
}

// Those of a report's figures that aren't 0, as in "taken 300, owed 50".
fn figures_of(report: Reply) -> Text {
  sales = ["food", "discount", "service", "total", "written_off"].map(name => "sales.{name}")
  paths = [Text("taken")] + sales + ["refunded", "tips", "owed", "held"]
  paths
    .filter(path => report.int_at(path) != 0)
    .map(path => "{path.trim_prefix("sales.")} {report.int_at(path)}")
    .join(", ")
}

fn serve_dinner(nok: TestClient, lek: TestClient) {
  apply_all(nok, [
    cafe.discount("d1", "t1", 10),
    order("fish", 100_000, "'ann':1"),
    order("rice", 20_000, "'bo':1"),
    order("crab", 30_000, "'cy':1"),
    pay("p1", 99_000, "'ann'"),
  ])
  apply_all(lek, [pay("p2", 19_800, "'bo'", method: "card")])
  apply_all(nok, [pay("p3", 10_000, "'cy'"), cafe.close("c1", "t1")])
}

test "the takings say what each waiter should hand in" {
  with_waiters((owner, nok, lek) => {
    serve_dinner(nok, lek)
    expect owner.get("/takings").body == quoted(
      "\{'number':1,'takings':[\{'by':'lek','method':'card','amount':19800,'receipts':['p2']},"
        + "\{'by':'nok','method':'cash','amount':109000,'receipts':['p1','p3']}],'taken':128800,"
        + "'late':[],"
        + "'sales':\{'food':150000,'discount':12000,'service':13800,'total':151800,'written_off':0},"
        + "'refunded':0,'tips':0,'write_offs':[],'corrections':[],'canceled':[],'owed':23000,'held':0}"
    )

    expect nok.get("/takings").status() == 403
  })
}

test "rows go by name, and a payment counts for whoever first sent it, in order of arrival" {
  with_waiters((owner, nok, lek) => {
    apply_all(nok, [
      order("fish", 100_000, "'ann':1"),
      pay("t", 1, "'ann'", method: "transfer"),
      pay("z", 2, "'ann'", minute: 9),
      pay("a", 4, "'ann'", minute: 1),
      pay("c", 8, "'ann'", method: "card"),
    ])
    apply_all(lek, [pay("a", 4, "'ann'", minute: 1), pay("l", 16, "'ann'", method: "transfer")])
    expect rows_of(owner.get("/takings"))
      == ["lek transfer 16 l", "nok card 8 c", "nok cash 6 z a", "nok transfer 1 t"]
  })
}

// Runs a scene in which Nok takes a deposit for Ann's fish, the owner gives her tab a discount, and
// another Nok takes some more. It's given the owner.
fn with_two_noks(scene: fn(TestClient)) {
  cafe.with_fish((owner, nok) => {
    apply_all(nok, [cafe.pay_quoting("p1", 10_000, "'ann'", 0, minute: 1)])
    apply_all(owner, [cafe.discount("d1", "t1", 50, minute: 2)])
    expect owner.get("/tabs/t1").int_at("discount_percent") == 50
    expect cafe.each_bill(owner, "t1", "balance") == [100_000, 0]

    expect owner.delete("/staff/{owner.get("/staff").text_at("staff.0.id")}").status() == 204
    apply_all(hire(owner, "nok", "waiter"), [pay("p2", 5_000, "'ann'", minute: 3)])
    scene(owner)
  })
}

test "a deposit fixes a price against a later discount, and two waiters of one name share a row" {
  with_two_noks(owner => {
    expect rows_of(owner.get("/takings")) == ["nok cash 15000 p1 p2"]
  })
}

test "a write-off, a correction and a cash-up may each have a payment's id" {
  with_two_noks(owner => {
    expect cafe.write_off(owner, "p1", "'ann'").int_at("amount") == 95_000
    expect cafe.correct(owner, "p1", "p1", "card").status() == 200
    report = cash_up(owner, "p1")
    expect report.status() == 200
    expect rows_of(report) == ["nok card 10000 p1", "nok cash 5000 p2"]
    expect figures_of(report)
      == "taken 15000, food 100000, service 10000, total 110000, written_off 95000"
  })
}

// Ann pays too much, and then pays again.
fn overpay(nok: TestClient, lek: TestClient) {
  apply_all(nok, [order("crab", 50_000, "'ann':1"), order("rice", 20_000, "'bo':1")])
  expect outcomes(nok, [pay("p1", 60_000, "'ann'")]) == ["sent_to_owner"]
  expect outcomes(lek, [pay("p2", 55_000, "'ann'", method: "card")]) == ["sent_to_owner"]
}

fn keep_credit_and_refund(owner: TestClient) {
  expect cafe.decide(owner, 1, "keep").status() == 200
  expect cafe.credit(owner, 2, "'bo'").status() == 200
  expect cafe.decide(owner, 3, "refund").status() == 200
}

test "an excess is taken, and a credit isn't" {
  with_waiters((owner, nok, lek) => {
    overpay(nok, lek)
    keep_credit_and_refund(owner)
    report = owner.get("/takings")
    expect rows_of(report) == ["lek card 55000 p2", "nok cash 60000 p1"]
    expect figures_of(report)
      == "taken 115000, food 70000, service 7000, total 77000, refunded 33000, tips 5000"
  })
}

test "payments that were saved without a number come first, by their times" {
  var state = State {}
  for (id, arrived, made, number) in [
    ("a", 1, 0, 5),
    ("b", 9, 0, 0),
    ("c", 8, 7, 0),
    ("d", 8, 6, 0),
    ("e", 8, 7, 0),
  ] {
    sent = Signature { by: "nok", at: Moment.from_ms(arrived) }
    action =
      format.Flat<Action>(:pay(Pay { diners: Set<Id>.of(["ann"]), amount: 1, method: :cash }))
    change = Change { id: Id.of(id) else panic("it's a letter"), at: Moment.from_ms(made), action }
    state.merged.put(id, Merged { change, sent, outcome: :sent_to_owner })
    state.receipts.put(id, Receipt {
      diners: ["ann"],
      amount: 1,
      method: :cash,
      received: sent,
      lines: [],
      excess: 1,
      number,
    })
  }

  expect report(state, Totals {}).takings[0].receipts == ["d", "c", "e", "b", "a"]
}

test "a report that was saved before it had all its fields is replied as it was then" {
  corrections = each("", "'corrections':[],")
  saved = quoted(
    "\{'number':1,'takings':[],'taken':0,'late':[],"
      + "'sales':\{'food':0,'discount':0,'service':0,'total':0,'written_off':0},"
      + "'refunded':0,'tips':0,'write_offs':[],{corrections}'owed':0,'held':0}"
  )

  expect json.encode(json.decode<Report>(saved)) == saved
}

test "a cash-up gives the takings so far, and the next period starts empty" {
  with_waiters((owner, nok, lek) => {
    serve_dinner(nok, lek)
    so_far = owner.get("/takings").body
    first = cash_up(owner, "mon")
    closed = first.json_at("closed")
    expect first.status() == 200 and first.text_at("closed.by") == "owner"
    expect first.body == quoted("\{'id':'mon','closed':{closed},{so_far.trim_prefix("\{")}")

    second = cash_up(owner, "tue")
    expect second.int_at("number") == 2 and rows_of(second).is_empty()
    expect figures_of(second) == "owed 23000"
    expect owner.get("/takings").int_at("number") == 3

    listed = owner.get("/cashups")
    expect listed.int_at("cashups.size") == 2 and listed.text_at("cashups.0.id") == "tue"
    expect listed.json_at("cashups.1")
      == quoted("\{'id':'mon','number':1,'closed':{closed},'taken':128800}")
    expect owner.get("/cashups/mon").body == first.body
    expect owner.get("/cashups/wed").status() == 404
    expect cash_up(owner, "a b").status() == 400
    for reply in [cash_up(nok, "wed"), nok.get("/cashups"), nok.get("/cashups/mon")] {
      expect reply.status() == 403
    }
  })
}

test "a late payment counts in the period that it reaches, and changes no earlier report" {
  cafe.with_fish((owner, nok) => {
    first = cash_up(owner, "mon")
    expect figures_of(first) == "food 100000, service 10000, total 110000, owed 110000"

    payment = cafe.pay_quoting("p1", 99_000, "'ann'", 10)
    apply_all(nok, [payment])
    second = cash_up(owner, "tue")
    expect figures_of(second) == "taken 99000, discount 10000, service -1000, total -11000"
    expect second.json_at("late") == `["p1"]`

    kill()
    start([])
    apply_all(nok, [payment])
    expect cash_up(owner, "mon").body == first.body
    expect owner.get("/cashups").int_at("cashups.size") == 2
    expect figures_of(owner.get("/takings")) == ""
  })
}

test "a payment is late only if it was made before the last cash-up" {
  cafe.with_fish((owner, nok) => {
    apply_all(nok, [pay("p1", 1, "'ann'")])
    first = cash_up(owner, "mon")
    expect first.json_at("late") == "[]"

    wait(1h)
    times = [
      ("z", "2027-03-01T08:59:00Z"),
      ("tie", first.text_at("closed.at")),
      ("after", "2027-03-01T09:30:00Z"),
      ("future", "2099-01-01T00:00:00Z"),
      ("a", "2027-03-01T08:10:00Z"),
    ]

    apply_all(nok, times.map(((id, at)) => pay(id, 1, "'ann'").made_at(at)))
    report = owner.get("/takings")
    expect report.json_at("late") == `["z","a"]`
    expect rows_of(report) == ["nok cash 5 z tie after future a"]
  })
}

test "a write-off is in one report, and money that comes back is taken off a later one" {
  with_waiters((owner, nok, _) => {
    apply_all(nok, [order("fish", 30_000, "'ann':1"), pay("p1", 10_000, "'ann'")])
    written_off = cafe.write_off(owner, "w1", "'ann'").body
    apply_all(nok, [order("beer", 10_000, "'ann':1")])
    expect cafe.write_off(owner, "w1", "'ann'").body == written_off

    first = cash_up(owner, "mon")
    expect figures_of(first)
      == "taken 10000, food 40000, service 4000, total 44000, written_off 23000, owed 11000"
    expect first.json_at("write_offs") == "[{written_off}]"

    _ = cafe.send(nok, [20_000, 4_000, 11_000].map(amount => pay("p{amount}", amount, "'ann'")))
    second = cash_up(owner, "tue")
    expect figures_of(second) == "taken 35000, written_off -23000, held 1000"
    expect second.json_at("write_offs") == "[]"
  })
}

test "a write-off is listed as it was first replied, even once its dish is canceled" {
  with_waiters((owner, nok, _) => {
    apply_all(nok, [order("crab", 60_000, "'ann':1,'bo':1"), cafe.discount("d1", "t2", 20)])
    expect cafe.write_off(owner, "w1", "'ann'").int_at("amount") == 33_000
    apply_all(nok, [cafe.move("m1", "ann", "t2"), cafe.cancel("c1", "crab")])
    report = cash_up(owner, "mon")
    expect figures_of(report) == ""
    expect report.int_at("write_offs.0.amount") == 33_000
  })
}

test "a refund or a tip counts in the period in which it's decided" {
  with_waiters((owner, nok, lek) => {
    overpay(nok, lek)
    expect figures_of(cash_up(owner, "mon"))
      == "taken 115000, food 70000, service 7000, total 77000, owed 22000, held 60000"

    keep_credit_and_refund(owner)
    second = cash_up(owner, "tue")
    expect rows_of(second).is_empty() and figures_of(second) == "refunded 33000, tips 5000"
    expect figures_of(cash_up(owner, "wed")) == ""
  })
}

// A report's canceled dishes, each as in "beer 10000 lek".
fn canceled_in(report: Reply) -> List<Text> {
  canceled = cafe.items(report, "canceled")
  canceled.map(it => "{it.text_at("dish")} {it.int_at("price")} {it.text_at("by")}")
}

test "a report lists each dish that a cancel took straight off the bill, once" {
  with_waiters((owner, nok, lek) => {
    dinner = [
      order("fish", 100_000, "'ann':1"),
      order("beer", 10_000, "'ann':1"),
      order("crab", 30_000, "'ann':1"),
      order("rice", 20_000, "'ann':1"),
      pay("p1", 22_000, "'ann'", "'rice'"),
    ]

    apply_all(nok, dinner)
    cafe.cook(owner, "crab")
    first = cafe.cancel("c1", "beer")
    apply_all(lek, [first])
    rest = ["beer", "fish", "crab", "rice"].map(dish => cafe.cancel("no-{dish}", dish))
      + [order("water", 5_000, "'ann':1"), cafe.cancel("no-water", "water")]
    _ = outcomes(nok, rest)
    expect cafe.decide(owner, 1, "remove").status() == 200

    listed: List<Text> = ["beer 10000 lek", "fish 100000 nok", "rice 20000 nok", "water 5000 nok"]
    expect canceled_in(owner.get("/takings")) == listed
    monday = cash_up(owner, "mon")
    expect canceled_in(monday) == listed

    kill()
    start([])
    _ = outcomes(nok, dinner + [first] + rest)
    expect owner.get("/cashups/mon").body == monday.body
    expect cash_up(owner, "tue").json_at("canceled") == "[]"
  })
}

test "the owner's cancellation is listed too, at its full price, even if the dish is then cooked" {
  cafe.with_guests(owner => {
    salad = cafe.change("d1", "order", "'name':'ส้มตำ','price':8000,'shares':\{'ann':1,'cy':1}")
    apply_all(owner, [salad, cafe.discount("half", "t1", 50)])
    expect canceled_in(cash_up(owner, "mon")).is_empty()
    apply_all(owner, [cafe.cancel("c1", "d1")])
    cafe.cook(owner, "d1")
    expect cash_up(owner, "tue").json_at("canceled")
      == quoted("[\{'dish':'d1','name':'ส้มตำ','price':8000,'by':'owner'}]")
  })
}

test "cash-ups are listed in pages, newest first" {
  cafe.with_guests(owner => {
    for night in 1..=101 { expect cash_up(owner, "n{night}").int_at("number") == night }
    page = owner.get("/cashups")
    expect page.int_at("cashups.size") == 100 and page.text_at("cashups.99.id") == "n2"
    rest = owner.get("/cashups?from={page.text_at("next")}")
    expect rest.int_at("cashups.size") == 1 and rest.text_at("cashups.0.id") == "n1"
    expect not rest.contains("next")
  })
}

// The owner cashes up twice, while each waiter sends two payments and cancels the same two teas.
fn work_late(staff: [TestClient], who: Int) -> List<Reply> {
  List.filled_by(2, i => if who == 0 {
    cash_up(staff[0], "n{i}")
  } else {
    cafe.send(staff[who], [pay("p{who}{i}", 100, "'ann'"), cafe.cancel("c{who}{i}", "tea{i}")])
  })
}

// This runs many times, with the requests in other orders, and with crashes and disk faults.
test "whatever races or fails, each payment and cancellation is in one report, and none changes" {
  set_time_limit(5m)
  with_waiters((owner, nok, lek) => {
    staff = [owner, nok, lek]
    apply_all(nok, [order("fish", 100_000, "'ann':1")])
    apply_all(nok, List.filled_by(2, i => order("tea{i}", 3_000, "'bo':1")))
    replies = simulate(() => tasks.map_index(3, who => work_late(staff, who)))

    retries = List.filled_by(3, who => work_late(staff, who))
    for i, reply in replies[0] {
      if reply.end is :status(200) { expect retries[0][i].body == reply.body }
    }

    reports = retries[0] + [cash_up(owner, "last")]
    rows = reports.flat_map(report => rows_of(report))
    listed =
      rows.flat_map(row => row.words().filter(word => word.starts_with("p")).map(id => Text(id)))
    expect listed.sorted() == ["p10", "p11", "p20", "p21"]
    expect reports.sum(report => report.int_at("taken")) == 400
    canceled = reports.flat_map(report => canceled_in(report))
    expect canceled.map(it => Text(it.cut(' ').0)).sorted() == ["tea0", "tea1"]
    expect owner.get("/cashups").int_at("cashups.size") == 3
  })
}
