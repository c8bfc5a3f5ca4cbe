import format
import server/scenarios { Reply, TestClient }
import ./cafe { apply_all, hire, order, outcomes, pay, quoted }
import ./changes { Action, Change, Id, Pay }
import ./state { Merged, Signature }

with scenarios

// Runs a scene with Ann, Bo and Cy. It's given the owner, and the waiters Nok and Lek.
fn with_waiters(scene: fn(TestClient, TestClient, TestClient)) {
  cafe.with_guests(owner => {
    scene(owner, hire(owner, "nok", "waiter"), hire(owner, "lek", "waiter"))
  })
}

fn by(method: Str, payment: Str) -> Text { payment.replace("cash", method) }

// A report's takings, each as in "nok cash 300 p1 p2".
fn rows_of(report: Reply) -> List<Text> {
  List.filled_by(report.int_at("takings.size"), i => {
    row = "takings.{i}"
    ids = List.filled_by(
      report.int_at("{row}.receipts.size"),
      at => report.text_at("{row}.receipts.{at}"),
    )
    (sender, method) = (report.text_at("{row}.by"), report.text_at("{row}.method"))
    "{sender} {method} {report.int_at("{row}.amount")} {ids.join(" ")}"
  })
}

// Those of a report's figures that aren't 0, as in "taken 300, owed 50".
fn figures_of(report: Reply) -> Text {
  sales = ["food", "discount", "service", "total", "written_off"].map(name => "sales.{name}")
  paths = [Text("taken")] + sales + ["refunded", "tips", "owed", "held"]
  paths
    .filter(path => report.int_at(path) != 0)
    .map(path => "{path.trim_prefix("sales.")} {report.int_at(path)}")
    .join(", ")
}

fn serve_dinner(nok: TestClient, lek: TestClient) {
  apply_all(nok, [
    cafe.discount("d1", "t1", 10),
    order("fish", 100_000, "'ann':1"),
    order("rice", 20_000, "'bo':1"),
    order("crab", 30_000, "'cy':1"),
    pay("p1", 99_000, "'ann'"),
  ])
  apply_all(lek, [by("card", pay("p2", 19_800, "'bo'"))])
  apply_all(nok, [pay("p3", 10_000, "'cy'"), cafe.close("c1", "t1")])
}

test "the takings say what each waiter should hand in" {
  with_waiters((owner, nok, lek) => {
    serve_dinner(nok, lek)
    expect owner.get("/takings").body == quoted(
      "\{'number':1,'takings':[\{'by':'lek','method':'card','amount':19800,'receipts':['p2']},"
        + "\{'by':'nok','method':'cash','amount':109000,'receipts':['p1','p3']}],'taken':128800,"
        + "'sales':\{'food':150000,'discount':12000,'service':13800,'total':151800,'written_off':0},"
        + "'refunded':0,'tips':0,'write_offs':[],'owed':23000,'held':0}"
    )

    expect nok.get("/takings").status() == 403
  })
}

test "rows go by name, and a payment counts for whoever first sent it, in order of arrival" {
  with_waiters((owner, nok, lek) => {
    apply_all(nok, [
      order("fish", 100_000, "'ann':1"),
      by("transfer", pay("t", 1, "'ann'")),
      pay("z", 2, "'ann'", minute: 9),
      pay("a", 4, "'ann'", minute: 1),
      by("card", pay("c", 8, "'ann'")),
    ])
    apply_all(lek, [pay("a", 4, "'ann'", minute: 1), by("transfer", pay("l", 16, "'ann'"))])
    expect rows_of(owner.get("/takings"))
      == ["lek transfer 16 l", "nok card 8 c", "nok cash 6 z a", "nok transfer 1 t"]
  })
}

// Ann pays too much, and then pays again.
fn overpay(nok: TestClient, lek: TestClient) {
  apply_all(nok, [order("crab", 50_000, "'ann':1"), order("rice", 20_000, "'bo':1")])
  expect outcomes(nok, [pay("p1", 60_000, "'ann'")]) == ["sent_to_owner"]
  expect outcomes(lek, [by("card", pay("p2", 55_000, "'ann'"))]) == ["sent_to_owner"]
}

fn keep_credit_and_refund(owner: TestClient) {
  expect cafe.decide(owner, 1, "keep").status() == 200
  expect owner.post("/reviews/2", quoted("\{'decision':'credit','diners':['bo']}")).status() == 200
  expect cafe.decide(owner, 3, "refund").status() == 200
}

test "an excess is taken, and a credit isn't" {
  with_waiters((owner, nok, lek) => {
    overpay(nok, lek)
    keep_credit_and_refund(owner)
    report = owner.get("/takings")
    expect rows_of(report) == ["lek card 55000 p2", "nok cash 60000 p1"]
    expect figures_of(report)
      == "taken 115000, food 70000, service 7000, total 77000, refunded 33000, tips 5000"
  })
}

test "payments that were saved without a number come first, by their times" {
  var state = State {}
  for (id, arrived, made, number) in [
    ("a", 1, 0, 5),
    ("b", 9, 0, 0),
    ("c", 8, 7, 0),
    ("d", 8, 6, 0),
    ("e", 8, 7, 0),
  ] {
    sent = Signature { by: "nok", at: Moment.from_ms(arrived) }
    action =
      format.Flat<Action>(:pay(Pay { diners: Set<Id>.of(["ann"]), amount: 1, method: :cash }))
    change = Change { id: Id.of(id) else panic("it's a letter"), at: Moment.from_ms(made), action }
    state.merged.put(id, Merged { change, sent, outcome: :sent_to_owner })
    state.receipts.put(id, Receipt {
      diners: ["ann"],
      amount: 1,
      method: :cash,
      received: sent,
      lines: [],
      excess: 1,
      number,
    })
  }

  expect report(state, Totals {}).takings[0].receipts == ["d", "c", "e", "b", "a"]
}
