import json
import tasks
import server/scenarios { Reply, TestClient, kill, start }
import ./cafe { apply_all, cash_up, correct, order, outcomes, pay, quoted, rows_of }

with scenarios

// Runs a scene in which Ann has paid for her fish with p1, as cash. It's given the owner and Nok.
fn with_payment(scene: fn(TestClient, TestClient)) {
  cafe.with_fish((owner, nok) => {
    apply_all(nok, [pay("p1", 110_000, "'ann'")])
    scene(owner, nok)
  })
}

// Sends a correction that should get 409, and returns its error code.
fn conflict_code(owner: TestClient, id: Str, payment: Str, method: Str) -> Text {
  reply = correct(owner, id, payment, method)
  expect reply.status() == 409
  reply.text_at("error")
}

test "a correction says what it changed, and is in one report" {
  with_payment((owner, nok) => {
    apply_all(nok, [order("rice", 20_000, "'bo':1"), pay("p2", 22_000, "'bo'")])
    apply_all(nok, [cafe.close("c1", "t1")])
    untouched = ["/tabs/t1", "/tabs", "/receipts/p1", "/reviews", "/kitchen"]
    before = untouched.map(path => owner.get(path).body)

    reply = correct(owner, "k1", "p1", "card")
    expect reply.status() == 200
    expect reply.body == quoted(
      "\{'id':'k1','payment':'p1','method':'card','by':'nok','amount':110000,'was':'cash'}"
    )

    expect untouched.map(path => owner.get(path).body) == before
    expect owner.get("/tabs/t1").json_at("is_open") == "false"
    for report in [owner.get("/takings"), cash_up(owner, "mon")] {
      expect rows_of(report) == ["nok card 110000 p1", "nok cash 22000 p2"]
      expect report.int_at("taken") == 132_000
      expect report.json_at("corrections") == "[{reply.body}]"
    }

    expect correct(owner, "k1", "p1", "card").body == reply.body
    next = cash_up(owner, "tue")
    expect next.json_at("takings") == "[]" and next.json_at("corrections") == "[]"
  })
}

test "the last correction stands, and one that's sent again does nothing" {
  with_payment((owner, _) => {
    first = correct(owner, "k1", "p1", "card")
    second = correct(owner, "k2", "p1", "transfer")
    expect second.text_at("was") == "card"
    expect correct(owner, "k1", "p1", "card").body == first.body
    expect rows_of(owner.get("/takings")) == ["nok transfer 110000 p1"]
    expect conflict_code(owner, "k1", "p1", "cash") == "id_reused"
    expect conflict_code(owner, "k1", "nothing", "card") == "id_reused"
    expect conflict_code(owner, "k3", "p1", "transfer") == "same_method"
    third = correct(owner, "k3", "p1", "cash")
    expect third.text_at("was") == "transfer"

    kill()
    start([])
    expect rows_of(owner.get("/takings")) == ["nok cash 110000 p1"]
    expect owner.get("/takings").json_at("corrections")
      == "[{first.body},{second.body},{third.body}]"
  })
}

test "a payment's excess is corrected with it, and a credit can't be corrected" {
  cafe.with_guests(owner => {
    lek = cafe.hire(owner, "lek", "waiter")
    apply_all(lek, [order("crab", 50_000, "'ann':1"), order("rice", 20_000, "'bo':1")])
    expect outcomes(lek, [pay("p1", 60_000, "'ann'")]) == ["sent_to_owner"]
    reply = correct(owner, "k1", "p1", "transfer")
    expect reply.text_at("by") == "lek" and reply.int_at("amount") == 60_000
    expect rows_of(owner.get("/takings")) == ["lek transfer 60000 p1"]
    reviews = owner.get("/reviews")
    expect reviews.int_at("reviews.size") == 1 and reviews.int_at("reviews.0.held") == 5_000

    expect cafe.credit(owner, 1, "'bo'").status() == 200
    expect owner.get("/receipts/credit.1").int_at("amount") == 5_000
    for other in ["credit.1", "crab", "nothing", "", "x".repeat(60_000)] {
      expect conflict_code(owner, "k2", other, "card") == "unknown_payment"
    }
  })
}

test "only the owner corrects a payment, and only its method" {
  with_payment((owner, nok) => {
    expect correct(nok, "k1", "p1", "card").status() == 403
    expect correct(owner, "k1", "p1", "cheque").status() == 400
    expect correct(owner, "k 1", "p1", "card").status() == 400
    for field in ["'amount':1", "'by':'lek'", "'diners':['bo']"] {
      body = quoted("\{'id':'k1','payment':'p1','method':'card',{field}}")
      expect owner.post("/corrections", body).status() == 400
    }

    expect conflict_code(owner, "k1", "p1", "cash") == "same_method"
    expect owner.get("/takings").json_at("corrections") == "[]"

    // A correction's id doesn't clash with a change's.
    expect correct(owner, "p1", "p1", "card").status() == 200
  })
}

test "corrected payments keep their order of arrival, and an empty row goes" {
  cafe.with_fish((owner, nok) => {
    apply_all(nok, [
      pay("p1", 10_000, "'ann'"),
      pay("p2", 20_000, "'ann'", method: "card"),
      pay("p3", 30_000, "'ann'"),
    ])

    replies = [correct(owner, "z", "p3", "card").body, correct(owner, "a", "p1", "card").body]
    report = owner.get("/takings")
    expect rows_of(report) == ["nok card 60000 p1 p2 p3"]
    expect report.json_at("corrections") == "[{replies.join(",")}]"
    expect report.int_at("owed") == 50_000
  })
}

test "a corrected payment that's sent again is a repeat, and stays corrected" {
  with_payment((owner, nok) => {
    expect correct(owner, "k1", "p1", "card").status() == 200
    again = cafe.send(nok, [pay("p1", 110_000, "'ann'")])
    expect again.text_at("results.0.outcome") == "applied"
    expect again.json_at("results.0.is_repeat") == "true"
    expect rows_of(owner.get("/takings")) == ["nok card 110000 p1"]
  })
}

test "a late payment is still late once it's corrected" {
  cafe.with_fish((owner, nok) => {
    expect cash_up(owner, "mon").status() == 200
    apply_all(nok, [pay("p1", 110_000, "'ann'")])
    reply = correct(owner, "k1", "p1", "transfer")
    report = cash_up(owner, "tue")
    expect report.int_at("number") == 2 and rows_of(report) == ["nok transfer 110000 p1"]
    expect report.json_at("late") == `["p1"]` and report.json_at("corrections") == "[{reply.body}]"
    expect report.int_at("sales.total") == 0 and report.int_at("owed") == 0
  })
}

test "correcting a payment that's been cashed up is listed now, and changes no row" {
  with_payment((owner, nok) => {
    expect correct(owner, "k1", "p1", "card").status() == 200
    first = cash_up(owner, "mon")
    apply_all(nok, [order("rice", 20_000, "'bo':1"), pay("p2", 22_000, "'bo'")])
    expect conflict_code(owner, "k2", "p1", "card") == "same_method"
    reply = correct(owner, "k2", "p1", "transfer")
    expect reply.text_at("was") == "card" and reply.int_at("amount") == 110_000

    expect owner.get("/cashups/mon").body == first.body and cash_up(owner, "mon").body == first.body
    second = cash_up(owner, "tue")
    expect rows_of(second) == ["nok cash 22000 p2"] and second.int_at("taken") == 22_000
    expect second.json_at("corrections") == "[{reply.body}]"
  })
}

// The owner sends two corrections of one payment, and a cash-up, from three devices.
fn act(owner: TestClient, device: Int) -> Reply {
  match device {
    0 => correct(owner, "k1", "p1", "card")
    1 => correct(owner, "k2", "p1", "transfer")
    else => cash_up(owner, "mon")
  }
}

// This runs many times, with the requests in other orders, and with crashes and disk faults.
test "whatever races or fails, each correction is made once, and follows the one before it" {
  set_time_limit(5m)
  with_payment((owner, _) => {
    replies = simulate(() => tasks.map_index(3, device => act(owner, device)))
    for device, reply in replies {
      retry = act(owner, device)
      expect retry.status() == 200
      if reply.end is :status(200) { expect retry.body == reply.body }
    }

    reports = [cash_up(owner, "mon"), cash_up(owner, "tue")]
    made = reports.map(report => json.decode<List<Correction>>(report.json_at("corrections")))
    all = made[0] + made[1]
    expect all.map(it => Text(it.id)).sorted() == ["k1", "k2"]
    expect all[0].was is :cash and all[1].was == all[0].method

    at_cash_up = made[0].last()?.method else :cash
    expect rows_of(reports[0]) == ["nok {at_cash_up.name} 110000 p1"]
    expect rows_of(reports[1]).is_empty()
  })
}
