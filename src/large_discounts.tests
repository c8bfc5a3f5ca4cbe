import json
import tasks
import server/scenarios { TestClient, kill, start }
import ./cafe { apply_all, discount, divide, each_bill, order, outcomes, pay_quoting, with_fish }

with scenarios

// The open large discounts, each as in "d1: 50% for ann,bo at t1".
fn reported(owner: TestClient) -> List<Text> {
  reviews = json.decode<Listed>(owner.get("/reviews").body).reviews
  reviews.filter_map(it => {
    percent = try it.percent
    expect it.matter == "large_discount" and it.held == 0
    some("{it.subject}: {percent}% for {it.diners.join(",")} at {it.tabs.join(",")}")
  })
}

data Listed is json.Json { reviews: List<Entry> }

data Entry {
  matter: Text,
  subject: Text,
  held: Int,
  percent: Int?,
  diners: List<Text>,
  tabs: List<Text>,
}

fn send_large(waiter: TestClient, changes: [cafe.Queued]) {
  expect outcomes(waiter, changes).all(outcome => outcome == "sent_to_owner")
}

test "a large quote is reported only if it's above the discount on its diner's tab" {
  (move, payment) =
    (cafe.move("m1", "ann", "t2", minute: 10), pay_quoting("p1", 55_000, "'ann'", 50))
  with_fish((owner, nok) => {
    apply_all(owner, [discount("d1", "t1", 50)])
    if each(false, true) {
      expect outcomes(nok, [move, payment]) == ["applied", "sent_to_owner"]
      expect reported(owner) == ["p1: 50% for ann at t2"]
    } else {
      apply_all(nok, [payment, move])
      expect cafe.open_reviews(owner).is_empty()
    }

    expect each_bill(nok, "t2", "paid") == [55_000, 0]
    expect each_bill(nok, "t2", "balance") == [0, 0]
  })
}

test "a large discount takes effect, is reported once, and can only be acknowledged" {
  with_fish((owner, nok) => {
    cafe.cook(owner, "fish")
    apply_all(nok, [discount("d1", "t1", 20)])
    free = discount("d2", "t1", 100, minute: 20)
    send_large(nok, [free])

    kill()
    start([])
    again = cafe.send(nok, [free])
    expect again.text_at("results.0.outcome") == "sent_to_owner"
    expect again.json_at("results.0.is_repeat") == "true"
    expect outcomes(nok, [discount("d3", "t1", 90, minute: 10)]) == ["superseded"]
    expect reported(owner) == ["d2: 100% for ann,bo at t1"]

    for wrong in ["refund", "keep", "remove", "charge"] {
      reply = cafe.decide(owner, 1, wrong)
      expect reply.status() == 409 and reply.text_at("error") == "wrong_decision"
    }

    expect cafe.decide(owner, 1, "acknowledge").int_at("percent") == 100
    expect each_bill(nok, "t1", "total") == [0, 0]
    send_large(nok, [free])
    expect cafe.open_reviews(owner).is_empty()
  })
}

test "a division, a move and a join each report just the diners who gain by it" {
  with_fish((owner, nok) => {
    apply_all(owner, [discount("d1", "t2", 100)])
    send_large(nok, [
      divide("v1", "fish", "'cy':1"),
      cafe.move("m1", "bo", "t2"),
      cafe.join("j1", "t2", "t1"),
    ])
    apply_all(nok, [
      divide("v2", "fish", "'cy':1,'ann':1"),
      cafe.seat("di", "t1"),
      order("crab", 50_000, "'di':1"),
    ])
    expect reported(owner)
      == ["v1: 100% for cy at t1", "m1: 100% for bo at t1", "j1: 100% for ann at t1"]
  })
}

test "a change of discount is reported only if the new one is both large and higher" {
  (from, to) = each((0, 20), (0, 21), (20, 21), (21, 21), (50, 21), (50, 51))
  sent = each(
    cafe.move("c1", "ann", "t2"),
    cafe.join("c1", "t1", "t2"),
    cafe.join("c1", "t2", "t1"),
    divide("c1", "fish", "'cy':1"),
    pay_quoting("c1", 1, "'ann'", to),
  )

  with_fish((owner, nok) => {
    apply_all(owner, [discount("d1", "t1", from), discount("d2", "t2", to)])
    is_large = to > 20 and to > from
    expect outcomes(nok, [sent]) == [if is_large { "sent_to_owner" } else { "applied" }]
    expect reported(owner).size == Int(is_large)
  })
}

test "a division reports its highest discount, and a diner who already had a share" {
  with_fish((owner, nok) => {
    apply_all(owner, [cafe.open_tab("t3"), cafe.seat("di", "t3")])
    apply_all(owner, [
      discount("d1", "t2", 30),
      discount("d2", "t3", 60),
      divide("v1", "fish", "'ann':1,'di':1"),
    ])
    send_large(nok, [divide("v2", "fish", "'bo':1,'cy':1,'di':9")])
    expect reported(owner) == ["v2: 60% for cy,di at t2,t3"]
  })
}

test "a discount's review stays with its own tab, even an empty one" {
  with_fish((owner, nok) => {
    apply_all(nok, [cafe.open_tab("t3")])
    send_large(nok, [discount("d1", "t2", 50), discount("d2", "t3", 40)])
    apply_all(nok, [
      cafe.move("m1", "cy", "t1"),
      cafe.join("j1", "t2", "t3"),
      cafe.seat("di", "t3"),
    ])
    expect reported(owner) == ["d1: 50% for cy at t3", "d2: 40% for  at t3"]
  })
}

test "a large quote reports only the diners whose prices it fixes" {
  with_fish((owner, nok) => {
    apply_all(nok, [order("rice", 2_000, "'bo':1,'cy':1"), cafe.pay("p1", 1, "'ann'")])
    apply_all(nok, [pay_quoting("p2", 1, "'ann'", 50)])
    send_large(nok, [pay_quoting("p3", 110_000, "'ann','bo','cy'", 50)])
    expect reported(owner) == ["p3: 50% for bo at t1"]
  })
}

test "a payment's excess is reported before its quote, which is large if it's above the setting" {
  limit = each(49, 50)
  with_fish((owner, nok) => {
    start(["WAITER_DISCOUNT_PERCENT={limit}"])
    send_large(nok, [pay_quoting("p1", 60_000, "'ann'", 50)])
    expect each_bill(nok, "t1", "paid") == [55_000, 0]
    expect owner.get("/reviews").int_at("reviews.0.held") == 5_000

    var expected: List<Text> = ["double_payment p1"]
    if limit < 50 { expected.push("large_discount p1") }
    expect cafe.open_reviews(owner) == expected
  })
}

test "nothing that the owner sends is reported, even if a waiter sends it again" {
  sent = [
    discount("d1", "t2", 100),
    divide("v1", "fish", "'ann':1,'cy':1"),
    pay_quoting("p1", 1, "'ann'", 90),
    cafe.move("m1", "bo", "t2"),
    cafe.join("j1", "t1", "t2"),
  ]

  with_fish((owner, nok) => {
    for sender in [owner, nok] { apply_all(sender, sent) }
    expect cafe.open_reviews(owner).is_empty()
  })
}

test "whatever fails, a large discount that two waiters send at once is reported once" {
  set_time_limit(5m)
  sent = [discount("d1", "t1", 100)]
  with_fish((owner, nok) => {
    waiters = [nok, cafe.hire(owner, "dao", "waiter")]
    _ = simulate(() => tasks.map_index(2, i => cafe.send(waiters[i], sent)))
    send_large(nok, sent)
    expect reported(owner) == ["d1: 100% for ann,bo at t1"]
  })
}

// Pays what Cy's tab owes, and closes it.
fn settle_up(nok: TestClient, minute: Int) {
  owed = nok.get("/tabs/t2").int_at("sums.balance")
  if owed > 0 {
    apply_all(nok, [cafe.pay("p{minute}", owed, "'cy','fay'", minute: minute)])
  }

  apply_all(nok, [cafe.close("c{minute}", "t2", minute)])
}

test "a waiter who opens a closed tab is reported each time, if its discount is large" {
  (percent, is_from_owner) = each((100, false), (100, true), (20, false))
  is_large = percent > 20 and not is_from_owner
  outcome = if is_large { "sent_to_owner" } else { "applied" }
  with_fish((owner, nok) => {
    sender = if is_from_owner { owner } else { nok }
    apply_all(owner, [discount("d1", "t2", percent), cafe.close("c1", "t2"), cafe.open_tab("t3")])
    expect outcomes(sender, [cafe.seat("fay", "t2", 1)]) == [outcome]
    apply_all(nok, [order("bass", 100_000, "'fay':1", 2)])
    if is_large { expect reported(owner) == ["fay: 100% for cy,fay at t2"] }

    for i, sent in [
      order("rice", 2_000, "'fay':1", 11),
      cafe.move("m1", "cy", "t2", 21),
      cafe.join("j1", "t2", "t3", 31),
    ] {
      settle_up(nok, minute: 10 + 10 * i)
      expect outcomes(sender, [sent]) == [outcome]
    }

    expected = ["fay", "rice", "m1", "j1"].map(id => "{id}: 100% for cy,fay at t3")
    expect reported(owner) == if is_large { expected } else { [] }
  })
}

test "a move that opens a closed tab raises one review, for everyone there" {
  with_fish((owner, nok) => {
    apply_all(owner, [discount("d1", "t2", 50), cafe.close("c1", "t2")])
    apply_all(nok, [cafe.seat("hal", "t1", 1)])
    move = cafe.move("m1", "hal", "t2", 2)
    send_large(nok, [move])
    again = cafe.send(nok, [move])
    expect again.text_at("results.0.outcome") == "sent_to_owner"
    expect again.json_at("results.0.is_repeat") == "true"
    expect reported(owner) == ["m1: 50% for cy,hal at t2"]
  })
}

test "a division that opens two tabs also reports a diner who gains on an open one" {
  with_fish((owner, nok) => {
    apply_all(owner, [cafe.open_tab("t3"), cafe.seat("di", "t3"), cafe.seat("ed", "t3")])
    apply_all(owner, [cafe.open_tab("t4"), cafe.seat("fay", "t4"), cafe.seat("gus", "t4")])
    apply_all(owner, [discount("d2", "t2", 30), discount("d3", "t3", 40), discount("d4", "t4", 60)])
    apply_all(owner, [cafe.close("c2", "t2"), cafe.close("c3", "t3")])
    send_large(nok, [divide("v1", "fish", "'fay':1,'ed':1,'cy':1,'bo':1")])
    expect reported(owner) == ["v1: 60% for cy,di,ed,fay at t2,t3,t4"]
  })
}

test "a payment is reported if it opens a free tab, whatever its quote" {
  owed = each(0, 1)
  with_fish((owner, nok) => {
    apply_all(owner, [discount("d1", "t1", 100), cafe.close("c1", "t1")])
    _ = outcomes(nok, [pay_quoting("p1", 110_000 - owed, "'ann','nobody'", 0)])
    expect reported(owner) == if owed > 0 { ["p1: 100% for ann,bo at t1"] } else { [] }
  })
}

test "joining a closed tab goes by the joined tab's discount, even if nobody is on it" {
  (closed, last) = (each("t3", "t4"), each(20, 50))
  with_fish((owner, nok) => {
    apply_all(owner, [cafe.open_tab("t3"), cafe.open_tab("t4")])
    apply_all(owner, [discount("d1", "t3", 100), discount("d2", "t4", last)])
    apply_all(owner, [cafe.close("c1", closed)])
    _ = outcomes(nok, [cafe.join("j1", "t3", "t4")])
    expect reported(owner) == if last > 20 { ["j1: 50% for  at t4"] } else { [] }
  })
}

test "whatever fails, a closed tab that two waiters open at once is reported once" {
  set_time_limit(5m)
  sent = [cafe.seat("di", "t2"), cafe.seat("ed", "t2")]
  with_fish((owner, nok) => {
    apply_all(owner, [discount("d1", "t2", 100), cafe.close("c1", "t2")])
    waiters = [nok, cafe.hire(owner, "dao", "waiter")]
    _ = simulate(() => tasks.map_index(2, i => cafe.send(waiters[i], [sent[i]])))
    results = outcomes(nok, sent)
    expect results.sorted() == ["applied", "sent_to_owner"]
    first = if results[0] == "sent_to_owner" { "di" } else { "ed" }
    expect reported(owner) == ["{first}: 100% for cy,{first} at t2"]
  })
}
