import tasks
import server/scenarios { TestClient, kill, start }
import ./cafe { apply_all, close, divide, each_bill, order, outcomes, pay, refusal }

with scenarios

// Runs a scene in which Ann has paid 10,000 of the 33,000 for her fish, and has left. It's given
// the owner and a waiter.
fn with_walk_out(scene: fn(TestClient, TestClient)) {
  cafe.with_guests(owner => {
    nok = cafe.hire(owner, "nok", "waiter")
    apply_all(nok, [order("fish", 30_000, "'ann':1"), pay("p1", 10_000, "'ann'")])
    scene(owner, nok)
  })
}

test "a walk-out's tab closes once it's written off, and a later order is owed as usual" {
  with_walk_out((owner, nok) => {
    receipt = nok.get("/receipts/p1").body
    expect refusal(nok, close("c1", "t1", 1)) == "unpaid"
    expect cafe.write_off(nok, "w1", "'ann'").status() == 403

    reply = cafe.write_off(owner, "w1", "'ann'")
    expect reply.status() == 200
    expect reply.body
      == cafe.quoted("\{'id':'w1','diners':['ann'],'reason':'walked out','amount':23000}")
    expect nok.get("/tabs/t1").json_at("bills.0.lines.0.sums") == cafe.quoted(
      "\{'food':30000,'discount':0,'service':3000,'total':33000,'paid':10000,"
        + "'written_off':23000,'balance':0}"
    )

    expect nok.get("/receipts/p1").body == receipt
    apply_all(nok, [close("c1", "t1", 1), order("beer", 10_000, "'ann':1", 2)])
    expect nok.get("/tabs/t1").json_at("is_open") == "true"
    expect each_bill(nok, "t1", "balance") == [11_000, 0]
    expect each_bill(nok, "t1", "written_off") == [23_000, 0]
  })
}

test "a write-off that's sent again gets its first reply, and writes off nothing more" {
  with_walk_out((owner, nok) => {
    first = cafe.write_off(owner, "w1", "'ann','bo'").body
    apply_all(nok, [order("beer", 10_000, "'ann':1")])
    kill()
    start([])
    expect cafe.write_off(owner, "w1", each("'ann','bo'", "'bo','ann'")).body == first

    for other in [
      cafe.write_off(owner, "w1", "'ann','bo'", "ran"),
      cafe.write_off(owner, "w1", "'ann'"),
      cafe.write_off(owner, "w1", "'nobody'"),
    ] {
      expect other.status() == 409 and other.text_at("error") == "id_reused"
    }

    expect each_bill(nok, "t1", "balance") == [11_000, 0]
  })
}

test "a write-off needs a reason and diners who owe something, and a refusal isn't remembered" {
  with_walk_out((owner, _) => {
    for (diners, code) in [("'ann','nobody'", "unknown_diner"), ("'bo'", "nothing_owed")] {
      reply = cafe.write_off(owner, "w1", diners)
      expect reply.status() == 409 and reply.text_at("error") == code
    }

    expect cafe.write_off(owner, "w1", "").status() == 400
    expect cafe.write_off(owner, "w.1", "'ann'").status() == 400
    expect cafe.write_off(owner, "w1", "'ann'", "").status() == 400
    expect cafe.write_off(owner, "w1", "'ann'", "ก".repeat(201)).status() == 400
    expect cafe.write_off(owner, "w1", "'ann'", "ก".repeat(200)).int_at("amount") == 23_000
  })
}

test "a written-off share follows its diner, and its dish can be canceled but not divided" {
  with_walk_out((owner, nok) => {
    apply_all(nok, [cafe.open_tab("t3"), cafe.discount("d1", "t3", 20), cafe.seat("dee", "t2")])
    apply_all(nok, [order("crab", 60_000, "'cy':1,'dee':1")])
    expect cafe.write_off(owner, "w1", "'cy'").int_at("amount") == 33_000
    expect each_bill(nok, "t2", "balance") == [0, 33_000]
    expect refusal(nok, divide("v1", "crab", "'dee':1")) == "written_off"

    apply_all(nok, [cafe.move("m1", "cy", "t3")])
    expect each_bill(nok, "t3", "written_off") == [26_400]
    expect each_bill(nok, "t3", "balance") == [0]
    expect cafe.write_off(owner, "w2", "'cy'").text_at("error") == "nothing_owed"

    apply_all(nok, [cafe.cancel("c1", "crab")])
    expect cafe.tickets(nok).last() == "canceled crab"
    expect each_bill(nok, "t3", "written_off") == [0]
  })
}

test "a division is refused as written off only if nothing else stops it" {
  with_walk_out((owner, nok) => {
    apply_all(nok, [order("crab", 60_000, "'ann':1"), divide("v1", "crab", "'ann':1,'bo':1", 5)])
    expect cafe.write_off(owner, "w1", "'ann'").int_at("amount") == 56_000
    expect refusal(nok, divide("v2", "fish", "'bo':1", 6)) == "already_paid"
    expect refusal(nok, divide("v2", "crab", "'nobody':1", 6)) == "unknown_diner"
    apply_all(nok, List.filled_by(200, i => order("rice{i}", 1, "'cy':1")))
    expect refusal(nok, divide("v2", "crab", "'cy':1", 6)) == "bill_full"
    expect outcomes(nok, [divide("v2", "crab", "'bo':1", 4)]) == ["superseded"]
    apply_all(nok, [cafe.cancel("c1", "crab")])
    expect refusal(nok, divide("v3", "crab", "'bo':1", 6)) == "dish_canceled"
  })
}

test "a share that's free at the time isn't written off" {
  with_walk_out((owner, nok) => {
    apply_all(owner, [order("beer", 10_000, "'ann':1"), cafe.discount("d1", "t1", 100)])
    expect cafe.write_off(owner, "w1", "'ann'").int_at("amount") == 23_000
    apply_all(nok, [cafe.move("m1", "ann", "t2")])
    expect each_bill(nok, "t2", "balance") == [11_000, 0]
  })
}

// A receipt's lines, each as in "ann fish 9000 14000", which ends with what's still owed.
fn lines_of(waiter: TestClient, id: Str) -> List<Text> {
  cafe.items(waiter.get("/receipts/{id}"), "lines").map(it => {
    "{it.text_at("diner")} {it.text_at("dish")} {it.int_at("paid")} {it.int_at("still_owed")}"
  })
}

test "a guest who comes back pays what's owed and then what was written off, and opens no tab" {
  with_walk_out((owner, nok) => {
    expect cafe.write_off(owner, "w1", "'ann'").status() == 200
    apply_all(nok, [order("beer", 10_000, "'ann':1", 1), pay("p2", 20_000, "'ann'", minute: 2)])
    expect lines_of(nok, "p2") == ["ann beer 11000 0", "ann fish 9000 14000"]
    expect each_bill(nok, "t1", "written_off") == [14_000, 0]

    apply_all(nok, [close("c1", "t1", 3), pay("p3", 4_000, "'ann'", minute: 4)])
    expect nok.get("/tabs/t1").json_at("is_open") == "false"
    expect outcomes(nok, [pay("p4", 11_000, "'ann'", minute: 5)]) == ["sent_to_owner"]
    expect cafe.open_reviews(owner) == ["double_payment p4"]
    expect owner.get("/reviews").int_at("reviews.0.held") == 1_000
    expect each_bill(nok, "t1", "written_off") == [0, 0]
  })
}

test "money reaches written-off shares last, even after a disputed dish, and oldest first" {
  is_credit = each(false, true)
  with_walk_out((owner, nok) => {
    apply_all(nok, [order("crab", 20_000, "'ann':1,'bo':1")])
    expect cafe.write_off(owner, "w1", "'ann'").int_at("amount") == 34_000
    apply_all(nok, [order("soup", 1_000, "'ann':1"), order("rice", 2_000, "'bo':1")])
    for dish in ["fish", "soup"] {
      cafe.cook(owner, dish)
      expect outcomes(nok, [cafe.cancel("no-{dish}", dish)]) == ["sent_to_owner"]
    }

    _ = cafe.send(nok, [pay("p2", 40_000, if is_credit { "'cy'" } else { "'ann','bo'" })])
    if is_credit { expect cafe.credit(owner, 3, "'ann','bo'").status() == 200 }

    expect lines_of(nok, if is_credit { "credit.3" } else { "p2" }) == [
      "bo crab 11000 0",
      "bo rice 2200 0",
      "ann soup 1100 0",
      "ann fish 23000 0",
      "ann crab 2700 8300",
    ]
  })
}

test "a late payment prices a written-off share at its quote" {
  cafe.with_fish((owner, nok) => {
    expect cafe.write_off(owner, "w1", "'ann'").int_at("amount") == 110_000
    expect outcomes(nok, [cafe.pay_quoting("p1", 55_000, "'ann'", 50)]) == ["sent_to_owner"]
    expect each_bill(nok, "t1", "total") == [55_000, 0]
    expect each_bill(nok, "t1", "paid") == [55_000, 0]
    expect each_bill(nok, "t1", "written_off") == [0, 0]
    expect nok.get("/receipts/p1").int_at("excess") == 0
    expect cafe.open_reviews(owner) == ["large_discount p1"]
  })
}

test "a write-off and a payment that arrive together leave the same bill in either order" {
  with_walk_out((owner, nok) => {
    replies = simulate(only: [], () => tasks.map_index(3, i => if i == 0 {
      cafe.send(nok, [pay("p2", 3_000, "'ann'")])
    } else {
      cafe.write_off(owner, "w{i}", "'ann'")
    }))

    expect replies.map(reply => reply.status()).sorted() == [200, 200, 409]
    expect each_bill(nok, "t1", "paid") == [13_000, 0]
    expect each_bill(nok, "t1", "written_off") == [20_000, 0]
  })
}
