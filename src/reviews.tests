import tasks
import server/scenarios { TestClient }
import ./cafe {
  apply_all, cancel, cook, credit, each_bill, hire, open_reviews, order, outcomes, pay, tickets,
}

with scenarios

// Runs a scene in which Nok has canceled Ann's cooked fish. It's given the owner and Nok.
fn with_dispute(scene: fn(TestClient, TestClient)) {
  cafe.with_guests(owner => {
    nok = hire(owner, "nok", "waiter")
    apply_all(nok, [order("fish", 10_000, "'ann':1")])
    cook(owner, "fish")
    expect outcomes(nok, [cancel("c1", "fish")]) == ["sent_to_owner"]
    scene(owner, nok)
  })
}

test "only the owner takes cooked food off the bill, and the kitchen isn't told" {
  with_dispute((owner, nok) => {
    expect nok.get("/reviews").status() == 403
    expect cafe.decide(nok, 1, "remove").status() == 403
    expect owner.get("/reviews").text_at("reviews.0.raised.by") == "nok"

    expect cafe.decide(owner, 1, "remove").text_at("ruling.decision") == "remove"
    expect each_bill(owner, "t1", "total") == [0, 0]
    expect tickets(owner) == ["new fish"]
    expect open_reviews(owner).is_empty()
    expect owner.get("/reviews?status=decided").int_at("reviews.size") == 1
  })
}

test "a decision is final, even if another waiter cancels the dish later" {
  with_dispute((owner, nok) => {
    for _ in 0..2 { expect cafe.decide(owner, 1, "charge").status() == 200 }
    expect cafe.decide(owner, 1, "remove").text_at("error") == "already_decided"
    expect outcomes(nok, [cancel("c2", "fish")]) == ["unchanged"]
    expect each_bill(owner, "t1", "total") == [11_000, 0]
    expect open_reviews(owner).is_empty()
  })
}

test "a dispute names its dish and where its diners are now, and the ruling is signed" {
  cafe.with_guests(owner => {
    nok = hire(owner, "nok", "waiter")
    fields = "'name':'Crab','price':30000,'shares':\{'ann':1,'bo':1}"
    apply_all(nok, [cafe.change("d1", "order", fields, 1)])
    cook(owner, "d1")
    expect outcomes(nok, [cafe.change("c1", "cancel", "'dish':'d1'", 2)]) == ["sent_to_owner"]
    apply_all(nok, [cafe.move("m1", "bo", "t2", 3)])

    [review] = cafe.items(owner.get("/reviews"), "reviews") else panic("there's one review")
    expect review.text_at("dish_name") == "Crab" and review.int_at("held") == 0
    expect review.json_at("diners") == `["ann","bo"]` and review.json_at("tabs") == `["t1","t2"]`
    expect cafe.decide(owner, 1, "charge").text_at("ruling.signed.by") == "owner"

    tab = owner.get("/tabs/t2")
    expect tab.text_at("bills.0.diner") == "bo"
    expect tab.text_at("bills.0.lines.0.standing") == "upheld"
    expect tab.int_at("bills.0.lines.0.sums.balance") == 16_500
  })
}

test "a decision has to suit its review" {
  with_dispute((owner, _) => {
    expect cafe.decide(owner, 1, "acknowledge").text_at("error") == "wrong_decision"
    expect cafe.decide(owner, 2, "remove").status() == 404
  })
}

// Runs a scene in which Ann has paid 11,000 twice, and Bo owes 2,200.
fn with_double_payment(scene: fn(TestClient)) {
  cafe.with_guests(owner => {
    apply_all(owner, [order("fish", 10_000, "'ann':1"), order("rice", 2_000, "'bo':1")])
    _ = outcomes(owner, [pay("p1", 11_000, "'ann'"), pay("p2", 11_000, "'ann'")])
    scene(owner)
  })
}

test "a double payment is refunded or kept, and its receipt stands" {
  with_double_payment(owner => {
    receipt = owner.get("/receipts/p2").body
    expect cafe.decide(owner, 1, "remove").text_at("error") == "wrong_decision"
    expect cafe.decide(owner, 1, each("refund", "keep")).int_at("held") == 11_000
    expect credit(owner, 1, "'bo'").text_at("error") == "already_decided"
    expect each_bill(owner, "t1", "balance") == [0, 2_200]
    expect owner.get("/receipts/p2").body == receipt
  })
}

test "a credit is given once, and what's left of it goes back to the owner" {
  with_double_payment(owner => {
    statuses = simulate(only: [], () => tasks.map_index(2, _ => credit(owner, 1, "'bo'").status()))
    expect statuses == [200, 200]
    expect credit(owner, 1, "'cy'").text_at("error") == "already_decided"
    expect each_bill(owner, "t1", "paid") == [11_000, 2_200]
    expect owner.get("/receipts/credit.1").int_at("from_review") == 1
    expect open_reviews(owner) == ["double_payment credit.1"]
    expect owner.get("/reviews").int_at("reviews.0.held") == 8_800
  })
}

test "a credit needs diners who owe something" {
  with_double_payment(owner => {
    expect cafe.decide(owner, 1, "credit").status() == 400
    expect credit(owner, 1, "'nobody'").text_at("error") == "unknown_diner"
    expect credit(owner, 1, "'ann'").text_at("error") == "nothing_owed"
    expect open_reviews(owner) == ["double_payment p2"]
  })
}

test "the owner is told when a waiter makes cooked food free, and closes its tab" {
  gift = each(cafe.discount("gift", "t1", 100), cafe.join("gift", "t1", "t2"))
  cafe.with_guests(owner => {
    nok = hire(owner, "nok", "waiter")
    apply_all(owner, [cafe.discount("d1", "t2", 100), order("lobster", 200_000, "'ann':1")])
    cook(owner, "lobster")
    expect outcomes(nok, [gift, cafe.close("c1", "t1")]) == ["sent_to_owner", "applied"]
    expect open_reviews(owner) == ["large_discount gift"]
  })
}
