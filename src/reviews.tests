import server/scenarios { TestClient }
import ./cafe { apply_all, cancel, cook, each_bill, hire, open_reviews, order, outcomes, tickets }

with scenarios

// Runs a scene in which Nok has canceled Ann's cooked fish. It's given the owner and Nok.
fn with_dispute(scene: fn(TestClient, TestClient)) {
  cafe.with_guests(owner => {
    nok = hire(owner, "nok", "waiter")
    apply_all(nok, [order("fish", 10_000, "'ann':1")])
    cook(owner, "fish")
    expect outcomes(nok, [cancel("c1", "fish")]) == ["sent_to_owner"]
    scene(owner, nok)
  })
}

test "only the owner takes cooked food off the bill, and the kitchen isn't told" {
  with_dispute((owner, nok) => {
    expect nok.get("/reviews").status() == 403
    expect cafe.decide(nok, 1, "remove").status() == 403
    expect owner.get("/reviews").text_at("reviews.0.raised.by") == "nok"

    expect cafe.decide(owner, 1, "remove").text_at("ruling.decision") == "remove"
    expect each_bill(owner, "t1", "total") == [0, 0]
    expect tickets(owner) == ["new fish"]
    expect open_reviews(owner).is_empty()
    expect owner.get("/reviews?status=decided").int_at("reviews.size") == 1
  })
}

test "a decision is final, even if another waiter cancels the dish later" {
  with_dispute((owner, nok) => {
    for _ in 0..2 { expect cafe.decide(owner, 1, "charge").status() == 200 }
    expect cafe.decide(owner, 1, "remove").text_at("error") == "already_decided"
    expect outcomes(nok, [cancel("c2", "fish")]) == ["unchanged"]
    expect each_bill(owner, "t1", "total") == [11_000, 0]
    expect open_reviews(owner).is_empty()
  })
}

test "a decision has to suit its review" {
  with_dispute((owner, _) => {
    expect cafe.decide(owner, 1, "acknowledge").text_at("error") == "wrong_decision"
    expect cafe.decide(owner, 2, "remove").status() == 404
  })
}
