import tasks
import server/scenarios { kill, start }
import ./cafe {
  apply_all, cook, each_bill, hire, open_reviews, outcomes, refusal, send, tickets, with_guests,
}

with scenarios

test "a shared plate's bills add up to what it costs whole" {
  with_guests(owner => {
    apply_all(owner, [cafe.seat("di", "t1"), cafe.order("fish", 10_000, "'ann':1")])
    expect each_bill(owner, "t1", "total") == [11_000, 0, 0]

    apply_all(owner, [cafe.divide("d1", "fish", "'ann':1,'bo':1,'di':1")])
    expect each_bill(owner, "t1", "food") == [3_333, 3_333, 3_334]
    expect each_bill(owner, "t1", "total") == [3_666, 3_667, 3_667]
  })
}

test "a late order follows its diner through a move and a join" {
  with_guests(owner => {
    apply_all(owner, [cafe.open_tab("t3"), cafe.move("m1", "ann", "t2", minute: 30)])
    apply_all(owner, [cafe.join("j1", "t2", "t3")])
    apply_all(owner, [cafe.order("crab", 30_000, "'ann':2,'bo':1")])
    expect each_bill(owner, "t3", "total") == [22_000, 0]
    expect each_bill(owner, "t1", "total") == [11_000]
  })
}

test "the division that was made last wins" {
  with_guests(owner => {
    apply_all(owner, [cafe.order("fish", 10_000, "'ann':1")])
    apply_all(owner, [cafe.divide("d1", "fish", "'bo':1", minute: 20)])
    expect outcomes(owner, [cafe.divide("d2", "fish", "'cy':1", minute: 10)]) == ["superseded"]
    expect each_bill(owner, "t1", "total") == [0, 11_000]
  })
}

test "a new service charge applies only to new orders" {
  with_guests(owner => {
    apply_all(owner, [cafe.order("fish", 10_000, "'ann':1")])
    kill()
    start(["SERVICE_PERCENT=5"])
    apply_all(owner, [cafe.order("crab", 10_000, "'bo':1")])
    expect each_bill(owner, "t1", "service") == [1_000, 500]
  })
}

test "an order needs a price and diners who exist" {
  with_guests(owner => {
    expect refusal(owner, cafe.order("fish", 1, "'ann':1,'nobody':1")) == "unknown_diner"
    expect refusal(owner, cafe.divide("d1", "fish", "'ann':1")) == "unknown_dish"
    expect send(owner, [cafe.order("fish", -1, "'ann':1")]).status() == 400
    for shares in ["", "'ann':0", "'ann':101", "'ann':1,'ann':2"] {
      expect send(owner, [cafe.order("fish", 1, shares)]).status() == 400
    }
  })
}

// An order for Ann, whose name and note have so many Thai letters.
fn thai_order(id: Str, name: Size, note: Size, price: Int) -> cafe.Queued {
  texts = "'name':'{"ก".repeat(name)}','note':'{"ข".repeat(note)}'"
  cafe.change(id, "order", "{texts},'price':{price},'shares':\{'ann':1}")
}

test "the longest and dearest order is taken, and one that's past a limit fails its whole batch" {
  with_guests(owner => {
    apply_all(owner, [thai_order("feast", 100, 200, 1_000_000_000)])
    expect each_bill(owner, "t1", "balance") == [1_100_000_000, 0]

    for (name, note, price) in [(101, 1, 1), (1, 201, 1), (1, 1, 1_000_000_001)] {
      sent = [cafe.order("good", 100, "'ann':1"), thai_order("bad", name, note, price)]
      expect send(owner, sent).status() == 400
      expect each_bill(owner, "t1", "balance") == [1_100_000_000, 0]
    }

    ahead = owner.get("/kitchen?after=2")
    expect ahead.status() == 409 and ahead.text_at("error") == "ahead_of_feed"
  })
}

test "a diner has at most 200 dishes" {
  with_guests(owner => {
    for round in 0..2 {
      apply_all(owner, List.filled_by(100, i => cafe.order("tea{round}-{i}", 1, "'ann':1")))
    }

    apply_all(owner, [
      cafe.order("fish", 1, "'bo':1"),
      cafe.divide("d1", "tea0-0", "'ann':1,'bo':1"),
    ])
    expect refusal(owner, cafe.order("crab", 1, "'ann':1")) == "bill_full"
    expect refusal(owner, cafe.divide("d2", "fish", "'ann':1")) == "bill_full"
  })
}

test "two waiters who cancel the same dish at once remove it once" {
  with_guests(owner => {
    waiters = [hire(owner, "nok", "waiter"), hire(owner, "dao", "waiter")]
    apply_all(owner, [cafe.order("beer1", 9_000, "'ann':1"), cafe.order("beer2", 9_000, "'ann':1")])
    results = simulate(only: [], () => tasks.map_index(2, i => {
      outcomes(waiters[i], [cafe.cancel("c{i}", "beer1")])[0]
    }))

    expect results.sorted() == ["applied", "unchanged"]
    expect each_bill(owner, "t1", "total") == [9_900, 0]
    expect tickets(owner) == ["new beer1", "new beer2", "canceled beer1"]
    expect refusal(owner, cafe.divide("d1", "beer1", "'bo':1")) == "dish_canceled"
    expect refusal(owner, cafe.cancel("c2", "soup")) == "unknown_dish"
  })
}

test "an order that races its diner's move and a join lands where they end up" {
  with_guests(owner => {
    waiters = [owner, hire(owner, "nok", "waiter"), hire(owner, "dao", "waiter")]
    apply_all(owner, [cafe.open_tab("t3"), cafe.discount("d1", "t3", 50)])
    sent = [
      cafe.order("crab", 10_000, "'ann':1"),
      cafe.move("m1", "ann", "t2"),
      cafe.join("j1", "t2", "t3"),
    ]
    results = simulate(only: [], () => tasks.map_index(3, i => outcomes(waiters[i], [sent[i]])[0]))

    // The join gives Cy the large discount, and Ann too unless her move comes after it.
    joined = owner.get("/reviews").json_at("reviews.0.diners")
    moved = if joined == `["ann","cy"]` { "applied" } else { "sent_to_owner" }
    expect results == ["applied", moved, "sent_to_owner"]
    expect each_bill(owner, "t1", "total") == [0]
    expect each_bill(owner, "t3", "total") == [5_500, 0]
  })
}

test "when a cook and a waiter race for a dish, just one of them is first" {
  with_guests(owner => {
    (nok, lek) = (hire(owner, "nok", "waiter"), hire(owner, "lek", "cook"))
    apply_all(owner, [cafe.order("fish", 10_000, "'ann':1")])
    replies = simulate(only: [], () => tasks.map_index(2, i => {
      if i == 0 {
        send(nok, [cafe.cancel("c1", "fish")])
      } else {
        lek.post("/dishes/fish/cooked", "")
      }
    }))

    expect replies[1].status() == 204
    if replies[0].text_at("results.0.outcome") == "applied" {
      expect each_bill(owner, "t1", "total") == [0, 0]
      expect tickets(owner) == ["new fish", "canceled fish"]
      expect open_reviews(owner) == ["canceled_then_cooked fish"]
    } else {
      expect each_bill(owner, "t1", "total") == [11_000, 0]
      expect tickets(owner) == ["new fish"]
      expect open_reviews(owner) == ["cooked_then_canceled fish"]
    }
  })
}

test "the kitchen never hears of a dish that was ordered and canceled offline" {
  with_guests(owner => {
    apply_all(owner, [cafe.order("fish", 10_000, "'ann':1"), cafe.cancel("c1", "fish")])
    expect outcomes(owner, [cafe.cancel("c2", "fish")]) == ["unchanged"]
    expect tickets(owner).is_empty()
    expect owner.post("/dishes/fish/cooked", "").status() == 404
  })
}

test "cooked food stays on the bill, and its cancellation goes to the owner once" {
  with_guests(owner => {
    apply_all(owner, [cafe.order("fish", 10_000, "'ann':1")])
    cook(owner, "fish")
    cancels = [cafe.cancel("c1", "fish"), cafe.cancel("c2", "fish")]
    expect outcomes(owner, cancels) == ["sent_to_owner", "unchanged"]
    expect each_bill(owner, "t1", "total") == [11_000, 0]
    expect owner.get("/tabs/t1").text_at("bills.0.lines.0.standing") == "disputed"
    expect tickets(owner) == ["new fish"]
    expect open_reviews(owner) == ["cooked_then_canceled fish"]
  })
}

test "food that's cooked after its cancellation isn't charged, and the owner is told once" {
  with_guests(owner => {
    apply_all(owner, [cafe.order("fish", 10_000, "'ann':1")])
    apply_all(owner, [cafe.cancel("c1", "fish")])
    for _ in 0..2 { cook(owner, "fish") }
    expect each_bill(owner, "t1", "total") == [0, 0]
    expect open_reviews(owner) == ["canceled_then_cooked fish"]
  })
}
