import server/scenarios { kill, start }
import ./cafe { apply_all, each_bill, outcomes, refusal, send, with_guests }

with scenarios

test "a shared plate's bills add up to what it costs whole" {
  with_guests(owner => {
    apply_all(owner, [cafe.seat("di", "t1"), cafe.order("fish", 10_000, "'ann':1")])
    expect each_bill(owner, "t1", "total") == [11_000, 0, 0]

    apply_all(owner, [cafe.divide("d1", "fish", "'ann':1,'bo':1,'di':1")])
    expect each_bill(owner, "t1", "food") == [3_333, 3_333, 3_334]
    expect each_bill(owner, "t1", "total") == [3_666, 3_667, 3_667]
  })
}

test "a late order follows its diner through a move and a join" {
  with_guests(owner => {
    apply_all(owner, [cafe.open_tab("t3"), cafe.move("m1", "ann", "t2", minute: 30)])
    apply_all(owner, [cafe.join("j1", "t2", "t3")])
    apply_all(owner, [cafe.order("crab", 30_000, "'ann':2,'bo':1")])
    expect each_bill(owner, "t3", "total") == [22_000, 0]
    expect each_bill(owner, "t1", "total") == [11_000]
  })
}

test "the division that was made last wins" {
  with_guests(owner => {
    apply_all(owner, [cafe.order("fish", 10_000, "'ann':1")])
    apply_all(owner, [cafe.divide("d1", "fish", "'bo':1", minute: 20)])
    expect outcomes(owner, [cafe.divide("d2", "fish", "'cy':1", minute: 10)]) == ["superseded"]
    expect each_bill(owner, "t1", "total") == [0, 11_000]
  })
}

test "a new service charge applies only to new orders" {
  with_guests(owner => {
    apply_all(owner, [cafe.order("fish", 10_000, "'ann':1")])
    kill()
    start(["SERVICE_PERCENT=5"])
    apply_all(owner, [cafe.order("crab", 10_000, "'bo':1")])
    expect each_bill(owner, "t1", "service") == [1_000, 500]
  })
}

test "an order needs a price and diners who exist" {
  with_guests(owner => {
    expect refusal(owner, cafe.order("fish", 1, "'ann':1,'nobody':1")) == "unknown_diner"
    expect refusal(owner, cafe.divide("d1", "fish", "'ann':1")) == "unknown_dish"
    expect send(owner, [cafe.order("fish", -1, "'ann':1")]).status() == 400
    for shares in ["", "'ann':0", "'ann':101", "'ann':1,'ann':2"] {
      expect send(owner, [cafe.order("fish", 1, shares)]).status() == 400
    }
  })
}

test "a diner has at most 500 dishes" {
  with_guests(owner => {
    for round in 0..5 {
      apply_all(owner, List.filled_by(100, i => cafe.order("tea{round}-{i}", 1, "'ann':1")))
    }

    apply_all(owner, [
      cafe.order("fish", 1, "'bo':1"),
      cafe.divide("d1", "tea0-0", "'ann':1,'bo':1"),
    ])
    expect refusal(owner, cafe.order("crab", 1, "'ann':1")) == "bill_full"
    expect refusal(owner, cafe.divide("d2", "fish", "'ann':1")) == "bill_full"
  })
}
