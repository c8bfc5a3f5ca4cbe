fn fish_for_two() -> Dish {
  shares = Map<changes.Id, money.Parts>.of_pairs([("ann", 1), ("bo", 1)])
  stamp = Stamp { at: Moment.epoch(), number: 0 }
  Dish(Order { name: "fish", price: 20_000, shares }, service: 10, stamp: stamp)
}

test "a share takes no more than it owes" {
  var fish = fish_for_two()
  expect fish.pay(0, 4_000, tab_discount: 0) == 4_000
  expect fish.pay(0, 9_000, tab_discount: 0) == 7_000
  expect fish.pay(0, 9_000, tab_discount: 0) == 0
  expect fish.shares.map(share => fish.unpaid(share, 0)) == [0, 11_000]
}

test "a payment fixes the discount of its own share alone" {
  var fish = fish_for_two()
  expect fish.pay(0, 1, tab_discount: 10) == 1
  expect fish.shares.map(share => fish.charge(share, 50).total()) == [9_900, 5_500]
}
