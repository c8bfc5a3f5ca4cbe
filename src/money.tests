fn totals(price: Satang, parts: [Parts], rates: Rates) -> List<Int> {
  cut(price, parts).map(slice => slice.charge(rates).total())
}

const usual = Rates { discount: 0, service: 10 }

expect charge_for(20_000, Rates { discount: 15, service: 10 })
  == Charge { food: 20_000, discount: 3_000, service: 1_700 }

test "a plate that doesn't divide evenly loses no satang" {
  expect totals(10_000, [1, 1, 1], usual) == [3_666, 3_667, 3_667]
  expect totals(10_000, [2, 1], usual) == [7_333, 3_667]
  expect totals(1, [1, 1, 1], usual) == [0, 0, 1]
  expect totals(0, [1, 1], usual) == [0, 0]
}

test "the dearest plate can be cut into the most slices" {
  slices = totals(1_000_000_000, List.filled(100, Parts(100)), Rates { discount: 0, service: 100 })
  expect slices.all(total => total == 20_000_000)
}
