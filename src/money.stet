// What a plate costs, and what each slice of a shared one costs. All money is in satang, of which
// 100 make a baht.
//
// A slice is a stretch of the plate's price, and costs the charge up to its end less the charge up
// to its start. So each plate is rounded once, its slices add up to it however it's cut, and
// nobody's bill depends on what anyone else has ordered.
import json { Json }

pub type Satang = Int where 0 <= it <= 1_000_000_000
pub type Percent = Int where 0 <= it <= 100
pub type Parts = Int where 1 <= it <= 100

pub data Rates { discount: Percent, service: Percent }

pub data Charge is Json { food: Int = 0, discount: Int = 0, service: Int = 0 }

pub fn Charge.total(self) -> Int { @food - @discount + @service }

// Whether `amount` is `percent` of `base`, to the nearest satang, with a half rounded up.
spec fn is_percent_of(amount: Int, percent: Int, base: Int) -> Bool {
  -50 < amount * 100 - base * percent <= 50
}

// The discount comes off first, and service is charged on what's left.
pub fn charge_for(food: Satang, rates: Rates) -> Charge {
  claim result.food == food
  claim is_percent_of(result.discount, rates.discount, food)
  claim is_percent_of(result.service, rates.service, food - result.discount)

  discount = (food * rates.discount + 50) / 100
  Charge { food, discount, service: ((food - discount) * rates.service + 50) / 100 }
}

pub data Slice { start: Satang, end: Satang } where start <= end

pub fn Slice.charge(self, rates: Rates) -> Charge {
  // Rounding never has the café pay someone for eating.
  claim 0 <= result.discount <= result.food and result.service >= 0

  (low, high) = (charge_for(@start, rates), charge_for(@end, rates))
  Charge {
    food: high.food - low.food,
    discount: high.discount - low.discount,
    service: high.service - low.service,
  }
}

// Whether the slices cover the whole price, with no gap or overlap.
pub spec fn covers(slices: [Slice], price: Int) -> Bool {
  slices.size > 0
    and slices[0].start == 0
    and slices[slices.size - 1].end == price
    and every i in 1..slices.size { slices[i].start == slices[i - 1].end }
}

// Cuts a plate into one slice for each diner, in proportion to their parts.
pub fn cut(price: Satang, parts: [Parts]) -> List<Slice> {
  require 1 <= parts.size <= 100
  claim result.size == parts.size and covers(result, price)

  // Each slice is less than a satang from its exact share.
  claim every i, slice in result {
    -parts.sum() < (slice.end - slice.start) * parts.sum() - price * parts[i] < parts.sum()
  }

  whole = parts.sum()
  var slices = List<Slice>(), counted = 0
  for part in parts {
    slices.push(Slice { start: price * counted / whole, end: price * (counted + part) / whole })
    counted += part
  }

  slices
}

// However a plate is cut, its slices add up to its food, its discount and its service charge.
pub proof fn slices_add_up(slices: [Slice], price: Satang, rates: Rates) {
  require covers(slices, price)
  claim slices.sum(slice => slice.charge(rates).food) == price
  claim slices.sum(slice => slice.charge(rates).discount) == charge_for(price, rates).discount
  claim slices.sum(slice => slice.charge(rates).service) == charge_for(price, rates).service

  if slices.size > 1 {
    slices_add_up(slices[..slices.size - 1], slices[slices.size - 1].start, rates)
  }
}
