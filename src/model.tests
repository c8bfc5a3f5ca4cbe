// Compares the server with a slow, plain model of an evening, after each of some generated steps.
// The model keeps every edit in a list and works out the bills afresh. It calls none of the code.
import server/scenarios { TestClient, kill, start }
import ./cafe { apply_all, outcomes }

// Few tabs, guests and times, so that the steps often clash. Guest g starts at tab g % 3.
type Tab = Int where 0 <= it < 3
type Guest = Int where 0 <= it < 4
type Minute = Int where 0 <= it < 4
type Percent = Int where 0 <= it <= 100
type Price = Int where 0 <= it <= 5_000
type Part = Int where 0 <= it <= 3
type Parts = [Part; 4] where it.any(part => part > 0)

// A u8 picks one of the plates or questions that there are by then.
type Step =
  | move(Guest, Tab, Minute)
  | join(Tab, Tab)
  | discount(Tab, Percent, Minute)
  | order(Price, Parts)
  | divide(u8, Parts, Minute)
  | cancel(u8)
  | cook(u8)
  | pay(Parts, Price)
  | decide(u8, Guest?)
  | close(Tab)
  | resend_all
  | crash

data Plate {
  id: Text,
  price: Int,
  parts: Parts,
  divided: Int = -1,
  is_cooked: Bool = false,
  is_questioned: Bool = false,
  is_disputed: Bool = false,
  is_gone: Bool = false,
  paid: [Int; 4] = [0; 4],
  paid_at_discount: [Int; 4] = [0; 4],
}

type Question = dispute(Int) | waste | money(Int) | answered

data Evening {
  groups: [Int; 3] = [0, 1, 2],
  moves: List<(Guest, Tab, Minute)> = [],
  discounts: List<(Tab, Percent, Minute)> = [],
  plates: List<Plate> = [],
  tickets: List<Text> = [],
  questions: List<Question> = [],
}

fn Evening.group_of(self, guest: Int) -> Int {
  @groups[@moves.filter(move => move.0 == guest).sorted_by(move => move.2).last()?.1 else guest % 3]
}

fn Evening.discount_for(self, guest: Int) -> Int {
  given = @discounts.filter(discount => @groups[discount.0] == @group_of(guest))
  given.sorted_by(discount => discount.2).last()?.1 else 0
}

fn Evening.cost(self, plate: Plate, guest: Int) -> Int {
  if plate.is_gone { return 0 }
  off = if plate.paid[guest] > 0 { plate.paid_at_discount[guest] } else { @discount_for(guest) }
  cost_of_first(plate, guest + 1, off) - cost_of_first(plate, guest, off)
}

// What the first so many guests owe for a plate between them.
fn cost_of_first(plate: Plate, guests: Int, off: Int) -> Int {
  food = plate.price * plate.parts[..guests].sum() / plate.parts.sum()
  net = food - (2 * food * off + 100) / 200
  net + (net + 5) / 10
}

fn Evening.pay(edit self, who: Parts, amount: Int) {
  var left = amount
  for is_disputed in [false, true] {
    for p in 0..@plates.size {
      for guest in 0..4 {
        if who[guest] == 0 or @plates[p].is_disputed != is_disputed or @plates[p].is_gone {
          continue
        }

        taken = min(left, @cost(@plates[p], guest) - @plates[p].paid[guest])
        if @plates[p].paid[guest] == 0 { @plates[p].paid_at_discount[guest] = @discount_for(guest) }
        @plates[p].paid[guest] += taken
        left -= taken
      }
    }
  }

  if left > 0 { @questions.push(:money(left)) }
}

fn Evening.remove(edit self, p: Int) {
  @plates[p].is_gone = true
  if @plates[p].paid.sum() > 0 { @questions.push(:money(@plates[p].paid.sum())) }
}

fn Evening.balance(self, guest: Int) -> Int {
  @plates.sum(plate => if plate.is_gone { 0 } else { @cost(plate, guest) - plate.paid[guest] })
}

fn listed(parts: Parts, entry: fn(Int) -> Text) -> Text {
  List.filled_by(4, guest => guest).filter(guest => parts[guest] > 0).map(entry).join(",")
}

fn shares(parts: Parts) -> Text { listed(parts, guest => "'g{guest}':{parts[guest]}") }

// Takes a waiter's step in the model, and returns the change for the server.
fn Evening.edit_tabs(edit self, step: Step, id: Str) -> Text? {
  match step {
    :move(guest, tab, minute) => {
      @moves.push((guest, tab, minute))
      cafe.move(id, "g{guest}", "t{tab}", minute)
    }
    :join(tab, into) => {
      (from, to) = (@groups[tab], @groups[into])
      for edit group in @groups {
        if group == from { group = to }
      }

      cafe.join(id, "t{tab}", "t{into}")
    }
    :discount(tab, percent, minute) => {
      @discounts.push((tab, percent, minute))
      cafe.discount(id, "t{tab}", percent, minute)
    }
    :order(price, parts) => {
      @plates.push(Plate { id, price, parts })
      @tickets.push("new {id}")
      cafe.order(id, price, shares(parts))
    }
    :divide(pick, parts, minute) => {
      edit plate = @plates[Int(pick) % @plates.size]
      if minute >= plate.divided and plate.paid.sum() == 0 and not plate.is_gone {
        plate.parts = parts
        plate.divided = minute
      }

      cafe.divide(id, plate.id, shares(parts), minute)
    }
    :cancel(pick) => {
      p = Int(pick) % @plates.size
      if not @plates[p].is_gone and not @plates[p].is_cooked {
        @tickets.push("canceled {@plates[p].id}")
        @remove(p)
      } else if not @plates[p].is_gone and not @plates[p].is_questioned {
        @plates[p].is_questioned = true
        @plates[p].is_disputed = true
        @questions.push(:dispute(p))
      }

      cafe.cancel(id, @plates[p].id)
    }
    :pay(who, amount) => {
      @pay(who, amount + 1)
      cafe.pay(id, amount + 1, listed(who, guest => "'g{guest}'"))
    }
    :close(tab) => cafe.close(id, "t{tab}")
    :cook(_) | :decide(_, _) | :resend_all | :crash => none
  }
}

// With a guest, the owner removes a disputed plate, or credits money to them if they owe any.
fn Evening.decide(edit self, owner: TestClient, q: Int, guest: Guest?) {
  var answer = "'acknowledge'"
  match replace(edit @questions[q], :answered) {
    :answered => return
    :waste => {}
    :dispute(p) => {
      @plates[p].is_disputed = false
      if guest is not none { @remove(p) }
      answer = if guest is none { "'charge'" } else { "'remove'" }
    }
    :money(held) => if guest is some(to) and @balance(to) > 0 {
      var who: [Part; 4] = [0; 4]
      who[to] = 1
      @pay(who, held)
      answer = "'credit','diners':['g{to}']"
    } else {
      answer = "'refund'"
    }
  }

  expect owner.post("/reviews/{q + 1}", cafe.quoted("\{'decision':{answer}}")).status() == 200
}

fn Evening.compare(self, owner: TestClient) {
  for tab in 0..3 {
    guests = List.filled_by(4, guest => guest).filter(guest => @group_of(guest) == @groups[tab])
    view = owner.get("/tabs/t{tab}")
    expect view.int_at("bills.size") == guests.size
    for i, guest in guests {
      expect view.text_at("bills.{i}.diner") == "g{guest}"
      expect view.int_at("bills.{i}.sums.total") == @plates.sum(plate => @cost(plate, guest))
      expect view.int_at("bills.{i}.sums.balance") == @balance(guest)
    }

    balance = view.int_at("sums.balance")
    expect balance == guests.sum(guest => @balance(guest))
    expect balance == 0 or view.json_at("is_open") == "true"  // No debt is out of sight.
  }

  expect cafe.tickets(owner) == @tickets
  reviews = owner.get("/reviews")
  held = List.filled_by(reviews.int_at("reviews.size"), i => reviews.int_at("reviews.{i}.held"))
  open = @questions.filter(question => question is not :answered)
  expect held == open.map(question => if question is :money(amount) { amount } else { 0 })
}

fn run_evening(owner: TestClient, steps: [Step]) {
  apply_all(owner, List.filled_by(3, tab => cafe.open_tab("t{tab}")))
  apply_all(owner, List.filled_by(4, guest => cafe.seat("g{guest}", "t{guest % 3}")))
  var evening = Evening {}, merged = List<Text>()
  apply_all(owner, [
    evening.edit_tabs(:order(1_000, [1, 1, 0, 1]), "first") else panic("it's a change"),
  ])

  for number, step in steps {
    if evening.edit_tabs(step, "c{number}") is some(change) {
      if outcomes(owner, [change]) != ["refused"] { merged.push(change) }
    }

    match step {
      :cook(pick) => {
        edit plate = evening.plates[Int(pick) % evening.plates.size]
        is_waste = plate.is_gone and not plate.is_cooked
        plate.is_cooked = true
        cafe.cook(owner, plate.id)
        if is_waste { evening.questions.push(:waste) }
      }
      :decide(pick, guest) => if not evening.questions.is_empty() {
        evening.decide(owner, Int(pick) % evening.questions.size, guest)
      }
      :resend_all => expect cafe.send(owner, merged.reversed()).status() == 200
      :crash => {
        kill()
        start([])
      }
      else => {}
    }

    evening.compare(owner)
  }
}

// An array makes every evening long enough for one step to build on another.
test "the server agrees with a plain model" (steps: [Step; 40]) with scenarios {
  set_time_limit(5m)
  cafe.with_server(() => run_evening(cafe.log_in("owner"), steps))
}
