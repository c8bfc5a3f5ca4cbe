// Compares the server with a slow, plain model of an evening, after each batch or other step.
// The model keeps every edit in a list and works out the bills afresh. It calls none of the code.
import json { Json }
import server/scenarios { TestClient, kill, start }
import ./cafe { apply_all }

const last_minute = 3
const waiters_limit = 20
const all_tabs: List<Tab> = [0, 1, 2]

// Few tabs, guests and times, so that the steps often clash. Four guests are there at the start,
// and two more may come.
type Tab = Int where 0 <= it < 3
type Guest = Int where 0 <= it < 6
type Minute = Int where 0 <= it <= last_minute
type Wait = Int where 2 <= it <= 8  // How many changes are queued before the signal is back.
type Percent = Int where 0 <= it <= 100
type Price = Int where 0 <= it <= 5_000
type Part = Int where 0 <= it <= 3
type Method = card | cash | transfer
type Parts = [Part; 6] where it.any(part => part > 0)

// A u8 picks one of the plates, questions or receipts that there are by then.
type Picks = List<u8> where it.size <= 3

type Step =
  | seat(Tab, Minute)
  | move(Guest, Tab, Minute)
  | join(Tab, Tab, Minute)
  | discount(Tab, Percent, Minute)
  | order(Price, Parts, Minute)
  | divide(u8, Parts, Minute)
  | cancel(u8)
  | cook(u8)
  | pay(Parts, Price, Picks, Percent?, Minute)
  | decide(u8, Guest?)
  | close(Tab, Minute)
  | write_off(Guest, Guest)
  | correct(u8, Method)
  | cash_up
  | lose_signal(Wait)
  | swap_sender
  | resend_all
  | crash

data Plate {
  id: Text,
  price: Int,
  parts: Parts,
  ordered: Minute,
  divided: Int = -1,
  is_cooked: Bool = false,
  is_questioned: Bool = false,
  is_disputed: Bool = false,
  is_gone: Bool = false,
  is_announced: Bool = false,
  paid: [Int; 6] = [0; 6],
  paid_at_discount: [Int; 6] = [0; 6],
  is_written_off: [Bool; 6] = [false; 6],
}

// These are the parts of the server's replies that are compared.
data Charge { food: Int, discount: Int, service: Int }

data Sums {
  food: Int,
  discount: Int,
  service: Int,
  total: Int,
  paid: Int,
  written_off: Int,
  balance: Int,
}

data Line { dish: Text, standing: Text, is_cooked: Bool, sums: Sums }
data Bill { diner: Text, lines: List<Line>, receipts: List<Text>, sums: Sums }
data View is Json { id: Text, is_open: Bool, bills: List<Bill>, sums: Sums }
data ReceiptLine { diner: Text, dish: Text, charge: Charge, paid: Int, still_owed: Int }
data Receipt is Json { diners: List<Text>, amount: Int, lines: List<ReceiptLine>, excess: Int }
data Ticket { dish: Text, ordered_at: Text, is_closed: Bool }
data Feed is Json { tickets: List<Ticket> }
data Question { matter: Text, subject: Text, held: Int = 0, percent: Int? = none }
data Questions is Json { reviews: List<Question> }
data WriteOff is Json { id: Text, diners: List<Text>, reason: Text, amount: Int }

data Correction is Json {
  id: Text,
  payment: Text,
  method: Method,
  by: Text,
  amount: Int,
  was: Method,
}

data Canceled { dish: Text, name: Text, price: Int, by: Text }
data Row { by: Text, method: Method, amount: Int, receipts: List<Text> }
data Sales { food: Int, discount: Int, service: Int, total: Int, written_off: Int }

data Report is Json {
  number: Int,
  takings: List<Row>,
  taken: Int,
  late: List<Text>,
  sales: Sales,
  refunded: Int,
  tips: Int,
  write_offs: List<WriteOff>,
  corrections: List<Correction>,
  canceled: List<Canceled>,
  owed: Int,
  held: Int,
}

data Payment { id: Text, by: Text, amount: Int, method: Method = :cash }

// What has reached the server since the last cash-up.
data Period {
  payments: List<Text> = [],
  refunded: Int = 0,
  tips: Int = 0,
  write_offs: List<WriteOff> = [],
  corrections: List<Correction> = [],
  canceled: List<Canceled> = [],
}

// Who got a large discount, and its tab if it was given to one.
data Gift { guests: List<Int>, tab: Tab? }

data Evening {
  groups: [Int; 3] = [0, 1, 2],
  first_tabs: List<Tab> = [0, 1, 2, 0],  // One for each guest who has been seated.
  is_open: [Bool; 3] = [true; 3],
  openings: List<(Int, Minute)> = [],  // Each edit that opens a tab, whether or not it was closed.
  moves: List<(Guest, Tab, Minute)> = [],
  discounts: List<(Tab, Percent, Minute)> = [],
  plates: List<Plate> = [],
  tickets: List<Text> = [],
  news: List<(Text, Int)> = [],  // What the batch that's being queued has for the kitchen.
  queued: List<Sent> = [],
  merged: List<Sent> = [],
  receipts: Map<Text, Receipt> = Map(),
  payments: List<Payment> = [],     // Each has the method that it counts under now.
  questions: List<Question?> = [],  // One that has been answered is none.
  gifts: Map<Text, Gift> = Map(),
  is_owner_sending: Bool = false,
  period: Period = Period {},
  cashed_up: List<Sums> = [],  // Everyone's bills, as they were at the last cash-up.
  reports: Map<Text, Report> = Map(),
}

fn Evening.sender(self) -> Text {
  if @is_owner_sending { "owner" } else { "nok" }
}

fn Evening.group_of(self, guest: Int) -> Int {
  @groups[
    @moves.filter(move => move.0 == guest).sorted_by(move => move.2).last()?.1
      else @first_tabs[guest]
  ]
}

fn Evening.discount_for(self, guest: Int) -> Int { @discount_on(@group_of(guest)) }

fn Evening.discount_on(self, group: Int) -> Int {
  given = @discounts.filter(discount => @groups[discount.0] == group)
  given.sorted_by(discount => discount.2).last()?.1 else 0
}

fn Evening.guests(self) -> List<Int> { List.filled_by(@first_tabs.size, guest => guest) }

fn Evening.guests_at(self, tab: Int) -> List<Int> {
  @guests().filter(guest => @group_of(guest) == @groups[tab])
}

fn Evening.each_discount(self) -> List<Int> { @guests().map(guest => @discount_for(guest)) }

// Each guest whose discount is higher than it was, with that discount.
fn Evening.better_off(self, before: [Int]) -> List<(Int, Int)> {
  @guests()
    .map(guest => (guest, @discount_for(guest)))
    .filter(((guest, now)) => now > before[guest])
}

fn Evening.charge(self, plate: Plate, guest: Int, quote: Percent?) -> Charge {
  offered = quote else @discount_for(guest)
  off = if plate.paid[guest] > 0 { plate.paid_at_discount[guest] } else { offered }
  (others, all) = (charge_of_first(plate, guest, off), charge_of_first(plate, guest + 1, off))
  Charge {
    food: all.food - others.food,
    discount: all.discount - others.discount,
    service: all.service - others.service,
  }
}

// What the first so many guests are charged for a plate between them.
fn charge_of_first(plate: Plate, guests: Int, off: Int) -> Charge {
  food = plate.price * plate.parts[..guests].sum() / plate.parts.sum()
  discount = (2 * food * off + 100) / 200
  Charge { food, discount, service: (food - discount + 5) / 10 }
}

fn Evening.sums(self, plate: Plate, guest: Int, quote: Percent? = none) -> Sums {
  Charge { food, discount, service } = @charge(plate, guest, quote)
  (total, paid) = (food - discount + service, plate.paid[guest])
  sums = Sums { food, discount, service, total, paid, written_off: 0, balance: total - paid }
  if plate.is_written_off[guest] {
    Sums { ..sums, written_off: total - paid, balance: 0 }
  } else {
    sums
  }
}

fn add_up(all: [Sums]) -> Sums {
  Sums {
    food: all.sum(it => it.food),
    discount: all.sum(it => it.discount),
    service: all.sum(it => it.service),
    total: all.sum(it => it.total),
    paid: all.sum(it => it.paid),
    written_off: all.sum(it => it.written_off),
    balance: all.sum(it => it.balance),
  }
}

fn Evening.bill(self, guest: Int) -> Bill {
  lines = @plates.filter(plate => plate.parts[guest] > 0 and not plate.is_gone).map(plate => {
    standing = if plate.is_disputed {
      "disputed"
    } else if plate.is_questioned {
      "upheld"
    } else {
      "billed"
    }

    Line { dish: plate.id, standing, is_cooked: plate.is_cooked, sums: @sums(plate, guest) }
  })

  diner = "g{guest}"
  receipts = @receipts.filter((_, receipt) => receipt.diners.has(diner)).keys().sorted()
  Bill { diner, receipts, sums: add_up(lines.map(line => line.sums)), lines }
}

fn Evening.view(self, tab: Int) -> View {
  group = @groups[tab]
  bills = @guests_at(tab).map(guest => @bill(guest))
  View {
    id: "t{group}",
    is_open: @is_open[group],
    sums: add_up(bills.map(bill => bill.sums)),
    bills,
  }
}

fn Evening.all_bills(self) -> List<Sums> { @guests().map(guest => @bill(guest).sums) }

fn Evening.report_so_far(self) -> Report {
  Period { refunded, tips, write_offs, corrections, canceled, .. } = @period
  payments = @payments.filter(it => @period.payments.has(it.id))
  (now, last) = (add_up(@all_bills()), add_up(@cashed_up))
  rows = ["nok", "owner"].flat_map(by => Method.all.map(method => {
    own = payments.filter(it => it.by == by and it.method == method)
    Row { by, method, amount: own.sum(it => it.amount), receipts: own.map(it => it.id) }
  }))

  Report {
    number: @reports.size + 1,
    takings: rows.filter(row => not row.receipts.is_empty()),
    taken: rows.sum(row => row.amount),

    // Every change is made before the server starts.
    late: if @reports.is_empty() { [] } else { payments.map(it => it.id) },
    sales: Sales {
      food: now.food - last.food,
      discount: now.discount - last.discount,
      service: now.service - last.service,
      total: now.total - last.total,
      written_off: now.written_off - last.written_off,
    },
    refunded,
    tips,
    write_offs,
    corrections,
    canceled,
    owed: now.balance,
    held: @questions.sum(question => question?.held else 0),
  }
}

type Turn = owed | disputed | written_off

fn turn_of(plate: Plate, guest: Int) -> Turn {
  if plate.is_written_off[guest] {
    :written_off
  } else if plate.is_disputed {
    :disputed
  } else {
    :owed
  }
}

// With no `named` plates, the money is for any that had been ordered by `minute`. This and the
// edits below return their outcome.
fn Evening.pay(
  edit self,
  id: Str,
  guests: [Int],
  amount: Int,
  named: [Text],
  quote: Percent?,
  minute: Minute,
) -> Text {
  seated = guests.filter(guest => @are_seated([guest]))
  var left = amount, lines = List<ReceiptLine>(), favored = List<(Int, Int)>()
  for turn in Turn.all {
    for p in 0..@plates.size {
      for guest in seated {
        plate = copy @plates[p]
        if turn_of(plate, guest) != turn or plate.is_gone { continue }
        is_meant = if named.is_empty() { plate.ordered <= minute } else { named.has(plate.id) }
        if not is_meant { continue }
        owed = @sums(plate, guest, quote).total - plate.paid[guest]
        paid = min(left, owed)
        if paid == 0 { continue }

        if plate.paid[guest] == 0 {
          @plates[p].paid_at_discount[guest] = quote else @discount_for(guest)
          if quote is some(off) and off > @discount_for(guest) { favored.push((guest, off)) }
        }

        @plates[p].paid[guest] += paid
        left -= paid
        charge = @charge(plate, guest, quote)
        lines.push(ReceiptLine {
          diner: "g{guest}",
          dish: plate.id,
          charge,
          paid,
          still_owed: owed - paid,
        })
      }
    }
  }

  for guest in seated {
    if @bill(guest).sums.balance > 0 { @is_open[@group_of(guest)] = true }
  }

  @receipts[id] = Receipt { diners: guests.map(guest => "g{guest}"), amount, lines, excess: left }
  if left > 0 { _ = @ask("double_payment", id, left) }
  outcome = @report_large(id, favored)
  if left > 0 { "sent_to_owner" } else { outcome }
}

// `favored` has each guest who got a better discount from the change, with that discount.
fn Evening.report_large(edit self, id: Str, favored: [(Int, Int)]) -> Text {
  large = favored.filter(it => it.1 > waiters_limit)
  highest = large.map(it => it.1).max() else return "applied"
  guests = @guests().filter(guest => large.any(it => it.0 == guest))
  @report(id, highest, Gift { guests, tab: none })
}

fn Evening.report(edit self, id: Str, percent: Int, gift: Gift) -> Text {
  if @is_owner_sending { return "applied" }
  @gifts[id] = gift
  @questions.push(Question { matter: "large_discount", subject: id, percent })
  "sent_to_owner"
}

// `were_open` says which tabs were in use before the change that has just been made. Returns
// whether it's reported for bringing one back.
fn Evening.report_opened(edit self, id: Str, were_open: [Bool]) -> Bool {
  opened = all_tabs.filter(tab => {
    not were_open[tab] and @is_open[@groups[tab]] and @discount_on(@groups[tab]) > waiters_limit
  })

  if opened.is_empty() or @is_owner_sending { return false }

  // A change has one review of its large discounts, so any that it has just raised is replaced.
  earlier = @gifts.get(id) else Gift { guests: [], tab: none }
  replaced = if @gifts.has(id) { @questions.pop() else none } else { none }
  guests = @guests().filter(guest => {
    earlier.guests.has(guest) or opened.any(tab => @guests_at(tab).has(guest))
  })

  percents = opened.map(tab => @discount_on(@groups[tab])) + [replaced?.percent else 0]
  tab = if guests.is_empty() { some(opened[0]) } else { earlier.tab }
  _ = @report(id, percents.max() else panic("a tab was opened"), Gift { guests, tab })
  true
}

fn Evening.ask(edit self, matter: Str, subject: Str, held: Int = 0) -> Text {
  @questions.push(Question { matter, subject, held })
  "sent_to_owner"
}

fn Evening.remove(edit self, p: Int) -> Text {
  @plates[p].is_gone = true
  held = @plates[p].paid.sum()
  if held == 0 { "applied" } else { @ask("paid_then_canceled", @plates[p].id, held) }
}

fn Evening.reopen(edit self, groups: [Int], minute: Minute) -> Text {
  for group in groups {
    @is_open[group] = true
    @openings.push((group, minute))
  }

  "applied"
}

fn Evening.are_seated(self, guests: [Int]) -> Bool { guests.all(guest => guest < @first_tabs.size) }

fn Evening.seat(edit self, tab: Tab, minute: Minute) -> Text {
  @first_tabs.push(tab)
  @reopen([@groups[tab]], minute)
}

fn Evening.move(edit self, id: Str, guest: Guest, tab: Tab, minute: Minute) -> Text {
  if not @are_seated([guest]) { return "refused unknown_diner" }
  is_stale = @moves.any(move => move.0 == guest and move.2 > minute)
  before = @each_discount()
  @moves.push((guest, tab, minute))
  if is_stale { return "superseded" }
  _ = @reopen([@groups[tab]], minute)
  @report_large(id, @better_off(before))
}

fn Evening.join(edit self, id: Str, tab: Tab, into: Tab, minute: Minute) -> Text {
  (from, to) = (@groups[tab], @groups[into])
  before = @each_discount()
  for edit group in @groups {
    if group == from { group = to }
  }

  if from == to { return "unchanged" }
  _ = @reopen([to], minute)
  @report_large(id, @better_off(before))
}

fn Evening.discount(edit self, id: Str, tab: Tab, percent: Percent, minute: Minute) -> Text {
  is_stale = @discounts.any(other => @groups[other.0] == @groups[tab] and other.2 > minute)
  @discounts.push((tab, percent, minute))
  if is_stale { return "superseded" }
  _ = @reopen([@groups[tab]], minute)
  if percent <= waiters_limit { return "applied" }
  @report(id, percent, Gift { guests: @guests_at(tab), tab })
}

fn Evening.order(edit self, id: Str, price: Price, parts: Parts, minute: Minute) -> Text {
  if not @are_seated(guests_in(parts)) { return "refused unknown_diner" }
  @news.push(("new", @plates.size))
  @plates.push(Plate { id, price, parts, ordered: minute })
  @reopen(guests_in(parts).map(guest => @group_of(guest)), minute)
}

fn Evening.divide(edit self, id: Str, p: Int, parts: Parts, minute: Minute) -> Text {
  plate = @plates[p]
  if plate.is_gone { return "refused dish_canceled" }
  if minute < plate.divided { return "superseded" }
  if plate.paid.sum() > 0 { return "refused already_paid" }
  if not @are_seated(guests_in(parts)) { return "refused unknown_diner" }
  if plate.is_written_off.has(true) { return "refused written_off" }
  @plates[p].parts = parts
  @plates[p].divided = minute
  _ = @reopen(guests_in(parts).map(guest => @group_of(guest)), minute)
  before = guests_in(plate.parts).map(guest => @discount_for(guest))
  now = guests_in(parts).map(guest => (guest, @discount_for(guest)))
  @report_large(id, now.filter(it => before.any(other => it.1 > other)))
}

fn Evening.cancel(edit self, p: Int) -> Text {
  if @plates[p].is_gone or @plates[p].is_questioned { return "unchanged" }
  if not @plates[p].is_cooked {
    Plate { id, price, .. } = @plates[p]
    @period.canceled.push(Canceled { dish: id, name: id, price, by: @sender() })
    @news.push(("canceled", p))
    return @remove(p)
  }

  @plates[p].is_questioned = true
  @plates[p].is_disputed = true
  @ask("cooked_then_canceled", @plates[p].id)
}

fn Evening.close(edit self, tab: Tab, minute: Minute) -> Text {
  if @view(tab).sums.balance > 0 { return "refused unpaid" }
  if not @is_open[@groups[tab]] { return "unchanged" }
  is_stale = @openings.any(other => @groups[other.0] == @groups[tab] and other.1 > minute)
  @is_open[@groups[tab]] = is_stale
  if is_stale { "superseded" } else { "applied" }
}

fn guests_in(parts: Parts) -> List<Int> {
  List.filled_by(6, guest => guest).filter(guest => parts[guest] > 0)
}

fn shares(parts: Parts) -> Text {
  guests_in(parts).map(guest => "'g{guest}':{parts[guest]}").join(",")
}

fn Evening.picked(self, pick: u8) -> Int { Int(pick) % @plates.size }

// Leaves out the guests who haven't come yet, unless that's all of them, and the step is refused.
fn Evening.present(self, parts: Parts) -> Parts {
  var kept: [Part; 6] = parts
  for guest in @first_tabs.size..6 { kept[guest] = 0 }
  Parts.of(kept) else parts
}

// A change for the server, and what it should reply.
data Sent { change: cafe.Queued, outcome: Text }

// Takes a waiter's step in the model.
fn Evening.edit_tabs(edit self, step: Step, id: Str) -> Sent? {
  were_open = @groups.map(group => @is_open[group])
  (change, outcome) = match step {
    :seat(tab, minute) => {
      if @first_tabs.size == 6 { return none }
      (cafe.seat("g{@first_tabs.size}", "t{tab}", minute), @seat(tab, minute))
    }
    :move(guest, tab, minute) =>
      (cafe.move(id, "g{guest}", "t{tab}", minute), @move(id, guest, tab, minute))
    :join(tab, into, minute) =>
      (cafe.join(id, "t{tab}", "t{into}", minute), @join(id, tab, into, minute))
    :discount(tab, percent, minute) =>
      (cafe.discount(id, "t{tab}", percent, minute), @discount(id, tab, percent, minute))
    :order(price, wanted, minute) => {
      (plate, parts) = ("d{@plates.size}", @present(wanted))
      (cafe.order(plate, price, shares(parts), minute), @order(plate, price, parts, minute))
    }
    :divide(pick, wanted, minute) => {
      (p, parts) = (@picked(pick), @present(wanted))
      (cafe.divide(id, @plates[p].id, shares(parts), minute), @divide(id, p, parts, minute))
    }
    :cancel(pick) => (cafe.cancel(id, @plates[@picked(pick)].id), @cancel(@picked(pick)))
    :pay(who, amount, picks, quote, minute) => {
      // It may name guests who haven't come, and the plate that will be ordered next.
      guests = guests_in(who)
      named = Set.of(picks.map(pick => "d{Int(pick) % (@plates.size + 1)}")).keys()
      diners = guests.map(guest => "'g{guest}'").join(",")
      dishes = named.map(dish => "'{dish}'").join(",")
      var payment = cafe.pay(id, amount + 1, diners, dishes, minute)
      if quote is some(percent) { payment = payment.with_quote("{percent}") }
      @payments.push(Payment { id, by: @sender(), amount: amount + 1 })
      @period.payments.push(id)
      (payment, @pay(id, guests, amount + 1, named, quote, minute))
    }
    :close(tab, minute) => (cafe.close(id, "t{tab}", minute), @close(tab, minute))
    :cook(_) | :decide(_, _) | :write_off(_, _) | :correct(_, _) | :cash_up => return none
    :lose_signal(_) | :swap_sender | :resend_all | :crash => return none
  }

  is_reported = @report_opened(change.id, were_open)
  Sent { change, outcome: if is_reported { "sent_to_owner" } else { outcome } }
}

fn Evening.cook(edit self, owner: TestClient, p: Int) {
  if not @plates[p].is_announced {
    expect owner.post("/dishes/{@plates[p].id}/cooked", "").status() == 404
    return
  }

  if @plates[p].is_gone and not @plates[p].is_cooked {
    _ = @ask("canceled_then_cooked", @plates[p].id)
  }

  @plates[p].is_cooked = true
  cafe.cook(owner, @plates[p].id)
}

// With a guest, the owner removes a disputed plate, or credits money to them if any is unpaid.
// Other money is kept if there's a guest, and refunded if not.
fn Evening.decide(edit self, owner: TestClient, q: Int, guest: Guest?) {
  question = @questions[q].take() else return
  reply = if question.matter == "cooked_then_canceled" {
    p = @plates.find_where(plate => plate.id == question.subject) else panic("plates stay")
    @plates[p].is_disputed = false
    if guest is not none { _ = @remove(p) }
    cafe.decide(owner, q + 1, if guest is none { "charge" } else { "remove" })
  } else if question.held > 0
      and guest is some(to)
      and @are_seated([to])
      and @bill(to).sums.total > @bill(to).sums.paid {
    _ = @pay("credit.{q + 1}", [to], question.held, [], none, last_minute)
    cafe.credit(owner, q + 1, "'g{to}'")
  } else if question.held > 0 {
    if guest is none { @period.refunded += question.held } else { @period.tips += question.held }
    cafe.decide(owner, q + 1, if guest is none { "refund" } else { "keep" })
  } else {
    cafe.decide(owner, q + 1, "acknowledge")
  }

  expect reply.status() == 200
}

fn Evening.write_off(edit self, owner: TestClient, id: Str, guests: [Int]) {
  reply = cafe.write_off(owner, id, guests.map(guest => "'g{guest}'").join(","), "left")
  if not @are_seated(guests) {
    expect reply.text_at("error") == "unknown_diner"
    return
  }

  amount = guests.sum(guest => @bill(guest).sums.balance)
  if amount == 0 {
    expect reply.text_at("error") == "nothing_owed"
    return
  }

  for p in 0..@plates.size {
    for guest in guests {
      if @sums(@plates[p], guest).balance > 0 { @plates[p].is_written_off[guest] = true }
    }
  }

  done = WriteOff { id, diners: guests.map(guest => "g{guest}"), reason: "left", amount }
  expect json.decode<WriteOff>(reply.body) == done
  @period.write_offs.push(done)
}

// The receipt may be a credit's, or be of a payment that's been cashed up.
fn Evening.correct(edit self, owner: TestClient, id: Str, payment: Str, method: Method) {
  reply = cafe.correct(owner, id, payment, method.name)
  p = @payments.find_where(it => it.id == payment) else {
    expect reply.text_at("error") == "unknown_payment"
    return
  }

  Payment { by, amount, method: was, .. } = @payments[p]
  if was == method {
    expect reply.text_at("error") == "same_method"
    return
  }

  done = Correction { id, payment, method, by, amount, was }
  expect json.decode<Correction>(reply.body) == done
  @payments[p].method = method
  @period.corrections.push(done)
}

fn Evening.cash_up(edit self, owner: TestClient, id: Str) {
  report = @report_so_far()
  expect json.decode<Report>(cafe.cash_up(owner, id).body) == report
  @reports[id] = report
  @cashed_up = @all_bills()
  @period = Period {}
}

fn Evening.compare(self, owner: TestClient) {
  for tab in 0..3 {
    view = json.decode<View>(owner.get("/tabs/t{tab}").body)
    expect view == @view(tab)
    expect view.sums.balance == 0 or view.is_open  // No debt is out of sight.
  }

  for id, receipt in @receipts {
    expect json.decode<Receipt>(owner.get("/receipts/{id}").body) == receipt
  }

  expect json.decode<Report>(owner.get("/takings").body) == @report_so_far()
  for id, report in @reports {
    expect json.decode<Report>(owner.get("/cashups/{id}").body) == report
  }

  expect cafe.tickets(owner) == @tickets
  for ticket in json.decode<Feed>(owner.get("/kitchen").body).tickets {
    plate = @plates.first_where(it => it.id == ticket.dish) else panic("plates stay")
    expect ticket.ordered_at == "2027-03-01T08:0{plate.ordered}:00Z"
    expect ticket.is_closed == guests_in(plate.parts).all(guest => not @is_open[@group_of(guest)])
  }

  (reply, open) = (owner.get("/reviews"), @questions.filter_map(it => it))
  expect json.decode<Questions>(reply.body).reviews == open
  for i, question in open {
    if question.matter != "large_discount" { continue }
    gift = @gifts.get(question.subject) else panic("each was noted with its question")
    var groups = gift.guests.map(guest => @group_of(guest))
    if gift.tab is some(tab) { groups = [@groups[tab]] }
    expect reply.json_at("reviews.{i}.diners") == json.encode(gift.guests.map(guest => "g{guest}"))
    expect reply.json_at("reviews.{i}.tabs") == json.encode(Set.of(groups).map(group => "t{group}"))
  }
}

data Result { outcome: Text, reason: Text? = none, is_repeat: Bool }
data Results is Json { results: List<Result> }

data Staff { owner: TestClient, waiter: TestClient }

fn Evening.sync(self, staff: Staff, batch: [Sent], is_repeat: Bool = false) {
  sender = if @is_owner_sending { staff.owner } else { staff.waiter }
  results = json.decode<Results>(cafe.send(sender, batch.map(sent => sent.change)).body).results
  outcomes = results.map(result => if result.reason is some(why) {
    "{result.outcome} {why}"
  } else {
    result.outcome
  })

  expect outcomes == batch.map(sent => sent.outcome)
  expect results.all(result => result.is_repeat == is_repeat)
}

// Sends what's queued as one batch. The kitchen isn't told of a plate that came and went in it.
fn Evening.upload(edit self, staff: Staff) {
  if @queued.is_empty() { return }
  batch = replace(edit @queued, [])
  @sync(staff, batch)
  @merged.append(batch.filter(sent => not sent.outcome.starts_with("refused")))
  for (news, p) in replace(edit @news, []) {
    if not @plates[p].is_gone { @plates[p].is_announced = true }
    if @plates[p].is_announced { @tickets.push("{news} {@plates[p].id}") }
  }

  @compare(staff.owner)
}

fn run_evening(owner: TestClient, steps: [Step]) {
  apply_all(owner, List.filled_by(3, tab => cafe.open_tab("t{tab}")))
  apply_all(owner, List.filled_by(4, guest => cafe.seat("g{guest}", "t{guest % 3}")))
  staff = Staff { owner, waiter: cafe.hire(owner, "nok", "waiter") }
  var evening = Evening {}, offline_for = 0
  for number, step in [Step.order(1_000, [1, 1, 0, 1, 0, 0], 0)] + steps {
    if step is :lose_signal(changes) {
      offline_for = changes
    } else if evening.edit_tabs(step, "c{number}") is some(sent) {
      evening.queued.push(sent)
      offline_for -= 1
      if offline_for <= 0 { evening.upload(staff) }
    } else {
      evening.upload(staff)  // The model has applied what's queued, so the server has to catch up.
      evening.interrupt(staff, step, "c{number}")
      evening.compare(owner)
    }
  }

  evening.upload(staff)
}

// Takes a step that isn't a waiter's new change.
fn Evening.interrupt(edit self, staff: Staff, step: Step, id: Str) {
  match step {
    :cook(pick) => @cook(staff.owner, @picked(pick))
    :decide(pick, guest) => if not @questions.is_empty() {
      @decide(staff.owner, Int(pick) % @questions.size, guest)
    }
    :write_off(one, other) => @write_off(staff.owner, id, Set<Int>.of([one, other]).keys())
    :correct(pick, method) => if not @receipts.is_empty() {
      @correct(staff.owner, id, @receipts.keys()[Int(pick) % @receipts.size], method)
    }
    :cash_up => @cash_up(staff.owner, id)
    :swap_sender => @is_owner_sending = not @is_owner_sending
    :resend_all => @sync(staff, @merged.reversed(), is_repeat: true)
    :crash => {
      kill()
      start([])
    }
    else => {}
  }
}

// An array makes every evening long enough for one step to build on another.
test "the server agrees with a plain model" (steps: [Step; 40]) with scenarios {
  set_time_limit(5m)
  cafe.with_server(() => run_evening(cafe.log_in("owner"), steps))
}

// Those evenings seldom close a tab. Here the debts are written off and tabs closed before each
// step.
test "the server agrees with the model about tabs that were closed" (
  percents: [Percent; 3],
  rounds: [([Bool; 3], Step); 10],
) with scenarios {
  set_time_limit(5m)
  var steps = all_tabs.map(tab => Step.discount(tab, percents[tab], 0))
  for (closes, step) in rounds {
    steps += [:write_off(0, 1), :write_off(2, 3)]
    steps += all_tabs.filter(tab => closes[tab]).map(tab => Step.close(tab, last_minute))
    steps.push(step)
  }

  cafe.with_server(() => run_evening(cafe.log_in("owner"), steps))
}

// Generated evenings don't always have a late guest whose whole meal arrives in one batch.
test "the server agrees with the model about a late guest who's served offline" with scenarios {
  late: Parts = [0, 0, 0, 0, 1, 0]
  shared: Parts = [1, 0, 0, 0, 2, 0]
  steps: List<Step> = [
    :order(500, late, 0),
    :discount(1, 15, 0),
    :lose_signal(8),
    :seat(1, 0),
    :order(3_333, shared, 0),
    :order(700, late, 0),
    :cancel(2),
    :pay(late, 999, [1], none, 0),
    :move(4, 2, 1),
    :order(900, late, 0),
    :pay(late, 4_000, [1, 2], none, 0),
    :cook(2),
    :decide(0, 4),
    :resend_all,
  ]

  cafe.with_server(() => run_evening(cafe.log_in("owner"), steps))
}

// Nor do they always correct one payment on both sides of a cash-up.
test "the server agrees with the model about corrections" with scenarios {
  first: Parts = [1, 0, 0, 0, 0, 0]
  steps: List<Step> = [
    :pay(first, 99, [], none, 0),
    :pay(first, 999, [], none, 0),
    :decide(0, 1),
    :correct(2, :card),
    :correct(1, :card),
    :correct(0, :card),
    :cash_up,
    :swap_sender,
    :pay(first, 9, [], none, 0),
    :correct(0, :card),
    :correct(0, :cash),
    :correct(4, :transfer),
    :resend_all,
    :crash,
    :cash_up,
  ]

  cafe.with_server(() => run_evening(cafe.log_in("owner"), steps))
}
