// The stored data. rules.stet has the rules that every change to it has to keep.
import json { Json }
import server/saved_state { Tx }
import server/store
import ./changes { Change, Diners, Id, Method, Name, Outcome, Stamp }
import ./dish { Dish }
import ./money { Charge, Percent }
import ./rules

// The library's role for each job. A cook has 0.
pub const waiter_role = 1
pub const owner_role = 2

// A tab that's joined to another keeps its id and its diners, but is billed on its `main` tab. That
// one is never joined itself, so there's no chain to follow. Only a main tab has a discount, or
// can be open.
pub data Tab {
  table: Name,
  main: Text,
  discount: Discount? = none,
  is_open: Bool = true,
  last_edit: Stamp? = none,  // The latest of the changes that open a tab, or keep it open.
}

pub data Discount { percent: Percent, set: Stamp }
pub data TabIndexes { main: store.Index<Text>, open: store.Index<Text> }

pub TabIndexes is store.Indexes<Text, Tab> {
  fn add_keys(edit self, id: Text, tab: Tab) {
    @main.add(tab.main)
    if tab.is_open { @open.add(id) }
  }
}

// `tab` is where the diner sits, which may have been joined to another.
pub data Diner { name: Name, tab: Text, number: Int, moved: Stamp? = none }
pub data DinerIndexes { tab: store.Index<Text> }

pub DinerIndexes is store.Indexes<Text, Diner> {
  fn add_keys(edit self, _id: Text, diner: Diner) { @tab.add(diner.tab) }
}

pub data DishIndexes { diner: store.Index<Text> }

pub DishIndexes is store.Indexes<Text, Dish> {
  fn add_keys(edit self, _id: Text, dish: Dish) {
    claim every diner: Text {
      @diner.has(diner) == ((old @diner).has(diner) or dish.is_billed_to(diner))
    }

    if dish.standing is :canceled { return }  // It's on nobody's bill.
    for share in dish.shares { @diner.add(share.diner) }
  }
}

pub type News = new | canceled
pub data Ticket { dish: Text, news: News }
pub data TicketIndexes { about: store.Index<(Text, Text)> }

pub TicketIndexes is store.Indexes<Int, Ticket> {
  // The key is unique, so the kitchen can't be told the same thing twice.
  fn add_keys(edit self, _number: Int, ticket: Ticket) {
    @about.add_unique((ticket.dish, ticket.news.name))
  }
}

// Who did something, by their name at the time, and when the server heard of it.
pub data Signature { by: Text, at: Moment }

// `excess` is the part of `amount` that nobody owed. If the owner credited money that a review
// held, there's that review's id in place of a `method`.
pub data Receipt {
  diners: List<Text>,
  amount: Size,
  method: Method? = none,
  from_review: Int? = none,
  received: Signature,
  lines: List<ReceiptLine>,
  excess: Size,

  // These defaults are for the rows that were saved before there were cash-ups.
  number: Int = 0,  // The order of arrival.
  period: Int = 1,  // The number of the cash-up that counts it.
} where (method is none) != (from_review is none)

pub Receipt is Json {
  skip number
  skip period
}

pub Receipt is store.Row

pub data ReceiptLine {
  diner: Text,
  dish: Text,
  name: Text,
  charge: Charge,
  paid: Size,
  still_owed: Int,
}

pub data ReceiptIndexes { diner: store.Index<Text>, period: store.Index<Int> }

pub ReceiptIndexes is store.Indexes<Text, Receipt> {
  fn add_keys(edit self, _id: Text, receipt: Receipt) {
    claim every period: Int {
      @period.has(period)
        == ((old @period).has(period) or (receipt.method is not none and receipt.period == period))
    }

    for diner in receipt.diners { @diner.add(diner) }
    if receipt.method is not none { @period.add(receipt.period) }  // A credit is no payment.
  }
}

pub type Matter =
  | cooked_then_canceled
  | canceled_then_cooked
  | paid_then_canceled
  | double_payment
  | large_discount

// Something for the owner to decide. `subject` is the id of a double payment's receipt, of the
// change that gave a large discount, or else of a dish. `held` is money that was taken, and is on
// no bill.
pub data Review {
  matter: Matter,
  subject: Text,
  held: Size,
  raised: Signature,
  ruling: Ruling? = none,
  large_discount: LargeDiscount? = none,
} where (matter is :large_discount) == (large_discount is not none)

// Who got a large discount. It has a `tab` if it was set on one, or opened one that's empty.
pub data LargeDiscount { percent: Percent, diners: List<Text>, tab: Text? = none }

pub data Ruling { decision: Decision, diners: Diners?, signed: Signature }
pub data ReviewIndexes { status: store.Index<Text>, reported: store.Index<Text> }

pub type Decision = remove | charge | acknowledge | refund | credit | keep

pub type ReviewStatus = open | decided

pub ReviewIndexes is store.Indexes<Int, Review> {
  fn add_keys(edit self, _id: Int, review: Review) {
    status: ReviewStatus = if review.ruling is none { :open } else { :decided }
    @status.add(status.name)

    // The key is unique, so the owner can't be told of the same large discount twice.
    if review.matter is :large_discount { @reported.add_unique(review.subject) }
  }
}

pub type Reason = Text where 1 <= it.char_count() <= 200

// `amount` is what the diners owed at the time. Their shares say what's written off now.
pub data WriteOff is Json { id: Id, diners: Diners, reason: Reason, amount: Int }
pub data WriteOffIndexes { id: store.Index<Text> }

pub WriteOffIndexes is store.Indexes<Int, WriteOff> {
  fn add_keys(edit self, _number: Int, write_off: WriteOff) { @id.add_unique(write_off.id) }
}

// `by` and `amount` are the payment's, and `was` is the method that it counted under until then.
pub data Correction is Json {
  id: Id,
  payment: Text,
  method: Method,
  by: Text,
  amount: Int,
  was: Method,
}

pub data CorrectionIndexes { id: store.Index<Text>, payment: store.Index<Text> }

pub CorrectionIndexes is store.Indexes<Int, Correction> {
  fn add_keys(edit self, _number: Int, correction: Correction) {
    @id.add_unique(correction.id)
    @payment.add(correction.payment)
  }
}

// A dish that a `cancel` took straight off the bill. `by` is who first sent that change.
pub data CanceledDish is Json { dish: Text, name: Text, price: Int, by: Text }
pub data CanceledIndexes { dish: store.Index<Text> }

pub CanceledIndexes is store.Indexes<Int, CanceledDish> {
  // The key is unique, so no dish can be listed twice.
  fn add_keys(edit self, _number: Int, canceled: CanceledDish) { @dish.add_unique(canceled.dish) }
}

pub data Sales {
  food: Int = 0,
  discount: Int = 0,
  service: Int = 0,
  total: Int = 0,
  written_off: Int = 0,
}

// The figures for the café's whole history, up to one moment.
pub data Totals {
  sales: Sales = Sales {},
  refunded: Int = 0,
  tips: Int = 0,
  write_off_count: Int = 0,
  correction_count: Int = 0,
  canceled_count: Int = 0,
  owed: Int = 0,
  held: Int = 0,
}

// What one sender took by one method.
pub data Takings { by: Text, method: Method, amount: Int, receipts: List<Text> }

// What happened in one period, and what's `owed` and `held` at its end.
pub data Report is Json {
  number: Int,
  takings: List<Takings>,
  taken: Int,
  late: List<Text>,
  sales: Sales,
  refunded: Int,
  tips: Int,
  write_offs: List<WriteOff>,

  // A report never changes, so one that was saved before these were added doesn't have them.
  corrections: List<Correction>? = none,
  canceled: List<CanceledDish>? = none,
  owed: Int,
  held: Int,
}

// The end of a period. The next report is worked out from its `totals`.
pub data Cashup { id: Id, closed: Signature, report: Report, totals: Totals }
pub data CashupIndexes { id: store.Index<Text> }

pub CashupIndexes is store.Indexes<Int, Cashup> {
  fn add_keys(edit self, _number: Int, cashup: Cashup) { @id.add_unique(cashup.id) }
}

// A change that has been merged. It's kept for good, since a device may send it again at any time.
pub data Merged { change: Change, sent: Signature, outcome: Outcome }

pub type State {
  pub merged: store.Table<Text, Merged> = store.Table(),
  pub tabs: store.Table<Text, Tab, store.InMemory, TabIndexes> = store.Table(),
  pub diners: store.Table<Text, Diner, store.InMemory, DinerIndexes> = store.Table(),
  pub dishes: store.Table<Text, Dish, store.InMemory, DishIndexes> = store.Table(),
  pub receipts: store.Table<Text, Receipt, store.InMemory, ReceiptIndexes> = store.Table(),
  pub tickets: store.Table<Int, Ticket, store.InMemory, TicketIndexes> = store.Table(),
  pub reviews: store.Table<Int, Review, store.InMemory, ReviewIndexes> = store.Table(),
  pub write_offs: store.Table<Int, WriteOff, store.InMemory, WriteOffIndexes> = store.Table(),
  pub corrections: store.Table<Int, Correction, store.InMemory, CorrectionIndexes> = store.Table(),
  pub canceled: store.Table<Int, CanceledDish, store.InMemory, CanceledIndexes> = store.Table(),
  pub cashups: store.Table<Int, Cashup, store.InMemory, CashupIndexes> = store.Table(),
}

pub State is store.Tables

// These look up an id that's known to be good, as one from another row is.
pub fn State.tab(self, id: Str) -> Tab { @tabs.get(id) else panic("tabs are never removed") }

pub fn State.diner(self, id: Str) -> Diner {
  @diners.get(id) else panic("diners are never removed")
}

pub fn State.dish(self, id: Str) -> Dish { @dishes.get(id) else panic("dishes are never removed") }

// When a change that has been merged counts as made.
pub fn State.time_of(self, change: Str) -> Moment {
  merged = @merged.get(change) else panic("a merged change is never forgotten")
  changes.time_made(merged.change.at, merged.sent.at)
}

pub fn State.has_ticket(self, dish: Str, news: News) -> Bool {
  @tickets.count_by(it => it.about, (dish, news.name)) > 0
}

// The number of the next cash-up. Periods don't go by the clock, which may be set back.
pub fn State.open_period(self) -> Int { @cashups.size() + 1 }

pub const database = saved_state.Database<State>.new()

pub State is saved_state.Stored {
  keeps_members = true

  // This runs after every change, whichever route made it. If a rule is broken, nothing is saved.
  fn rules(before: State, after: State, edit tx: Tx) { rules.check(before, after, edit tx) }
}
