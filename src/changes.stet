// What a waiter's device sends, and what it's told in reply.
import format
import json { Json }
import ./money { Parts, Percent, Satang }

const id_characters = ascii_set_where(c => c is 'a'..='z' | 'A'..='Z' | '0'..='9' | '-' | '_')

// A device makes up its own ids, so that it can use them before the server has heard of them. A
// tab, a diner, a dish or a receipt has the id of the change that made it.
pub type Id = Text
  where 1 <= it.size <= 64 and it.bytes.all(byte => id_characters.has(byte)),
    "must be 1 to 64 letters, digits, dashes or underscores"

pub type Name = Text where 1 <= it.char_count() <= 100
pub type Note = Text where it.char_count() <= 200

// Each diner's parts of a plate. With {"ann": 2, "bo": 1}, Ann has two thirds.
pub type Shares = Map<Id, Parts> where 1 <= it.size <= 100

pub data Change is Json { id: Id, at: Moment, action: format.Flat<Action> }

pub type Action =
  | open_tab(OpenTab)
  | seat(Seat)
  | move(Move)
  | join(Join)
  | discount(SetDiscount)
  | order(Order)
  | divide(Divide)
  | cancel(Cancel)
  | pay(Pay)
  | close(Close)

pub Action is Json { tag = :member("type") }

pub data OpenTab { table: Name }

pub data Seat { tab: Id, name: Name }
pub data Move { diner: Id, tab: Id }
pub data Join { tab: Id, into: Id }
pub data SetDiscount { tab: Id, percent: Percent }
pub data Close { tab: Id }
pub data Order { name: Name, price: Satang, shares: Shares, note: Note? = none }
pub data Divide { dish: Id, shares: Shares }
pub data Cancel { dish: Id }

pub type Method = cash | card | transfer
pub type Diners = Set<Id> where 1 <= it.size <= 100
pub type Dishes = Set<Id> where it.size >= 1
pub type Amount = Satang where it > 0

// With `dishes`, the money is for those alone. Without, it's for all that had been ordered by then.
pub data Pay {
  diners: Diners,
  amount: Amount,
  method: Method,
  dishes: Dishes? = none,
  discount_percent: Percent?? = none,  // It may be left out, but a null is a quote that was lost.
} where discount_percent is not some(none), "discount_percent can't be null"

// The discount that the diners were quoted, if the device says.
pub fn Pay.quote(self) -> Percent? { try @discount_percent }

pub type Outcome =
  | applied
  | unchanged   // Someone had already done it.
  | superseded  // Someone had made a later edit of the same thing.
  | sent_to_owner
  | refused

// A change that's refused edits nothing and isn't remembered, so it may be sent again.
pub type Refusal =
  | unknown_tab
  | unknown_diner
  | unknown_dish
  | dish_canceled
  | already_paid
  | written_off
  | unpaid
  | tab_full
  | bill_full

// The time that a change counts as made. A device's clock may be fast, but no change was made after
// it arrived. Without this, one that's dated next year would overrule every edit until then.
pub fn time_made(dated: Moment, arrived: Moment) -> Moment { min(dated, arrived) }

// A change's place in time. `number` is the order of arrival, which settles a tie.
pub data Stamp { at: Moment, number: Int }
pub Stamp is Ordered

pub fn Stamp.new(made: Moment, arrived: Moment, number: Int) -> Stamp {
  claim result.at <= arrived and (made > arrived or result.at == made) and result.number == number

  Stamp { at: time_made(made, arrived), number }
}

// Of two edits of the same thing, the one that was made last wins, whichever arrives first.
pub fn Stamp.overrules(self, earlier_edit: Stamp?) -> Bool {
  claim if earlier_edit is some(other) {
    result == (@at > other.at or (@at == other.at and @number > other.number))
  } else {
    result
  }

  if earlier_edit is some(other) { self > other } else { true }
}
