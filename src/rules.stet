// Rules that are checked on every change to the stored data, before it's saved. One that has a
// `proved require` is also proved for every route. `State.rules` lists them by subject.
import server/saved_state { Tx }
import server/store
import ./dish { Dish }
import ./state { owner_role, Receipt, Review, State }

pub fn check_history(before: State, after: State, edit tx: Tx) {
  // A new table won't compile until it's listed here.
  State {
    merged,
    receipts,
    tickets,
    write_offs,
    corrections,
    canceled,
    cashups,
    tabs,
    diners,
    dishes,
    reviews,
  } = after

  only_grows("a merged change is never forgotten", before.merged, merged, edit tx)
  only_grows("a receipt never changes", before.receipts, receipts, edit tx)
  only_grows("a ticket never changes", before.tickets, tickets, edit tx)
  only_grows("a write-off never changes", before.write_offs, write_offs, edit tx)
  only_grows("a correction never changes", before.corrections, corrections, edit tx)
  only_grows("the record of a cancellation never changes", before.canceled, canceled, edit tx)
  only_grows("a cash-up never changes", before.cashups, cashups, edit tx)

  // The other tables' rows may be edited, but not removed, and no edit undoes an earlier one.
  rows_stay = tabs.all_changes(before.tabs, (_, _, tab) => tab is not none)
    and diners.all_changes(before.diners, (_, _, diner) => diner is not none)
    and dishes.all_changes(before.dishes, (_, _, dish) => dish is not none)
    and reviews.all_changes(before.reviews, (_, _, review) => review is not none)
  kept_rows_stay = tx.keeps_rule("nothing that a late request may name is removed", rows_stay)
  proved require kept_rows_stay

  // These share one pass, since each pass reads every dish that changed, and that may be 20,000.
  nothing_undone = dishes.all_changes(before.dishes, (_, old_dish, new_dish) => {
    was = old_dish else return true
    now = new_dish else return false
    stays_cooked = now.is_cooked or not was.is_cooked
    stays_decided = now.standing == was.standing or was.standing is not (:canceled | :upheld)
    stays_cooked and stays_decided and is_same_order(was, now) and keeps_write_offs(was, now)
  })

  kept_nothing_undone = tx.keeps_rule(
    "a dish stays as it was ordered, and stays cooked, canceled, upheld or written off",
    nothing_undone,
  )
  proved require kept_nothing_undone

  rest_stays = reviews.all_changes(before.reviews, (_, old_review, new_review) => {
    was = old_review else return true
    now = new_review else return false
    now == Review { ..was, ruling: now.ruling }
  })

  kept_rest_stays = tx.keeps_rule("a ruling leaves the rest of its review alone", rest_stays)
  proved require kept_rest_stays
}

// The rule that a table's rows are never edited or removed.
inline fn only_grows<K: store.SavedKey, V: Copy + Owned + Equal, By: store.Indexes<K, V>>(
  rule: Literal,
  before: store.Table<K, V, store.InMemory, By>,
  after: store.Table<K, V, store.InMemory, By>,
  edit tx: Tx,
) {
  kept = tx.keeps_rule(rule, after.all_old_rows(before, _ => false))
  proved require kept
}

fn is_same_order(was: Dish, now: Dish) -> Bool {
  now.name == was.name
    and now.note == was.note
    and now.number == was.number
    and now.ordered_at == was.ordered_at
    and now.price == was.price
    and now.service == was.service
}

fn keeps_write_offs(was: Dish, now: Dish) -> Bool {
  every position, share in was.shares {
    not share.is_written_off
      or (now.shares.get(position) is some(same)
        and same.diner == share.diner
        and same.slice == share.slice
        and same.is_written_off)
  }
}

pub fn check_joins(before: State, after: State, edit tx: Tx) {
  State { tabs, .. } = after

  no_chains = tabs.all_changes(before.tabs, (id, _, _) => {
    main = tabs.get(id)?.main else return false
    tabs.get(main)?.main == main and (main == id or tabs.count_by(it => it.main, id) == 0)
  })

  tx.guard_rule("a joined tab points straight to its main tab", no_chains)
}

pub fn check_kitchen(before: State, after: State, edit tx: Tx) {
  State { dishes, tickets, .. } = after

  kitchen_knows = dishes.all_changes(before.dishes, (id, _, dish) => {
    (heard_new, heard_canceled) = (after.has_ticket(id, :new), after.has_ticket(id, :canceled))
    if dish?.standing != :canceled { return heard_new and not heard_canceled }
    if dish?.is_cooked == true { heard_new } else { heard_new == heard_canceled }
  })

  tx.guard_rule("the kitchen is making just the dishes that are wanted", kitchen_knows)

  // That rule only looks at the dishes that changed, so it would miss a stray ticket.
  is_true = tickets.all_changes(before.tickets, (_, _, new_ticket) => {
    ticket = new_ticket else return false
    dish = dishes.get(ticket.dish) else return false
    if dish.standing is not :canceled { return ticket.news is :new }
    ticket.news is :canceled and after.has_ticket(ticket.dish, :new) and not dish.is_cooked
  })

  tx.guard_rule("a ticket is true when it's written", is_true)
}

pub fn check_money(before: State, after: State, edit tx: Tx) {
  State { dishes, receipts, reviews, .. } = after

  prices_stay = dishes.all_changes(before.dishes, (_, old_dish, new_dish) => {
    keeps_paid_shares(old_dish else return true, new_dish else return false)
  })

  kept_prices_stay =
    tx.keeps_rule("what's been paid for keeps its diner and its price", prices_stay)
  proved require kept_prices_stay

  taken = receipts.total_change(before.receipts, money_taken)
  with_owner = reviews.total_change(before.reviews, money_with_owner)
  on_bills = dishes.total_change(before.dishes, money_on_bills)
  adds_up = taken == on_bills + with_owner
  kept_adds_up = tx.keeps_rule("each satang taken is on a bill or with the owner", adds_up)
  proved require kept_adds_up
}

// A credit only moves money that had already been taken, from its review to a bill.
pub fn money_taken(receipt: Receipt) -> Int {
  if receipt.from_review is none { receipt.amount } else { 0 }
}

pub fn money_with_owner(review: Review) -> Int {
  if review.ruling?.decision == :credit { 0 } else { review.held }
}

pub fn money_on_bills(dish: Dish) -> Int {
  if dish.standing is :canceled { 0 } else { dish.amount_paid() }
}

// That rule, for the functions that move money to claim.
pub spec fn keeps_money(after: State, before: State) -> Bool {
  after.receipts.sum_change(before.receipts, money_taken) is some(taken)
    and after.dishes.sum_change(before.dishes, money_on_bills) is some(on_bills)
    and after.reviews.sum_change(before.reviews, money_with_owner) is some(with_owner)
    and taken == on_bills + with_owner
}

fn keeps_paid_shares(was: Dish, now: Dish) -> Bool {
  now.service == was.service and every position, share in was.shares {
    share.paid is none
      or (now.shares.get(position) is some(same)
        and same.diner == share.diner
        and same.slice == share.slice
        and same.paid?.discount == share.paid?.discount
        and same.amount_paid() >= share.amount_paid())
  }
}

pub fn check_owner(before: State, after: State, edit tx: Tx) {
  State { dishes, reviews, corrections, .. } = after
  is_owner = tx.role >= owner_role

  // These share one pass too.
  owner_edits = is_owner or dishes.all_changes(before.dishes, (_, was, now) => {
    not (removes_cooked_food(was, now) or settles_dispute(was, now) or writes_off_debt(was, now))
  })

  kept_owner_edits = tx.keeps_rule(
    "only the owner takes cooked food off a bill, settles a dispute or writes off a debt",
    owner_edits,
  )
  proved require kept_owner_edits

  owner_decides = reviews.all_changes(before.reviews, (_, old_review, new_review) => {
    old_review?.ruling is none and (is_owner or (old_review is none and new_review?.ruling is none))
  })

  kept_owner_decides =
    tx.keeps_rule("only the owner decides a review, and only once", owner_decides)
  proved require kept_owner_decides

  owner_corrects = corrections.all_changes(before.corrections, (_, _, _) => is_owner)
  kept_owner_corrects = tx.keeps_rule("only the owner corrects a payment", owner_corrects)
  proved require kept_owner_corrects
}

fn removes_cooked_food(was: Dish?, now: Dish?) -> Bool {
  was?.is_cooked == true and was?.standing != :canceled and now?.standing == :canceled
}

fn settles_dispute(was: Dish?, now: Dish?) -> Bool {
  now?.standing != was?.standing and (was?.standing == :disputed or now?.standing == :upheld)
}

fn writes_off_debt(old_dish: Dish?, new_dish: Dish?) -> Bool {
  now = new_dish else return false
  any position, share in now.shares {
    share.is_written_off
      and not (old_dish is some(was) and was.shares.get(position)?.is_written_off == true)
  }
}

// A receipt never changes, so with these a period has all of its payments by the time it's
// reported.
pub fn check_periods(before: State, after: State, edit tx: Tx) {
  are_open = after.receipts.all_changes(before.receipts, (_, _, receipt) => {
    receipt?.period == after.open_period()
  })

  kept_are_open = tx.keeps_rule("a new receipt is in the period that's still open", are_open)
  proved require kept_are_open

  are_in_turn = after.cashups.all_changes(before.cashups, (number, _, cashup) => {
    number == before.open_period() and cashup?.report.number == number
  })

  kept_are_in_turn = tx.keeps_rule("a cash-up ends the period that was open", are_in_turn)
  proved require kept_are_in_turn
}
