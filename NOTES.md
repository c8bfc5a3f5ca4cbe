# Notes

## Open questions about the spec
None.

## Rules that must always hold
1. Split bills add up exactly to the whole tab.
2. A late order lands on the tab where its diner is now.
3. A receipt never changes, and nor does the price of anything that it paid for.
4. A dish is removed only once, however many waiters cancel it.
5. The kitchen hears of a dish once when it's new, once if it's canceled, and never otherwise.
6. Nobody is charged twice, and no money goes missing: every well-formed payment in a batch that's saved is in the takings, once, and each satang of it is on a dish or with the owner.
7. Only the owner takes cooked food off a bill, or decides about money that was paid twice.
8. A receipt's lines are just what was put on its diners' shares.
9. A dish that's cooked, canceled or upheld stays so, and a ruling changes nothing else in its review.
10. A guest who pays in full at a quoted discount owes nothing more on the shares that the payment priced, whichever discounts, moves and joins arrive before or after it.
11. The owner hears exactly once of each change by which a waiter gives a large discount, or opens a closed tab that has one, however often it's sent. README.md lists those changes.
12. Only the owner can write off a debt, and a share that's written off stays so. Rules 1 and 3 hold for write-offs too.
13. Each payment is in exactly one period, and a cash-up's report never changes.
14. Every report balances. Its `owed` less `held` equals the last cash-up's (or 0), plus `total`, `refunded` and `tips`, less `written_off` and `taken`.
15. Only the owner can correct a payment.
16. A correction changes no bill or review, and not how much anyone took in all.
17. Each dish that a `cancel` takes straight off the bill is in exactly one report's `canceled`, unless that `cancel` was stored before reports had the field.
18. Only the owner whom `OWNER_NAME` names at this start can list or dismiss another owner. Nobody can dismiss themselves, or hire an owner.

## Other rules
- Of two moves of a diner, two divisions of a dish or two discounts on a tab, the one made last wins, and a tie goes to the one that arrives last. A time in the future counts as the time of arrival.
- There's no menu or VAT. An order carries the name and price that the guest was quoted, with any tax included.
- The discount comes off before the service charge. Each is rounded once for each plate, with a half rounded up.
- A dish keeps the service rate that was in force when it reached the server.
- A share follows its diner, and gets the discount of the tab they're on until money is paid on it. The first satang fixes its price, even against a discount that was given earlier and arrives late.
- A share that gets no money still follows its tab, as at a quote of 100, or if it rounds to nothing at its quote. So a guest who was promised 100% off owes the whole price after a move to a plain tab.
- A payment or a credit goes to its dishes in the order that they reached the server, then to any whose cancellation is with the owner, and last to written-off shares, oldest first, even if one's cancellation is with the owner.
- A payment is never refused. It passes over the dishes and diners that the server doesn't have, and an order or a seating that arrives later gets none of it unless the owner credits it. Its receipt and its review have its `diners` as they were sent. The review's `tabs` are those of the ones who are seated now, and a diner who's seated later has the receipt listed on their bill.
- A double payment is any money beyond what's unpaid of its diners' shares of the dishes that it names, written off or not. `dishes` is optional, and without it those are the ones ordered by the time it was taken. Two payments that both fit the bill are both taken as real, even if the second only fits because of a late order or a division.
- A dish can't be divided again once any of it is paid for or written off, even by a division that was made earlier and arrives late. The reason is `written_off` only if nothing else refuses or supersedes it.
- A write-off covers the shares on which something is owed when it arrives, even a disputed one. A share that's free then, or is ordered later, is owed as usual.
- A written-off share follows its diner and is priced like any other, so what's written off may come to differ from the write-off's `amount`, which never changes.
- A cooked dish stays on the bill until the owner decides. The kitchen gets no ticket if it's then removed.
- The kitchen never hears of a dish that's ordered and canceled in one batch. A ticket shows the tables where its diners sit now, and whether all their tabs are closed now, even if its dish is canceled.
- When a dish that was paid for is removed, its receipt stands and its money goes to the owner.
- A decision is final. A credit gets a receipt of its own, and whatever is left of it becomes a new review.
- Joined tabs keep their own tables and ids, and can't be parted. To undo a join, move the diners to a new tab.
- A joined tab gets the discount that was set last on any of its tabs.
- A tab closes only when nothing is owed. A seating, move, join, discount, order or division opens it again if it arrives after the close, and supersedes the close if it was made after it. A payment opens it only if its quote leaves something owed, and supersedes no close. A write-off neither opens nor closes a tab, and money on a written-off share opens none.
- A review of a closed tab that was opened lists its `diners` in the order that they were seated. Its `tabs` are where they are now, or if it names nobody, the tab that was opened.
- A joined tab has at most 100 tables and 100 diners, and a diner at most 200 dishes. A name has up to 100 characters, a note 200, and a price or a payment is at most 10 million baht.
- Any waiter may send any change, so a colleague can log in on a device and send its queue. Whoever first sends a change is the one recorded, so a waiter's queue raises no `large_discount` if the owner sends it.
- A period is all that reached the server since the last cash-up, whenever it was made. A payment counts for whoever first sent it, under their name at the time.
- A payment is `late` if its `at` is before the last cash-up's. One that's made at that very moment isn't.
- Takings are sorted by the bytes of `by` and of `method`, so `card` comes before `cash`.
- Payments that were stored before there were cash-ups kept only their batch's time of arrival. Those of one batch are listed by when they were made, and then by id.
- The takings count a payment under the method of its last correction. Its receipt keeps the method that was sent (rule 3), and so must a device that sends it again.
- Correcting a payment that's already cashed up is listed in the open period's `corrections`, and moves no row in any report.
- A cash-up that was made before reports had `corrections` or `canceled` doesn't gain that field, since its report never changes (rule 13).
- A canceled dish's `price` is the whole plate's, before any discount or service charge. It stays in `canceled` if a cook then marks it as cooked, though that raises a review too.
- A correction's `payment` may be any text, so one that couldn't be an id gets `unknown_payment` and not 400. A used `id` is looked at first, so `id_reused` comes before the other two refusals.
- Changes, write-offs, corrections and cash-ups each have their own ids. A write-off or a correction that's refused isn't remembered, and a write-off with the same diners in another order is a repeat.
- A new `OWNER_NAME` adds an owner and removes none. Like any name, it ignores case. If it's unset, or names a waiter, a cook or an owner who was dismissed, nobody becomes an owner, and nobody can list or dismiss one.
- Nothing is ever removed from the history.
