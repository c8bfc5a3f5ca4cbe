# Notes

## Open questions about the spec
None.

## Rules that must always hold
1. Split bills add up exactly to the whole tab.
2. A late order lands on the tab where its diner is now.
3. A receipt's lines are just what was put on its diners' shares. It never changes, and nor does the price of anything that it paid for.
4. A dish is removed only once, however many waiters cancel it. If a `cancel` takes it straight off the bill, it's in exactly one report's `canceled`, unless that `cancel` was stored before reports had the field.
5. The kitchen hears of a dish once when it's new, once if it's canceled, and never otherwise.
6. Nobody is charged twice, and no money goes missing. Every well-formed payment in a batch that's saved is in the takings of exactly one period, once, and each satang of it is on a dish or with the owner.
7. Only the owner takes cooked food off a bill, decides about money that was paid twice, writes off a debt or corrects a payment.
8. Nothing is removed from the history. A dish that's cooked, canceled or upheld stays so, as does a share that's written off. A decision is final, and changes nothing else in its review.
9. A guest who pays in full at a quoted discount owes nothing more on the shares that the payment priced, whichever discounts, moves and joins arrive before or after it.
10. The owner hears exactly once of each change by which a waiter gives a large discount, or opens a closed tab that has one, however often it's sent. README.md lists those changes.
11. Every report balances, by the sum that README.md gives, and a cash-up's report never changes.
12. A correction changes no bill or review, and not how much anyone took in all.
13. Only the owner whom `OWNER_NAME` names at this start can list or dismiss another owner. Nobody can dismiss themselves, or hire an owner.

## Other rules

### Tabs
- Of two moves of a diner, two divisions of a dish or two discounts on a tab, the one made last wins, and a tie goes to the one that arrives last. A time in the future counts as the time of arrival.
- Joined tabs keep their own tables and ids, and can't be parted. To undo a join, move the diners to a new tab.
- A joined tab gets the discount that was set last on any of its tabs.
- A seating, move, join, discount, order or division opens a closed tab if it arrives after the close, and supersedes the close if it was made after it. A payment opens it only if its quote leaves something owed, and supersedes no close. A write-off neither opens nor closes a tab.
- A joined tab has at most 100 tables and 100 diners, and a diner at most 200 dishes. A name has up to 100 characters, a note 200, and a price or a payment is at most 10 million baht.

### Prices
- There's no menu or VAT. An order carries the name and price that the guest was quoted, with any tax included.
- The discount comes off before the service charge, whose rate is the one in force when the dish reached the server. Each is rounded once for each plate, with a half rounded up.
- A share follows its diner, and gets the discount of the tab they're on until its first satang fixes its price, even against a discount that was given earlier and arrives late. One that's free, or rounds to nothing at its quote, gets no money. So a guest who was promised 100% off owes the whole price after a move to a plain tab.
- A dish can't be divided again once any of it is paid for or written off, even by a division that was made earlier and arrives late. The reason is `written_off` only if nothing else refuses or supersedes it.

### Payments and write-offs
- A payment or a credit goes to its dishes in the order that they reached the server, then to any whose cancellation is with the owner, and last to written-off shares, oldest first, even if one's cancellation is with the owner.
- A double payment is any money beyond what's unpaid of the shares that a payment could go to. Two payments that both fit the bill are both taken as real, even if the second only fits because of a late order or a division.
- If a payment names diners whom the server doesn't have, its review has its `diners` as they were sent, and the `tabs` of those who are seated now. A diner who's seated later has the receipt listed on their bill.
- A credit gets a receipt of its own, and whatever is left of it becomes a new review.
- A write-off covers a disputed share too, but not one that's free at the time. Its `amount` never changes, though a new discount may change what's written off.

### The kitchen and reviews
- The kitchen never hears of a dish that's ordered and canceled in one batch, and gets no ticket when the owner removes a cooked one. A canceled dish's tickets go on following its diners.
- A review of a closed tab that was opened lists its `diners` in the order that they were seated.

### Reports
- A payment that's made at the very moment of the last cash-up isn't `late`.
- Takings are sorted by the bytes of `by` and of `method`, so `card` comes before `cash`.
- Payments that were stored before there were cash-ups kept only their batch's time of arrival. Those of one batch are listed by when they were made, and then by id.
- A canceled dish's `price` is the whole plate's, before any discount or service charge. It stays in `canceled` if a cook then marks it as cooked, though that raises a review too.

### Ids and senders
- Any waiter may send any change, and whoever first sends it is the one recorded, under their name at the time.
- A device that sends a corrected payment again has to send its first method.
- A correction's `payment` may be any text, so one that couldn't be an id gets `unknown_payment` and not 400. A used `id` is looked at first, so `id_reused` comes before the other two refusals.
- Changes, write-offs, corrections and cash-ups each have their own ids. A write-off or a correction that's refused isn't remembered, and a write-off with the same diners in another order is a repeat.
- Staff names ignore case, and so does `OWNER_NAME`. If that's unset, or names a waiter, a cook or an owner who was dismissed, nobody becomes an owner, and nobody can list or dismiss one.
