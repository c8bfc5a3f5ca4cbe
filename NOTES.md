# Notes

## Open questions about the spec
- **Does a discount reach what's already paid?** Here it doesn't. The first satang paid on a share of a dish fixes that share's price, so a later discount applies to the other shares alone.
- **Whose discount does a joined tab get?** Here, the one that was set last on any of its tabs.
- **What is a double payment?** Here, any money beyond what its diners still owe for the dishes that it names, or if it names none, for those ordered by the time it was taken. Two partial payments that both fit the bill are both taken as real.
- **Is there a menu, or VAT?** The spec has neither. An order carries the name and price that the guest was quoted, with any tax included, and any waiter may give any discount.

## Rules that must always hold
1. Split bills add up exactly to the whole tab.
2. A late order lands on the tab where its diner is now.
3. A receipt never changes, and nor does the price of anything that it paid for.
4. A dish is removed only once, however many waiters cancel it.
5. The kitchen hears of a dish once when it's new, once if it's canceled, and never otherwise.
6. Nobody is charged twice, and no money goes missing: each satang taken is on a dish or with the owner.
7. Only the owner takes cooked food off a bill, or decides about money that was paid twice.
8. A receipt's lines are just what was put on its diners' shares.
9. A dish that's cooked, canceled or upheld stays so, and a ruling changes nothing else in its review.

## Other rules
- Of two moves of a diner, two divisions of a dish or two discounts on a tab, the one made last wins, and a tie goes to the one that arrives last. A time in the future counts as the time of arrival.
- The discount comes off before the service charge. Each is rounded once for each plate, with a half rounded up.
- A dish keeps the service rate that was in force when it reached the server.
- A share follows its diner, and gets the discount of the tab they're on until money is paid on it.
- A payment goes to its dishes in the order that they reached the server, and last to any whose cancellation is with the owner. It's never refused for being too much.
- A dish can't be divided again once any of it is paid for.
- A cooked dish stays on the bill until the owner decides. The kitchen gets no ticket if it's then removed.
- The kitchen never hears of a dish that's ordered and canceled in one batch. A ticket shows the tables where its diners sit now.
- When a dish that was paid for is removed, its receipt stands and its money goes to the owner.
- A decision is final. A credit gets a receipt of its own, and whatever is left of it becomes a new review.
- Joined tabs keep their own tables and ids, and can't be parted. To undo a join, move the diners to a new tab.
- A tab closes only when nothing is owed. A seating, move, join, discount, order or division opens it again if it arrives after the close, and supersedes the close if it was made after it.
- A joined tab has at most 100 tables and 100 diners, and a diner at most 200 dishes. A name has up to 100 characters, a note 200, and a price or a payment is at most 10 million baht.
- Any waiter may send any change, so a colleague can log in on a device and send its queue. Whoever sends a change is the one recorded.
- Nothing is ever removed from the history.
