# Notes

## Open questions about the spec
- **Does a discount reach what's already paid?** Here it doesn't. The first satang paid on a share of a dish fixes that share's price, so a later discount applies to the other shares alone.
- **Whose discount does a joined tab get?** Here, the one that was set last on any of its tabs.
- **What is a double payment?** Here, any money beyond what its diners still owe for the dishes that it names. Two partial payments that both fit the bill are both taken as real.
- **Is there a menu, or VAT?** The spec has neither. An order carries the name and price that the guest was quoted, with any tax included, and any waiter may give any discount.

## Rules that must always hold
1. Split bills add up exactly to the whole tab.
2. A late order lands on the tab where its diner is now.
3. A receipt never changes, and nor does the price of anything that it paid for.
4. A dish is removed only once, however many waiters cancel it.
5. The kitchen hears of a dish once when it's new, once if it's canceled, and never otherwise.
6. Nobody is charged twice, and no money goes missing: each satang taken is on a dish or with the owner.
7. Only the owner takes cooked food off a bill, or decides about money that was paid twice.
