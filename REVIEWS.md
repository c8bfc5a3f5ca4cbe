# Reviews

## 2027-01-08, of b674269 (with corrections)

**No bug found.**

### What I tried, on the built server
- 120 random evenings of 500 steps, against a separate model of README.md's and NOTES.md's rules. They had late changes of every kind, quotes, repeats, decisions, write-offs, corrections, cash-ups and restarts. Outcomes, balances, open tabs, reviews and reports all agreed, and no receipt or cash-up changed.
- Each route about tabs, money, the kitchen or the staff list as a stranger, a cook, a waiter and the owner, and a dismissed waiter's token.
- Three devices sending the same 600 payments and canceling one dish, against 777 corrections and 250 cash-ups, with five kills. Each payment and correction was in one report, and the kitchen heard of one cancellation.
- Years from 1 to 9999, Thai, emoji and control characters, repeated and misspelled keys, repeats with their fields reordered, lists of several pages, other settings, and README.md's example.
- Data that the first release wrote, and the last one before corrections. A second server on the same data is refused. So is a journal that's cut short after a clean stop. One that's cut after a kill loses its tail, with a line in the log.
- A first cash-up of 720,000 shared dishes and 240,000 payments took 3 s, and the next 0.5 s. That history took 2.5 GB of memory, and 18 s to restart.

### For the owner to decide
README.md or NOTES.md names each of these, so none is counted as a bug. I saw each one. Amounts are in satang.

1. **A correction after the cash-up moves no money** (the open question in NOTES.md). Nok sends 110000 as cash, you cash up, find her short, and correct it to card. It gets 200, but that cash-up still says `nok`, `cash`, 110000, and the next has no rows, only the entry in `corrections`. A short till is how you said you find out, so this may be the usual case. Until you decide, count against `GET /takings` before you cash up.
2. **A waiter can give food away unreported on any tab that's already discounted, even a closed one from an earlier day.** You give a tab 100% off, close it and cash up. Nok then seats a new guest on it, orders a 100000 fish and closes it. There's no review, and the only trace in the report is `sales.discount`.
3. **A payment that names a refused dish is left out of the takings altogether.** Nok takes 22000 for two dishes, and one order is refused. The whole payment gets `unknown_dish`, `taken` is 0 and you get no review. Only her device knows that she has the money.
4. **A double payment without `dishes` can go unnoticed.** Ann has two 10000 dishes. Two waiters each send her 11000 for the first, without naming it. Both are `applied`, with no review, and the second counts as paying for the other dish.
5. **A payment can block an earlier division.** Ann has a 30000 fish and a 10000 beer, and pays 11000 for the beer without naming it, so it goes on the fish. An earlier division of the fish with Bo then arrives and gets `already_paid`. Bo's 16500 for his half comes to you as a double payment, and Ann owes 33000 and not 16500 until you credit it to her.
6. **A free meal doesn't stay free.** A guest with 100% off on a 10000 dish owes 11000 once they're moved to a plain tab, even if their own had been closed.
7. **Takings go by the name of whoever first sent a payment.** If you send Nok's queue, her cash is in your row, and her 90% discount raises no review. If you dismiss `nok` and hire another `nok` in one period, they share a row.
8. **An earlier owner can't be removed.** After a new `OWNER_NAME`, the old owner still reads the takings, and dismissing them gets 403.

## 2027-01-08, of b85f96f (a second look at the same code)

**No bug found.** I looked where the review above didn't.

### What I tried
All of it was on the built server, except that moving the server's clock was simulated.
- 2,351 sets of four changes, in up to all 24 orders of arrival. Without payments, every order gave the same bills. With them, the bills differed only in sets that had a division or two different quotes, where the first money fixes a share. No closed tab ever had a debt.
- Data from each of the four earlier releases, upgraded directly and one release at a time, with kills between. Bills, receipts, reviews, tickets and cash-ups stayed the same, and old changes were still repeats. An older release refuses the newer data and leaves it whole.
- Full memory, a journal that can't grow, the data folder removed while in use, and a copy of it reached through a link. A write that can't be saved gets 507 or 503. After the first two, a restart had every payment that had been acknowledged.
- Dismissing a waiter while they send payments, and a refund, a tip and a credit of one review, all at once with a write-off and a cash-up. Just one decision was taken each time.
- Thai and look-alike staff names, a waiter's name as `OWNER_NAME`, expired sessions, `Idempotency-Key`, bad cursors, leap seconds, nanoseconds, and the server's clock set back.
- The largest tab with four-byte names and six readers at once, a payment for 20,000 dishes that each have 100 diners (2.4 s), and a cash-up of 600,000 payments while waiters were sending (4.8 s).

### More for the owner to decide
Each follows from a rule in README.md or NOTES.md, so none is counted as a bug. I saw each one. Amounts are in satang, and the numbers go on from the list above.

9. **A waiter can cancel anything that nobody marked as cooked, unreported.** Nok cancels a 100000 dish 85 minutes after ordering it, and closes the tab. There's no review, and every figure in the report is 0. The only trace is the kitchen's ticket. So if nobody marks drinks as cooked, she can serve one, cancel it and keep the cash.
10. **The café stops taking changes when its history fills memory.** With `STET_MEMORY=512M`, `POST /sync` began to get 507 at 152,000 dishes, which is ten months at 500 a day. A restart doesn't cure it, and only the log warns of it. Nothing was lost, and with more memory it went on.
11. **A wrong clock changes bills.** You give a tab 50% off. A 10% discount that was made before it then arrives from a device that's set to the Buddhist year 2570, and replaces yours with no review. If a device's clock is slow, a payment without `dishes` that seems to come before its order goes to you whole as a double payment, and the guest still owes. Setting the server's clock back an hour did that too, and a new discount got `superseded`.
12. **A join can take your discount away.** You give Ann's tab 50% off her 100000 fish. Nok then gives another tab 5% and joins it to Ann's. Ann owes 104500 and not 55000, and you aren't told.
13. **A deposit blocks your discount.** Ann puts 10000 toward a 100000 fish, at a quote of 0. Your 50% discount then arrives and is `applied`, and the tab shows `discount_percent` 50, but she still owes 100000 and not 45000.
14. **The kitchen can't tell a stale order from a fresh one.** One late batch orders a crab, pays for it and closes the tab. The kitchen gets a `new` ticket with no time on it, so it may cook for a party that has left.
15. **A write-off blocks an earlier division,** as a payment does in 5. You write off Ann's 100000 fish. Its division with Bo then arrives and gets `written_off`. Bo's 55000 for his half comes to you as a double payment, and all 110000 stays written off.
