# Reviews

## 2027-01-08, of b674269 (with corrections)

**No bug found.**

### What I tried, on the built server
- 120 random evenings of 500 steps, against a separate model of README.md's and NOTES.md's rules. They had late changes of every kind, quotes, repeats, decisions, write-offs, corrections, cash-ups and restarts. Outcomes, balances, open tabs, reviews and reports all agreed, and no receipt or cash-up changed.
- Each route about tabs, money, the kitchen or the staff list as a stranger, a cook, a waiter and the owner, and a dismissed waiter's token.
- Three devices sending the same 600 payments and canceling one dish, against 777 corrections and 250 cash-ups, with five kills. Each payment and correction was in one report, and the kitchen heard of one cancellation.
- Years from 1 to 9999, Thai, emoji and control characters, repeated and misspelled keys, repeats with their fields reordered, lists of several pages, other settings, and README.md's example.
- Data that the first release wrote, and the last one before corrections. A second server on the same data is refused. So is a journal that's cut short after a clean stop. One that's cut after a kill loses its tail, with a line in the log.
- A first cash-up of 720,000 shared dishes and 240,000 payments took 3 s, and the next 0.5 s. That history took 2.5 GB of memory, and 18 s to restart.

### For the owner to decide
README.md or NOTES.md names each of these, so none is counted as a bug. I saw each one. Amounts are in satang.

1. **A correction after the cash-up moves no money** (the open question in NOTES.md). Nok sends 110000 as cash, you cash up, find her short, and correct it to card. It gets 200, but that cash-up still says `nok`, `cash`, 110000, and the next has no rows, only the entry in `corrections`. A short till is how you said you find out, so this may be the usual case. Until you decide, count against `GET /takings` before you cash up.
2. **A waiter can give food away unreported on any tab that's already discounted, even a closed one from an earlier day.** You give a tab 100% off, close it and cash up. Nok then seats a new guest on it, orders a 100000 fish and closes it. There's no review, and the only trace in the report is `sales.discount`.
3. **A payment that names a refused dish is left out of the takings altogether.** Nok takes 22000 for two dishes, and one order is refused. The whole payment gets `unknown_dish`, `taken` is 0 and you get no review. Only her device knows that she has the money.
4. **A double payment without `dishes` can go unnoticed.** Ann has two 10000 dishes. Two waiters each send her 11000 for the first, without naming it. Both are `applied`, with no review, and the second counts as paying for the other dish.
5. **A payment can block an earlier division.** Ann has a 30000 fish and a 10000 beer, and pays 11000 for the beer without naming it, so it goes on the fish. An earlier division of the fish with Bo then arrives and gets `already_paid`. Bo's 16500 for his half comes to you as a double payment, and Ann owes 33000 and not 16500 until you credit it to her.
6. **A free meal doesn't stay free.** A guest with 100% off on a 10000 dish owes 11000 once they're moved to a plain tab, even if their own had been closed.
7. **Takings go by the name of whoever first sent a payment.** If you send Nok's queue, her cash is in your row, and her 90% discount raises no review. If you dismiss `nok` and hire another `nok` in one period, they share a row.
8. **An earlier owner can't be removed.** After a new `OWNER_NAME`, the old owner still reads the takings, and dismissing them gets 403.
