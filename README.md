# Beach Café Shared Tabs

This is an HTTP service that keeps the tabs of one café, whose waiters often lose their signal. Each waiter's device queues its changes and sends them when it can. The service merges them in whatever order they arrive, and follows each dish through moves, joined tables, split bills and partial payments.

It tells the kitchen what's new or canceled. It sends double payments, large discounts and cancellations of cooked food to the owner, who can also write off walk-outs, correct how a payment was made and cash up the day.

## Running it

Build the server and start it. It prints a line when it's ready.

    stet build
    OWNER_NAME=owner OWNER_PASSWORD='a long password' tmp/main

`OWNER_NAME` and `OWNER_PASSWORD` make the owner's account on the first start. The other settings are `SERVICE_PERCENT` (10), `WAITER_DISCOUNT_PERCENT` (20), `HOST` (127.0.0.1), `PORT` (8080), `DATA` (the folder data/), and `HOSTS`, the names that a deployed server answers to.

**Back up the data before an upgrade,** by stopping the server and copying its data folder. Once a new release has written to the data, an earlier one may refuse it, and the backup is then your way back.

**A new `OWNER_NAME` adds an owner and removes none.** The earlier owner keeps their other rights until they're dismissed. Only the owner whom `OWNER_NAME` names at this start sees the other owners in `GET /staff`, with the `job` `owner`, and can dismiss one. Nobody can dismiss themselves. Starting with a dismissed owner's name doesn't bring them back.

## An evening

Run these commands in a second terminal, against a server that has no data yet. All money is in satang, so 10000 is 100 baht. Here Ann and Bo share a fish, and Ann pays for her two thirds:

```sh
TOKEN=$(curl -s 127.0.0.1:8080/login --json '{"name":"owner","password":"a long password"}' |
  sed 's/.*"token":"\([^"]*\)".*/\1/')
api() { path=$1; shift; curl -s "127.0.0.1:8080$path" -H "Authorization: Bearer $TOKEN" "$@"; echo; }

api /staff --json '{"name":"nok","password":"another long one","job":"waiter"}'
api /sync --json '{"changes":[
  {"id":"t7",  "at":"2027-01-07T19:00:00+07:00","type":"open_tab","table":"7"},
  {"id":"ann", "at":"2027-01-07T19:01:00+07:00","type":"seat","tab":"t7","name":"Ann"},
  {"id":"bo",  "at":"2027-01-07T19:01:00+07:00","type":"seat","tab":"t7","name":"Bo"},
  {"id":"fish","at":"2027-01-07T19:05:00+07:00","type":"order","name":"ปลาเผา","price":30000,"shares":{"ann":2,"bo":1}},
  {"id":"p1",  "at":"2027-01-07T20:00:00+07:00","type":"pay","diners":["ann"],"dishes":["fish"],"amount":22000,"method":"cash"}
]}'
api /tabs/t7      # The total is 33000, and Bo still owes 11000.
api /receipts/p1
api /kitchen
```

The card machine's slips show that Ann really paid by card, so the owner corrects that:

```sh
api /corrections --json '{"id":"k1","payment":"p1","method":"card"}'
```

```json
{"id":"k1","payment":"p1","method":"card","by":"owner","amount":22000,"was":"cash"}
```

At closing, Bo has walked out. The owner writes off his share, closes the tab and cashes up:

```sh
api /write_offs --json '{"id":"bo-left","diners":["bo"],"reason":"Walked out"}'  # The amount is 11000.
api /sync --json '{"changes":[{"id":"c7","at":"2027-01-07T23:00:00+07:00","type":"close","tab":"t7"}]}'
api /takings      # The report so far. It ends nothing.
api /cashups --json '{"id":"2027-01-07"}'
api /cashups/2027-01-07
```

The last two commands give this report, with your own time in `closed`:

```json
{"id":"2027-01-07", "closed":{"by":"owner","at":"2027-01-07T16:05:00Z"}, "number":1,
 "takings":[{"by":"owner","method":"card","amount":22000,"receipts":["p1"]}], "taken":22000, "late":[],
 "sales":{"food":30000,"discount":0,"service":3000,"total":33000,"written_off":11000},
 "refunded":0, "tips":0,
 "write_offs":[{"id":"bo-left","diners":["bo"],"reason":"Walked out","amount":11000}],
 "corrections":[{"id":"k1","payment":"p1","method":"card","by":"owner","amount":22000,"was":"cash"}],
 "canceled":[], "owed":0, "held":0}
```

Each row of `takings` is what one person should hand in. **A payment counts for whoever first sent it,** which here is the owner. So have each waiter send their own queue before you cash up. If a colleague logs in on their device and sends it, its payments count as the colleague's.

## Limits that may surprise you

- **All history stays in memory, and writes get 507 once that's full.** That's at three quarters of `STET_MEMORY`, or of the machine's memory if that isn't set. In trials, each megabyte of that limit has held 300 to 1,000 dishes. Only the log warns of it. Nothing is lost, but a restart doesn't cure it. Start the server with a higher `STET_MEMORY`, on a larger machine if need be, and have the devices send their queues again.
- **A device's wrong clock can change a bill.** If it's fast, an old discount can replace your newer one, since a time in the future counts as the time of arrival. If it's slow, a payment without `dishes` can seem to come before its order, and then it all goes to you as a double payment while the guest still owes. So keep the devices' clocks right, and the server's too.
- **A join can replace your discount with a smaller one.** If you give a tab 50%, and a waiter then gives another 5% and joins the two, everyone gets 5% and you aren't told.
- **A deposit fixes a price against your later discount.** If a guest has put anything toward a dish, a discount that arrives afterwards shows on the tab, but takes nothing off their share of that dish.
- **Two waiters who have the same name in one period share a row** of the takings. So cash up before you give a dismissed waiter's name to a new one.

## Routes

A waiter may do all that a cook may, and the owner all that a waiter may. If a list of tabs, reviews or cash-ups has a `next`, it goes on at `?from=NEXT`.

| Who | Route | What it does |
|-|-|-|
| anyone | `POST /login` | Takes `name` and `password`, and gives a bearer `token` |
| cook | `POST /logout`, `POST /password` | The second takes `old_password` and `password` |
| cook | `GET /kitchen?after=N` | The tickets after number N, each `new` or `canceled`. Send its `next` as the next N |
| cook | `POST /dishes/:id/cooked` | Says that a dish is on the fire, and too late to cancel |
| waiter | `POST /sync` | Merges up to 200 `changes` |
| waiter | `GET /tabs` | The open tabs |
| waiter | `GET /tabs/:id`, `GET /diners/:id/tab` | A tab as it is now, with each diner's bill |
| waiter | `GET /receipts/:id` | A receipt |
| owner | `GET /reviews` | What the owner has to decide, or with `?status=decided`, has decided |
| owner | `POST /reviews/:id` | Takes a `decision`, as below |
| owner | `POST /write_offs` | Takes an `id`, `diners` and a `reason`, and writes off what they owe |
| owner | `POST /corrections` | Takes an `id`, a `payment`'s id and the right `method` |
| owner | `POST /cashups` | Takes an `id`, ends the period and gives its report |
| owner | `GET /takings` | The report so far, without `id` or `closed` |
| owner | `GET /cashups`, `GET /cashups/:id` | Lists the cash-ups, newest first, or gives one's report again |
| owner | `GET /staff`, `POST /staff`, `DELETE /staff/:id` | Lists, hires and dismisses. A new `job` is `waiter` or `cook` |

### Changes

A device queues its changes, and sends them in order until it gets a reply. Each has an `id` that's unique in the café, such as a UUID, the time `at` which it was made, and a `type`. A tab, diner, dish or receipt has the id of the change that made it, so a device can name it while it's still offline.

| `type` | Fields |
|-|-|
| `open_tab` | `table` |
| `seat` | `tab`, `name` |
| `move` | `diner`, `tab` |
| `join` | `tab`, `into` |
| `discount` | `tab`, `percent` |
| `order` | `name`, `price`, `shares`, and perhaps a `note`. It's one plate, so two beers are two orders |
| `divide` | `dish`, `shares` |
| `cancel` | `dish` |
| `pay` | `diners`, `amount`, `method` (`cash`, `card` or `transfer`), and perhaps `dishes` and `discount_percent`. Without `dishes`, it's for the dishes that had been ordered by its `at`. Send them if you can, or a double payment may be taken as paying for another dish |
| `close` | `tab` |

The reply has an `outcome` for each: `applied`, `unchanged` (someone had done it already), `superseded` (a later edit stands), `sent_to_owner` or `refused`. A change that was merged before isn't merged again, and gets its first outcome with `is_repeat`. A refused one does nothing and may be sent again. Its `reason` is `unknown_tab`, `unknown_diner`, `unknown_dish`, `dish_canceled`, `already_paid`, `written_off`, `unpaid`, `tab_full` or `bill_full`.

**A well-formed payment is never refused.** It passes over the dishes and diners that the server doesn't have, and what's left of it is an excess, which a `double_payment` review holds. An order or a seating that arrives later gets none of that unless the owner credits it.

A 4xx saves none of the batch. It's 400 for a malformed change, 409 `id_reused` for an id that another change has, and 413 or 422 for too much work at once, in which case send fewer.

### Tickets

Each has its `number`, its `news`, the `dish` with its `name` and `note`, and `ordered_at`. A time in the future counts as the time that the order arrived. `tables`, `is_cooked` and `is_closed` are as they are now. `is_closed` is true if all of the dish's diners are on closed tabs, so **check it before you cook a late order.**

### Quoted discounts

A payment's `discount_percent` is the discount that its diners were quoted, a whole number from 0 to 100. Anything else is malformed, even `null`. Each share with no money on it yet is priced at the quote, whether its tab's discount is higher or lower, and keeps that price if the payment puts money on it. A share that already has money on it keeps its old price. One that gets none, as at a quote of 100, still follows its tab, whose discount doesn't change.

- **Always send the quote, even if it's 0.** A payment without one, like the owner's credit, gets the discount on its diner's tab when it reaches the server. If a move, join or discount arrives first, a guest who paid in full may be shown as owing, or as having paid too much.
- **Send one payment for each quoted discount.** A quote covers all of its payment's diners and dishes.

### Large discounts

A discount is large if it's above `WAITER_DISCOUNT_PERCENT`, which is 0 to 100. A change that a waiter sends raises one `large_discount` review when it takes effect and is:
- a `discount` that's large
- a `move` or `join` that leaves some diner on a tab whose discount is large, and higher than their tab had just before
- a `divide` that gives a share to a diner whose tab's discount is large, and higher than that of at least one diner who shared the dish just before
- a `pay` that fixes some share's price at a quote that's large, and higher than the discount on that share's tab. If it also has an excess, its `double_payment` review comes first
- any change that opens a closed tab, or joins it to an open one, if that tab's discount is then large. The review names all who are then on the tab as it's joined, even if that's nobody, beside any whom the rules above name

The change still takes effect, and its outcome is `sent_to_owner`. The review's `subject` is the change's id, and `held` is 0. It shows the highest `percent`, the `diners` who met the rule, and the `tabs` where they are now. For a `discount`, those are all who were then on the tab, and that tab as it's now joined. A review that names nobody also shows its own tab.

**Seatings and orders on a discounted tab that's open raise no review.** Nor is any change that the owner sends reported as a large discount.

### Decisions

| `matter` | `decision` |
|-|-|
| `cooked_then_canceled` | `remove` it from the bill, or `charge` for it |
| `canceled_then_cooked` | `acknowledge` the waste |
| `large_discount` | `acknowledge` it, which changes no bill |
| `double_payment`, `paid_then_canceled` | `refund` the money that's `held`, `keep` it as a tip, or `credit` it to some `diners` |

### Write-offs

A write-off covers each of its diners' shares on which something is owed now, and replies with its fields and that `amount`. Its `id` is formed like a change's, and its `reason` has 1 to 200 characters. Sent again, it does nothing and gives its first reply. It gets 409 `unknown_diner`, `nothing_owed`, or `id_reused` if a different write-off has that id.

- In every `sums`, a written-off share's `total` less `paid` is `written_off`, and its `balance` is 0, so its tab can close. Other shares and later orders are owed as usual.
- The share follows its diner, and is priced like any other. Its dish can be canceled, but not divided.
- Payments and credits still reach it, after all the other shares that they could go to. That money isn't an excess, and opens no tab. On a receipt, `still_owed` is what's unpaid of the share.

### Corrections

A correction replies with its fields, the payment's `by` and `amount`, and `was`, the method that it counted under until then. Its `id` is formed like a change's. Sent again, it does nothing and gives its first reply. It gets 409 `id_reused` if a different correction has that id, `unknown_payment` if no payment has that id (a credit isn't one), or `same_method`.

- The payment's whole amount and its id move to the same sender's row for the right method. A row that's left empty goes.
- A payment may be corrected again, even back to its first method, and the last correction stands.
- Its receipt still shows the method that was sent. Its amount, diners and sender can't be corrected.
- **Correct a payment before you cash up, if you can,** since a cash-up's report never changes. A later correction is taken, and is listed in the next report's `corrections`, but it changes no row of either report.

### Cash-ups

A period is all that reached the server since the last cash-up, whenever it was made, and the first includes all the data that was already stored. Open tabs and reviews don't prevent a cash-up. Its `id` is formed like a change's, and sent again, it does nothing and gives its first reply.

| Field | What it is |
|-|-|
| `id`, `number`, `closed` | The cash-ups are numbered from 1. `closed` has `by` and `at` |
| `takings`, `taken` | A row for each sender and `method`, with its `amount` and its `receipts` in order of arrival, and the rows' sum. An excess counts, and a credit doesn't |
| `late` | Those payments that were made before the last cash-up. They explain last night's extra cash |
| `sales` | How much `food`, `discount`, `service`, `total` and `written_off` have changed on all bills since the last cash-up. A late change to yesterday's dish counts today, so a figure may be negative |
| `refunded`, `tips` | What was held by the reviews that were decided as `refund` and as `keep` in the period |
| `write_offs` | The period's, each as it was first replied |
| `corrections` | Those made in the period, in order, each as it was first replied. A cash-up from before there were corrections has no such field |
| `canceled` | Each dish that a `cancel` took straight off the bill in the period, in order of arrival, with its `dish`, `name` and `price`, and `by`, who first sent that `cancel`. One that was already cooked goes to the owner as a review instead. A cash-up from before there was such a field doesn't have it, and cancellations from then aren't listed |
| `owed`, `held` | What's owed on all bills, and held by all open reviews, at the period's end |

Every report balances: its `owed` less `held` equals the last cash-up's (or 0), plus `total`, `refunded` and `tips`, less `written_off` and `taken`.

A report reads every dish that the café has ever sold, and other writes wait for a cash-up. With 300,000 dishes, that takes about 0.2 s.

## Running the tests

    stet test                       # This takes about a minute.
    stet test --thorough --scripts  # This tries more faults, and runs test/ on the built server.
    stet prove --thorough           # This proves the claims, and takes several minutes.

A change has to pass the last two. Each module's tests are beside it in src/, and their helpers are in src/cafe.tests. NOTES.md lists the rules that a change has to keep.

The tests include a plain model of an evening, which has late guests and offline batches and compares every outcome, line, receipt and report. There are also races between staff and simulated faults. The scripts in test/ run the largest tabs, and a history of 300,000 dishes and 15,000 corrections.

## What's proved, and what's only tested

SPEC.md makes three promises.

1. **Split bills always add up exactly to the whole tab.** This is proved.
2. **A late order follows its diner, and never changes a receipt already paid.** Both parts are proved.
3. **Two waiters canceling the same dish remove it only once.** This is proved. That the kitchen is told once is checked before every save.

A proof covers every input for which the call returns, and takes the store's word for how its tables and indexes work. The proofs stop at the edge of the service, so reading a request, signing in and writing a reply are only tested. The rest of this page has the details.

### Proved of every route

These are also checked again before each save.

- No receipt, kitchen ticket, write-off, correction, cash-up, or record of a merged change or a canceled dish is ever changed or removed. No tab, diner, dish or review is removed. The kitchen's feed still shows each ticket's tables, and whether it's cooked or closed, as they are now.
- A dish keeps the name, price, service rate and time that it was ordered with. Once it's cooked, canceled or upheld by the owner, it stays so.
- Once a payment has reached the server, each share that it paid keeps its diner, its price and that money, though the money goes to the owner if the dish is canceled. Until the payment arrives, a new discount or division still applies to those shares.
- In total, the money that's taken equals what's put on bills and what goes to the owner.
- A share that's written off stays so, and keeps its diner and its part of the dish.
- A new receipt is in the period that's still open, and each cash-up ends just that period.
- Only the owner takes cooked food off a bill, settles a dispute, writes off a debt, corrects a payment or decides a review. A review is decided once, and nothing else in it ever changes. A waiter can still discount cooked food, even by 100%. "Large discounts", above, says when that's reported.

### Proved of the code that does each job

- **Bills.** A tab has one bill for each diner who's on it now, and a bill has one line for each dish that its diner shares and that isn't canceled. A line's amounts are that share's, and its total, what's written off and its balance follow from them. The bills add up exactly to the whole tab, which is also worked out straight from the dishes.
- **Shares.** A diner has one share of a dish at most, and every satang of its price is in exactly one share. Each is within a satang of the part that was asked for, and none costs less than nothing or is paid more than it costs. A plate's discount and service charge are right to the nearest satang, and if all its shares get the same discount, they add up to the whole plate's.
- **Late orders.** An order is taken if its diners exist and have room. It's then on just their bills, on whichever tabs they're on now, and it changes no other dish and no receipt.
- **Moves, joins and divisions.** One that's applied leaves its diners or its shares where it said, and a seating, move or join puts nobody else on another tab. A move or a division with an earlier time than the last one changes nothing.
- **Discounts and closes.** A discount that isn't refused or superseded leaves its tab open, with that percent. A close is applied only if nothing is owed on its tab, and changes no other tab.
- **Refusals.** A change that's refused edits nothing.
- **Cancellations.** The first takes an uncooked dish off the bill, records it for the report with its name, price and sender, and sends the owner any money that was paid for it. A cooked one stays, isn't recorded, and the owner is asked. A second changes no dish, and records and asks nothing.
- **Payments.** Each new one in a batch that's saved gets a receipt in the open period, with its whole amount, its method and the batch's sender, whatever it names. The receipt's `diners` are as sent, and the money goes only to the diners and dishes that it names. If it names no dishes, it never goes to one that was ordered after it was taken, unless that dish is from the first release, which didn't save its time. Its receipt's lines are just what it put on each share, and with its excess they add up to its amount.
- **Quotes.** Each share that gets its first money from a payment is fixed at that payment's quote, or without one, at its tab's discount. If the amount covers all that its diners owe for its dishes at the quote, every share that it puts money on and that isn't written off is paid in full, and so stays paid whatever arrives later. A payment never changes a tab's discount or closes it.
- **Large discounts.** If any change from a waiter raises a seated diner's discount above the limit, an open review of that change names them. A waiter's large `discount` that takes effect has such a review at its own percent, even on an empty tab. If a waiter's change opens a closed tab, or joins it to an open one, and that tab's discount is then large, there's a review too, even if the tab is empty. It names everyone there, and its `percent` is at least that discount. For each kind of change, the review names just the diners who meet its rule or are on such a tab, and if there are any, the outcome is `sent_to_owner`. A change from the owner names nobody.
- **Decisions.** One that suits an open review is taken, though a credit may be refused. `remove` cancels the dish and `charge` upholds it. A later decision changes nothing.
- **Write-offs.** A new one that's taken writes off just those of its diners' shares that have a balance, and its `amount` is the sum of those balances. It changes no other share, and no receipt, tab or review. One whose id is in use changes nothing.
- **Corrections.** One changes no bill, receipt, review or cash-up. A new one is taken just if it gives a payment another method, and is saved with that payment's sender and amount and the method that it had. One that's refused, or whose id is in use, changes nothing.
- **Takings.** They list the id of each payment of the period once, and nothing else. Each id is in the row of its sender and its method, as last corrected when the report was made. Whatever has been corrected, a sender's rows together add up to their own payments in the period.
- **The rest of a report.** `owed`, and the running totals that `sales` is worked out from, are the sums of every share in the café as it's billed now.

### Checked before every save

These aren't proved, but a request that would break one saves nothing.

- Every receipt, including a credit's, adds up, pays only for its own diners, and has the amount and price of each share that it paid.
- Each excess, and the money for each canceled dish, is held by a review about that receipt or dish. A credit spends just what its review held.
- A disputed dish has one open review, and ends as the owner ruled.
- The kitchen hears of an order or a cancellation once, and a ticket is true when it's written.
- Each dish that's canceled uncooked is recorded once, and no other is. A cash-up lists as many as were recorded in its period.
- No change has two `large_discount` reviews.
- A cash-up's report balances. Each of its payments is in the row of its own sender and its method as last corrected, and each row's amount and `taken` add up. `GET /takings` uses the same code, but saves nothing and so isn't checked.
- A joined tab points straight to its main tab.

### Only tested

- **Access.** Tests cover who may use each route, and who may list and dismiss an owner.
- **Batches.** Tests cover that a change goes to the right job with its own time, quote and sender, and that the two rates in the settings are the ones that are used. They also cover that a change which is sent again is merged once, and that a batch survives crashes and retries.
- **Tabs.** Tests cover that a route shows the tab that was asked for, the order of its bills and lines, and when a move, join or division is refused. They also cover which of two discounts wins, when a late change or a payment opens a closed tab, and that a later edit supersedes a close.
- **Tickets.** Tests cover a ticket's `ordered_at` and `is_closed`.
- **Payments.** Tests cover that a payment goes to the oldest dishes first and to written-off shares last, and has an excess only when all that it could go to are paid.
- **Reviews.** Tests cover which decisions suit which review, and whom a credit reaches. For a large discount, they cover finding which prices a payment fixed, the review's `tabs`, its exact `percent` for the other kinds of change, and that none which names nobody is raised without cause.
- **Write-offs and corrections.** Tests cover when a write-off is refused, which refusal a correction gets, what a repeat of either replies, and that a new correction is stored after all the others.
- **Reports.** Tests cover the amounts in `GET /takings`, and the subtraction of the last cash-up's totals. They also cover `late`, `refunded`, `tips`, `held`, `write_offs`, `corrections`, which dishes are in `canceled`, and the order of each list.
