# Beach Café Shared Tabs

An HTTP service that merges waiters' offline changes to one café's tabs. It follows each dish through moves, joined tables, split bills and partial payments, tells the kitchen what's new or canceled, and sends double payments and cancellations of cooked food to the owner.

## Running it

    stet build
    OWNER_NAME=owner OWNER_PASSWORD='a long password' tmp/main

`OWNER_NAME` and `OWNER_PASSWORD` make the owner's account on the first start. The other settings are `SERVICE_PERCENT` (10), `HOST` (127.0.0.1), `PORT` (8080), `DATA` (the folder data/), and `HOSTS`, the names that a deployed server answers to.

All money is in satang, so 10000 is 100 baht. Here Ann and Bo share a fish, and Ann pays for her two thirds:

```sh
TOKEN=$(curl -s 127.0.0.1:8080/login --json '{"name":"owner","password":"a long password"}' |
  sed 's/.*"token":"\([^"]*\)".*/\1/')
api() { path=$1; shift; curl -s "127.0.0.1:8080$path" -H "Authorization: Bearer $TOKEN" "$@"; echo; }

api /staff --json '{"name":"nok","password":"another long one","job":"waiter"}'
api /sync --json '{"changes":[
  {"id":"t7",  "at":"2027-01-07T19:00:00+07:00","type":"open_tab","table":"7"},
  {"id":"ann", "at":"2027-01-07T19:01:00+07:00","type":"seat","tab":"t7","name":"Ann"},
  {"id":"bo",  "at":"2027-01-07T19:01:00+07:00","type":"seat","tab":"t7","name":"Bo"},
  {"id":"fish","at":"2027-01-07T19:05:00+07:00","type":"order","name":"ปลาเผา","price":30000,"shares":{"ann":2,"bo":1}},
  {"id":"p1",  "at":"2027-01-07T20:00:00+07:00","type":"pay","diners":["ann"],"dishes":["fish"],"amount":22000,"method":"cash"}
]}'
api /tabs/t7      # The total is 33000, and Bo still owes 11000.
api /receipts/p1
api /kitchen
```

## Routes

A waiter may do all that a cook may, and the owner all that a waiter may. If a list of tabs or reviews has a `next`, it goes on at `?from=NEXT`.

| Who | Route | What it does |
|-|-|-|
| anyone | `POST /login` | Takes `name` and `password`, and gives a bearer `token` |
| cook | `POST /logout`, `POST /password` | The second takes `old_password` and `password` |
| cook | `GET /kitchen?after=N` | The tickets after number N, each `new` or `canceled`. Send its `next` as the next N |
| cook | `POST /dishes/:id/cooked` | Says that a dish is on the fire, and too late to cancel |
| waiter | `POST /sync` | Merges up to 200 `changes` |
| waiter | `GET /tabs` | The open tabs |
| waiter | `GET /tabs/:id`, `GET /diners/:id/tab` | A tab as it is now, with each diner's bill |
| waiter | `GET /receipts/:id` | A receipt |
| owner | `GET /reviews` | What the owner has to decide, or with `?status=decided`, has decided |
| owner | `POST /reviews/:id` | Takes a `decision`, as below |
| owner | `GET /staff`, `POST /staff`, `DELETE /staff/:id` | Lists, hires and dismisses. A `job` is `waiter` or `cook` |

### Changes

A device queues its changes, and sends them in order until it gets a reply. Each has an `id` that's unique in the café, such as a UUID, the time `at` which it was made, and a `type`. A tab, diner, dish or receipt has the id of the change that made it, so a device can name it while it's still offline.

| `type` | Fields |
|-|-|
| `open_tab` | `table` |
| `seat` | `tab`, `name` |
| `move` | `diner`, `tab` |
| `join` | `tab`, `into` |
| `discount` | `tab`, `percent` |
| `order` | `name`, `price`, `shares`, and perhaps a `note`. It's one plate, so two beers are two orders |
| `divide` | `dish`, `shares` |
| `cancel` | `dish` |
| `pay` | `diners`, `amount`, `method` (`cash`, `card` or `transfer`), and perhaps `dishes`. Send those if you can, or a double payment may be taken as paying for a later order |
| `close` | `tab` |

The reply has an `outcome` for each: `applied`, `unchanged` (someone had done it already), `superseded` (a later edit stands), `sent_to_owner` or `refused`. A change that was merged before isn't merged again, and gets its first outcome with `is_repeat`. A refused one does nothing and may be sent again. Its `reason` is `unknown_tab`, `unknown_diner`, `unknown_dish`, `dish_canceled`, `already_paid`, `unpaid`, `tab_full` or `bill_full`.

A 4xx saves none of the batch. It's 400 for a malformed change, 409 `id_reused` for an id that another change has, and 413 or 422 for too much work at once, in which case send fewer.

### Decisions

| `matter` | `decision` |
|-|-|
| `cooked_then_canceled` | `remove` it from the bill, or `charge` for it |
| `canceled_then_cooked` | `acknowledge` the waste |
| `double_payment`, `paid_then_canceled` | `refund` the money that's `held`, `keep` it as a tip, or `credit` it to some `diners` |

## What's proved, and what isn't

**Proved,** for every input:
- A tab's sums are exactly those of its bills, and a bill's those of its lines. Finding the right diners and lines is only tested.
- Every satang of a dish's price is in exactly one share. If all its shares get the same discount, they add up to the food, discount and service charge of the whole plate.
- A plate's discount and service charge are right to the nearest satang. Its price is cut into slices that are each within a satang of their exact part, and none costs less than nothing.
- No share is paid more than it costs, and once it has money on it, its tab's discount no longer changes that cost.
- No route changes or removes a receipt, a kitchen ticket or the record of a merged change.
- A waiter's cancellation does nothing to a dish that was canceled before, and never takes a cooked one off the bill. Telling the kitchen and the owner isn't part of that proof.
- A change that's refused edits nothing.

**Checked before every save,** and not proved: each satang taken is on a bill or with the owner, what's been paid for keeps its diner and price, a canceled dish stays canceled, the kitchen hears of an order or a cancellation once, and only the owner removes cooked food or decides a review.

**Only tested:** that late edits reach the right diner and tab, which of two edits wins, which dishes a payment goes to, who may use each route, and that a batch survives crashes and retries. The tests include a plain model of an evening, simulated faults, and the largest tabs on the built server.
