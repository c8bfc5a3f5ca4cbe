import format
import tasks
import server/scenarios { TestClient, kill, start, wait }
import ./cafe {
  apply_all, cancel, discount, divide, each_bill, open_reviews, order, outcomes, pay_quoting,
  with_fish,
}
import ./changes { Action, Change, Id, Order, Stamp }
import ./dish { Dish }
import ./money { Parts, Percent }
import ./state { Merged }

with scenarios

// Runs a scene in which Ann and Bo share a fish, and Bo has rice. They owe 11,000 and 13,200.
fn with_dinner(scene: fn(TestClient)) {
  cafe.with_guests(owner => {
    apply_all(owner, [order("fish", 20_000, "'ann':1,'bo':1"), order("rice", 2_000, "'bo':1")])
    scene(owner)
  })
}

test "partial payments go to the oldest dishes first" {
  with_dinner(owner => {
    apply_all(owner, [cafe.pay("p1", 15_000, "'ann','bo'")])
    expect each_bill(owner, "t1", "balance") == [0, 9_200]
    expect owner.get("/receipts/p1").json_at("lines.1") == cafe.quoted(
      "\{'diner':'bo','dish':'fish','name':'fish','charge':\{'food':10000,'discount':0,"
        + "'service':1000},'paid':4000,'still_owed':7000}"
    )

    apply_all(owner, [cafe.pay("p2", 9_200, "'bo'")])
    expect each_bill(owner, "t1", "paid") == [11_000, 13_200]
    expect owner.get("/tabs/t1").json_at("bills.1.receipts") == `["p1","p2"]`
  })
}

test "late edits change neither a receipt nor what it paid for" {
  with_dinner(owner => {
    apply_all(owner, [cafe.pay("p1", 11_000, "'ann'")])
    receipt = owner.get("/receipts/p1").body
    apply_all(owner, [cafe.move("m1", "ann", "t2"), discount("d1", "t2", 50)])
    expect each_bill(owner, "t2", "balance") == [0, 0]
    expect cafe.refusal(owner, divide("v1", "fish", "'ann':1")) == "already_paid"

    apply_all(owner, [order("beer", 10_000, "'ann':1")])
    expect each_bill(owner, "t2", "balance") == [5_500, 0]
    expect owner.get("/receipts/p1").body == receipt
  })
}

test "when two waiters take the same bill at once, the second payment goes to the owner" {
  with_dinner(owner => {
    waiters = [cafe.hire(owner, "nok", "waiter"), cafe.hire(owner, "dao", "waiter")]
    results = simulate(only: [], () => tasks.map_index(2, i => {
      outcomes(waiters[i], [cafe.pay("p{i}", 11_000, "'ann'")])[0]
    }))

    expect results.sorted() == ["applied", "sent_to_owner"]
    expect each_bill(owner, "t1", "balance") == [0, 13_200]
    expect open_reviews(owner).size == 1
      and owner.get("/reviews").int_at("reviews.0.held") == 11_000
  })
}

test "a late order doesn't hide a double payment that names its dishes" {
  with_dinner(owner => {
    apply_all(owner, [cafe.pay("p1", 11_000, "'ann'", "'fish'"), order("crab", 50_000, "'ann':1")])
    expect outcomes(owner, [cafe.pay("p2", 11_000, "'ann'", "'fish'")]) == ["sent_to_owner"]
    expect each_bill(owner, "t1", "balance") == [55_000, 13_200]
    expect open_reviews(owner) == ["double_payment p2"]
  })
}

test "a dish that's ordered later doesn't hide a double payment that arrives late" {
  with_dinner(owner => {
    apply_all(owner, [cafe.pay("p1", 11_000, "'ann'", minute: 10)])
    apply_all(owner, [order("crab", 50_000, "'ann':1", minute: 40)])
    expect outcomes(owner, [cafe.pay("p2", 11_000, "'ann'", minute: 11)]) == ["sent_to_owner"]
    expect each_bill(owner, "t1", "balance") == [55_000, 13_200]
    expect open_reviews(owner) == ["double_payment p2"]
  })
}

test "a late payment's receipt doesn't show a dish that was ordered after it was taken" {
  cafe.with_guests(owner => {
    apply_all(owner, [order("crab", 50_000, "'ann':1", minute: 40)])
    apply_all(owner, [
      order("fish", 10_000, "'ann':1"),
      cafe.pay("p1", 11_000, "'ann'", minute: 10),
    ])
    expect owner.get("/receipts/p1").text_at("lines.0.dish") == "fish"
    apply_all(owner, [divide("v1", "crab", "'ann':1,'bo':1", minute: 50)])
  })
}

test "a slow clock's payment reaches the dishes that it names, or the owner credits it" {
  cafe.with_guests(owner => {
    apply_all(owner, [order("fish", 10_000, "'ann':1,'bo':1", minute: 40)])
    sent = [cafe.pay("p1", 5_500, "'ann'", "'fish'"), cafe.pay("p2", 5_500, "'bo'")]
    expect outcomes(owner, sent) == ["applied", "sent_to_owner"]

    expect cafe.credit(owner, 1, "'bo'").status() == 200
    expect each_bill(owner, "t1", "balance") == [0, 0]
  })
}

test "an order that's dated far in the future can be paid for once it has arrived" {
  cafe.with_guests(owner => {
    apply_all(owner, [order("fish", 10_000, "'ann':1").made_at(cafe.far_future)])
    wait(2h)
    apply_all(owner, [cafe.pay("p1", 11_000, "'ann'").made_at(cafe.ten_o_clock)])
  })
}

test "a dish that was saved without its time is meant even by a payment from before its order" {
  (taken_at, ordered_at) = (Moment.from_ms(1), Moment.from_ms(5))
  fish = Order { name: "fish", price: 100, shares: Map<Id, Parts>.of_pairs([("ann", 1)]) }
  change = Change { id: "fish", at: ordered_at, action: format.Flat<Action>(:order(fish)) }
  sent = Signature { by: "nok", at: ordered_at }
  var state = State {}
  state.merged.put("fish", Merged { change, sent, outcome: :applied })
  state.dishes.put("fish", Dish(fish, 10, Stamp { at: Moment.epoch(), number: 1 }))

  payment = Pay { diners: Set<Id>.of(["ann"]), amount: 110, method: :cash }
  expect dishes_meant(state, payment, ["ann"], taken_at) == ["fish"]
}

test "money for a canceled dish goes to the owner, whichever arrives first" {
  with_dinner(owner => {
    var sent: List<cafe.Queued> = [cafe.pay("p1", 2_200, "'bo'", "'rice'"), cancel("c1", "rice")]
    if each(false, true) { sent.reverse() }
    expect outcomes(owner, sent) == ["applied", "sent_to_owner"]
    expect each_bill(owner, "t1", "balance") == [11_000, 11_000]
    expect owner.get("/reviews").int_at("reviews.0.held") == 2_200
  })
}

test "a disputed dish is paid for last" {
  with_dinner(owner => {
    cafe.cook(owner, "fish")
    _ = outcomes(owner, [cancel("c1", "fish"), cafe.pay("p1", 3_000, "'bo'")])
    expect cafe.decide(owner, 1, "remove").status() == 200
    expect each_bill(owner, "t1", "balance") == [0, 0]
    expect open_reviews(owner) == ["paid_then_canceled fish"]
    expect owner.get("/reviews").int_at("reviews.0.held") == 800
  })
}

test "a payment needs an amount and a diner" {
  with_dinner(owner => {
    expect cafe.send(owner, [cafe.pay("p1", 0, "'ann'")]).status() == 400
    expect cafe.send(owner, [cafe.pay("p1", 1, "")]).status() == 400
    expect owner.get("/receipts/p1").status() == 404
  })
}

test "a payment that names a refused dish is taken, and the owner holds what's left" {
  cafe.with_guests(owner => {
    nok = cafe.hire(owner, "nok", "waiter")
    payment = cafe.pay("p1", 22_000, "'ann'", "'beer','rice'", minute: 2)
    sent = [order("beer", 10_000, "'ann':1"), order("rice", 10_000, "'nobody':1", 1), payment]
    expect outcomes(nok, sent) == ["applied", "refused", "sent_to_owner"]
    expect each_bill(nok, "t1", "paid") == [11_000, 0]
    expect open_reviews(owner) == ["double_payment p1"]
    expect owner.get("/reviews").int_at("reviews.0.held") == 11_000

    report = owner.get("/takings")
    expect cafe.rows_of(report) == ["nok cash 22000 p1"]
    expect ["taken", "owed", "held"].map(it => report.int_at(it)) == [22_000, 0, 11_000]

    apply_all(nok, [order("rice", 10_000, "'ann':1", 1)])
    expect cafe.send(nok, [payment]).json_at("results.0.is_repeat") == "true"
    expect each_bill(nok, "t1", "balance") == [11_000, 0]

    expect cafe.credit(owner, 1, "'ann'").status() == 200
    expect each_bill(nok, "t1", "balance") == [0, 0]
  })
}

test "a payment passes over unknown dishes and diners, who get none of it when they arrive" {
  cafe.with_guests(owner => {
    nok = cafe.hire(owner, "nok", "waiter")
    apply_all(nok, [order("rice", 20_000, "'bo':1")])
    expect outcomes(nok, [cafe.pay("p1", 5_000, "'bo'", "'soup'", 1)]) == ["sent_to_owner"]
    expect each_bill(nok, "t1", "balance") == [0, 22_000]

    sent = [cafe.pay("p2", 33_000, "'bo','di'", minute: 2), pay_quoting("p3", 7_000, "'di'", 50, 3)]
    expect outcomes(nok, sent) == ["sent_to_owner", "sent_to_owner"]
    ids = ["p1", "p2", "p3"]
    receipts = ids.map(id => nok.get("/receipts/{id}"))
    expect receipts.map(it => it.int_at("excess")) == [5_000, 11_000, 7_000]
    expect receipts.map(it => it.int_at("lines.size")) == [0, 1, 0]
    expect receipts[1].json_at("diners") == `["bo","di"]`
    expect open_reviews(owner) == ids.map(id => "double_payment {id}")

    reviews = owner.get("/reviews")
    expect reviews.json_at("reviews.1.diners") == `["bo","di"]`
    expect reviews.json_at("reviews.1.tabs") == `["t1"]`
    expect reviews.json_at("reviews.2.tabs") == "[]"

    report = cafe.cash_up(owner, "mon")
    expect ["taken", "sales.total", "owed", "held"].map(it => report.int_at(it))
      == [45_000, 22_000, 0, 23_000]
    expect cafe.decide(owner, 3, "refund").status() == 200

    apply_all(nok, [cafe.seat("di", "t2", 4), order("beer", 10_000, "'di':1", 5)])
    expect each_bill(nok, "t2", "balance") == [0, 11_000]
    expect ids.map(id => nok.get("/receipts/{id}").body) == receipts.map(it => it.body)
  })
}

test "a guest who paid in full at half price owes nothing, though a later move arrives first" {
  cafe.with_guests(owner => {
    apply_all(owner, [order("fish", 100_000, "'ann':1"), discount("d1", "t1", 50)])
    var sent: List<cafe.Queued> = [
      cafe.move("m1", "ann", "t2", minute: 10),
      pay_quoting("p1", 55_000, "'ann'", 50),
    ]
    if each(false, true) { sent.reverse() }
    apply_all(owner, sent)

    tab = owner.get("/tabs/t2")
    expect tab.json_at("bills.0.lines.0.sums") == cafe.quoted(
      "\{'food':100000,'discount':50000,'service':5000,'total':55000,'paid':55000,"
        + "'written_off':0,'balance':0}"
    )
    expect tab.int_at("discount_percent") == 0
    expect owner.get("/receipts/p1").int_at("excess") == 0
  })
}

test "a quote is honored before its discount has arrived" {
  with_fish((owner, nok) => {
    apply_all(nok, [pay_quoting("p1", 99_000, "'ann'", 10, minute: 50)])
    expect each_bill(nok, "t1", "balance") == [0, 0]
    apply_all(nok, [discount("d1", "t1", 10)])
    expect each_bill(nok, "t1", "balance") == [0, 0]
    apply_all(nok, [cafe.close("c1", "t1", minute: 55)])
    expect open_reviews(owner).is_empty()
  })
}

test "a later discount that arrives first makes no excess of a payment that quotes 0" {
  with_fish((owner, nok) => {
    apply_all(nok, [discount("d1", "t1", 20, minute: 10), pay_quoting("p1", 110_000, "'ann'", 0)])
    expect each_bill(nok, "t1", "paid") == [110_000, 0]
    expect open_reviews(owner).is_empty()
  })
}

test "a payment with no quote gets the discount in force when it arrives" {
  with_fish((owner, nok) => {
    sent = [discount("d1", "t1", 20, minute: 10), cafe.pay("p1", 110_000, "'ann'")]
    expect outcomes(nok, sent) == ["applied", "sent_to_owner"]
    expect each_bill(nok, "t1", "paid") == [88_000, 0]
    expect owner.get("/reviews").int_at("reviews.0.held") == 22_000
  })
}

test "a quote prices only the shares that get their first money from its payment" {
  with_fish((_, nok) => {
    apply_all(nok, [order("rice", 20_000, "'ann':1"), pay_quoting("p1", 50_000, "'ann'", 10)])
    (tab, receipt) = (nok.get("/tabs/t1"), nok.get("/receipts/p1").body)
    expect tab.int_at("bills.0.lines.0.sums.total") == 99_000
    expect tab.int_at("bills.0.lines.0.sums.balance") == 49_000
    expect tab.int_at("bills.0.lines.1.sums.total") == 22_000

    apply_all(nok, [pay_quoting("p2", 66_600, "'ann'", 20)])
    second = nok.get("/receipts/p2")
    expect second.int_at("lines.0.paid") == 49_000 and second.int_at("lines.1.paid") == 17_600
    expect each_bill(nok, "t1", "total") == [116_600, 0]
    expect each_bill(nok, "t1", "balance") == [0, 0]
    expect nok.get("/receipts/p1").body == receipt
  })
}

test "a share that's free at the quote gets no money, and still follows its tab" {
  with_fish((owner, nok) => {
    expect outcomes(nok, [pay_quoting("p1", 1, "'ann'", 100)]) == ["sent_to_owner"]
    expect each_bill(nok, "t1", "balance") == [110_000, 0]
    expect open_reviews(owner) == ["double_payment p1"]
  })
}

test "a late quote opens a closed tab only if it leaves a debt, and supersedes no close" {
  owed = each(0, 60_000)
  with_fish((owner, nok) => {
    apply_all(owner, [discount("d1", "t1", 100), cafe.close("c1", "t1", minute: 10)])
    expect outcomes(nok, [pay_quoting("p1", 110_000 - owed, "'ann'", 0, minute: 30)])
      == [if owed > 0 { "sent_to_owner" } else { "applied" }]
    expect each_bill(nok, "t1", "balance") == [owed, 0]
    expect nok.get("/tabs/t1").json_at("is_open") == "{owed > 0}"
    if owed > 0 {
      apply_all(nok, [
        cafe.pay("p2", owed, "'ann'", minute: 40),
        cafe.close("c2", "t1", minute: 20),
      ])
    }
  })
}

test "a quote that isn't a whole number from 0 to 100 fails its batch" {
  with_fish((_, nok) => {
    for quote in ["101", "-1", "12.5", `"10"`, "true", "null"] {
      sent = [cafe.pay("p1", 1, "'ann'"), cafe.pay("p2", 1, "'ann'").with_quote(quote)]
      expect cafe.send(nok, sent).status() == 400
    }

    expect nok.get("/receipts/p1").status() == 404
  })
}

test "a payment is a repeat only if its quote is the same" {
  versions = [
    cafe.pay("p1", 1, "'ann'"),
    pay_quoting("p1", 1, "'ann'", 0),
    pay_quoting("p1", 1, "'ann'", 10),
  ]

  first = versions[each(0..3)]
  with_fish((_, nok) => {
    apply_all(nok, [first])
    kill()
    start([])
    for version in versions {
      reply = cafe.send(nok, [version])
      if version == first {
        expect reply.json_at("results.0.is_repeat") == "true"
      } else {
        expect reply.status() == 409 and reply.text_at("error") == "id_reused"
      }
    }
  })
}

type Tab = Int where 1 <= it <= 3
type Minute = Int where 0 <= it <= 4
type Price = Int where 100 <= it <= 1_000_000
type Edit = discount(Tab, Percent) | move_ann(Tab) | move_bo(Tab) | join(Tab, Tab)

// At 100% there's nothing to pay, and a payment can't be 0.
type PayableQuote = Int where 0 <= it < 100

fn Edit.change(self, id: Str, minute: Minute) -> cafe.Queued {
  match self {
    :discount(tab, percent) => discount(id, "t{tab}", percent, minute)
    :move_ann(tab) => cafe.move(id, "ann", "t{tab}", minute)
    :move_bo(tab) => cafe.move(id, "bo", "t{tab}", minute)
    :join(tab, into) => cafe.join(id, "t{tab}", "t{into}", minute)
  }
}

// One of the sums of each of Ann's lines and then Bo's, wherever they are now.
fn each_share(waiter: TestClient, sum: Str) -> List<Int> {
  ["ann", "bo"].flat_map(diner => {
    tab = waiter.get("/diners/{diner}/tab")
    bill = if tab.text_at("bills.0.diner") == diner { "bills.0" } else { "bills.1" }
    cafe.items(tab, "{bill}.lines").map(it => it.int_at("sums.{sum}"))
  })
}

test "a share that rounds to nothing at the quote gets no money, and still follows its tab" {
  cafe.with_guests(owner => {
    apply_all(owner, [order("fish", 100, "'ann':2,'bo':1"), order("rice", 100, "'bo':1")])
    apply_all(owner, [pay_quoting("p1", 2, "'ann','bo'", 99)])
    expect each_share(owner, "paid") == [1, 0, 1]
    expect each_share(owner, "balance") == [0, 37, 0]
  })
}

test "guests who pay what they were quoted owe nothing, whatever arrives before or after" (
  quote: PayableQuote,
  prices: [Price; 2],
  edits: [(Edit, Minute); 8],
  place: u8,
) {
  cafe.with_guests(owner => {
    apply_all(owner, [cafe.open_tab("t3"), discount("d1", "t1", quote)])
    apply_all(owner, [
      order("fish", prices[0], "'ann':2,'bo':1"),
      order("rice", prices[1], "'bo':1"),
    ])
    quoted = each_share(owner, "total")
    total = quoted.sum()

    var sent = List.filled_by(edits.size, i => edits[i].0.change("e{i}", edits[i].1))
    sent.insert(
      Int(place) % (edits.size + 1),
      pay_quoting("p1", total, "'ann','bo'", quote, minute: 2),
    )
    _ = outcomes(owner, sent)

    expect owner.get("/receipts/p1").int_at("excess") == 0
    expect each_share(owner, "paid") == quoted
    for i, owed in each_share(owner, "balance") {
      if quoted[i] > 0 { expect owed == 0 }  // A share that got no money still follows its tab.
    }

    for tab in ["t1", "t2", "t3"] { _ = each_bill(owner, tab, "balance") }  // The bills add up.
  })
}
