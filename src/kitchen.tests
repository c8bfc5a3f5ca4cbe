import format
import server/scenarios { TestClient }
import ./cafe { apply_all, change, cook, divide, hire, join, move, order, tickets, with_guests }
import ./changes { Action, Change, Id, Order, Stamp }
import ./money { Parts }
import ./state { Diner, Merged, Tab }

with scenarios

test "the kitchen hears of a dish once, whatever happens to its tab" {
  with_guests(owner => {
    lek = hire(owner, "lek", "cook")
    fish = order("fish", 10_000, "'ann':1")
    apply_all(owner, [fish, order("rice", 2_000, "'bo':1")])
    apply_all(owner, [fish, move("m1", "ann", "t2"), join("j1", "t1", "t2")])
    apply_all(owner, [divide("d1", "fish", "'ann':1,'bo':1")])
    cook(lek, "fish")
    cook(lek, "fish")
    expect tickets(lek) == ["new fish", "new rice"]
    expect tickets(lek, after: 1) == ["new rice"]
    expect tickets(lek, after: 2).is_empty()
    expect lek.get("/kitchen?after=3").status() == 409
    expect lek.post("/dishes/soup/cooked", "").status() == 404
  })
}

test "a ticket has the note, and the tables where its diners sit now" {
  with_guests(owner => {
    fields = "'name':'ส้มตำ','note':'no peanuts','price':8000,'shares':\{'ann':1,'bo':1}"
    apply_all(owner, [change("salad", "order", fields), move("m1", "ann", "t2")])
    feed = owner.get("/kitchen")
    expect feed.text_at("tickets.0.name") == "ส้มตำ"
    expect feed.text_at("tickets.0.note") == "no peanuts"
    expect feed.json_at("tickets.0.tables") == `["table t2","table t1"]`
  })
}

// Each ticket's `is_closed`.
fn closed(cook: TestClient) -> List<Bool> {
  cafe.items(cook.get("/kitchen"), "tickets").map(it => it.json_at("is_closed") == "true")
}

test "a ticket says when its dish was ordered, and whether all its diners' tabs are closed now" {
  with_guests(owner => {
    nok = hire(owner, "nok", "waiter")
    apply_all(nok, [
      cafe.open_tab("t3"),
      cafe.seat("ivy", "t3"),
      order("crab", 50_000, "'ivy':1").made_at("2027-01-07T19:05:00+07:00"),
      cafe.pay("p1", 55_000, "'ivy'", minute: 1),
      cafe.close("c1", "t3", 2),
    ])
    expect tickets(nok) == ["new crab"] and closed(nok) == [true]
    expect nok.get("/kitchen").text_at("tickets.0.ordered_at") == "2027-01-07T12:05:00Z"

    apply_all(nok, [order("rice", 20_000, "'ivy':1,'cy':1", 3)])
    expect closed(nok) == [false, false]
    apply_all(nok, [cafe.pay("p2", 11_000, "'ivy'", minute: 4), cafe.close("c2", "t3", 5)])
    expect closed(nok) == [true, false]

    apply_all(nok, [join("j1", "t3", "t1", 6)])
    expect closed(nok) == [false, false]
  })
}

test "both of a dish's tickets have the time of its order, which is no later than its arrival" {
  with_guests(owner => {
    future = order("fish", 10_000, "'ann':1").made_at(cafe.far_future)
    apply_all(owner, [future])
    apply_all(owner, [cafe.cancel("c1", "fish")])
    feed = owner.get("/kitchen")
    expect feed.text_at("tickets.0.ordered_at").starts_with("2027-03-01T09:00:0")
    expect feed.text_at("tickets.1.ordered_at") == feed.text_at("tickets.0.ordered_at")
  })
}

test "an order from the first moment of the calendar doesn't break the feed" {
  with_guests(owner => {
    ancient = order("fish", 1, "'ann':1").made_at("0000-01-01T00:00:00+07:00")
    apply_all(owner, [ancient])
    expect owner.get("/kitchen").text_at("tickets.0.ordered_at") == "0000-01-01T00:00:00Z"
  })
}

test "a dish that was saved without its time has its order's on its ticket" {
  (made, sent) = (Moment.from_ms(5), Signature { by: "nok", at: Moment.from_ms(9) })
  fish = Order { name: "fish", price: 100, shares: Map<Id, Parts>.of_pairs([("ann", 1)]) }
  merged = Change { id: "fish", at: made, action: format.Flat<Action>(:order(fish)) }
  var state = State {}
  state.merged.put("fish", Merged { change: merged, sent, outcome: :applied })
  state.tabs.put("t1", Tab { table: "1", main: "t1" })
  state.diners.put("ann", Diner { name: "Ann", tab: "t1", number: 0 })
  state.dishes.put("fish", Dish(fish, 10, Stamp { at: Moment.epoch(), number: 1 }))
  expect view(state, 1, Ticket { dish: "fish", news: :new }).ordered_at.moment() == made
}

test "a long feed comes in pages" {
  with_guests(owner => {
    apply_all(owner, List.filled_by(200, i => order("tea{i}", 3_000, "'ann':1")))
    apply_all(owner, [order("fish", 10_000, "'bo':1")])
    expect owner.get("/kitchen").int_at("next") == 200
    expect tickets(owner, after: 200) == ["new fish"]
  })
}
