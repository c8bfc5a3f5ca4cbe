import server/scenarios
import ./cafe { apply_all, change, cook, divide, hire, join, move, order, tickets, with_guests }

with scenarios

test "the kitchen hears of a dish once, whatever happens to its tab" {
  with_guests(owner => {
    lek = hire(owner, "lek", "cook")
    fish = order("fish", 10_000, "'ann':1")
    apply_all(owner, [fish, order("rice", 2_000, "'bo':1")])
    apply_all(owner, [fish, move("m1", "ann", "t2"), join("j1", "t1", "t2")])
    apply_all(owner, [divide("d1", "fish", "'ann':1,'bo':1")])
    cook(lek, "fish")
    cook(lek, "fish")
    expect tickets(lek) == ["new fish", "new rice"]
    expect tickets(lek, after: 1) == ["new rice"]
    expect tickets(lek, after: 2).is_empty()
    expect lek.get("/kitchen?after=3").status() == 409
    expect lek.post("/dishes/soup/cooked", "").status() == 404
  })
}

test "a ticket has the note, and the tables where its diners sit now" {
  with_guests(owner => {
    fields = "'name':'ส้มตำ','note':'no peanuts','price':8000,'shares':\{'ann':1,'bo':1}"
    apply_all(owner, [change("salad", "order", fields), move("m1", "ann", "t2")])
    feed = owner.get("/kitchen")
    expect feed.text_at("tickets.0.name") == "ส้มตำ"
    expect feed.text_at("tickets.0.note") == "no peanuts"
    expect feed.json_at("tickets.0.tables") == `["table t2","table t1"]`
  })
}

test "a long feed comes in pages" {
  with_guests(owner => {
    apply_all(owner, List.filled_by(200, i => order("tea{i}", 3_000, "'ann':1")))
    apply_all(owner, [order("fish", 10_000, "'bo':1")])
    expect owner.get("/kitchen").int_at("next") == 200
    expect tickets(owner, after: 200) == ["new fish"]
  })
}
