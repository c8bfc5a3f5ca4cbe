import server/scenarios { TestClient, wait }
import ./cafe { apply_all, discount, each_bill, open_tab, order, outcomes, refusal, with_guests }

with scenarios

fn guests_at(waiter: TestClient, tab: Str) -> List<Text> {
  cafe.items(waiter.get("/tabs/{tab}"), "bills").map(it => it.text_at("diner"))
}

test "a late change follows its tab through joins" {
  with_guests(owner => {
    apply_all(owner, [open_tab("t3"), cafe.join("j1", "t1", "t2"), cafe.join("j2", "t2", "t3")])
    apply_all(owner, [cafe.seat("di", "t1")])
    expect owner.get("/tabs/t1").text_at("id") == "t3"
    expect guests_at(owner, "t3") == ["ann", "bo", "cy", "di"]
  })
}

test "two waiters who join the same tabs in opposite directions make one tab" {
  with_guests(owner => {
    joins = [cafe.join("j1", "t1", "t2"), cafe.join("j2", "t2", "t1"), cafe.join("j3", "t1", "t1")]
    expect outcomes(owner, joins) == ["applied", "unchanged", "unchanged"]
    expect guests_at(owner, "t1") == ["ann", "bo", "cy"]
  })
}

test "the move that was made last wins, and a tie goes to the one that arrives last" {
  with_guests(owner => {
    apply_all(owner, [open_tab("t3"), cafe.move("m1", "ann", "t2", minute: 20)])
    expect outcomes(owner, [cafe.move("m2", "ann", "t3", minute: 10)]) == ["superseded"]
    expect guests_at(owner, "t2") == ["ann", "cy"]

    apply_all(owner, [cafe.move("m3", "ann", "t3", minute: 20)])
    expect guests_at(owner, "t3") == ["ann"] and guests_at(owner, "t2") == ["cy"]
  })
}

test "a move that's dated far in the future doesn't overrule later ones" {
  with_guests(owner => {
    apply_all(owner, [cafe.move("m1", "ann", "t2").made_at(cafe.far_future)])
    wait(2h)
    apply_all(owner, [cafe.move("m2", "ann", "t1").made_at(cafe.ten_o_clock)])
    expect guests_at(owner, "t1") == ["ann", "bo"]
  })
}

test "a change that names something unknown is refused alone, and may be sent again" {
  with_guests(owner => {
    early = cafe.seat("di", "t3")
    expect outcomes(owner, [early, open_tab("t3"), early]) == ["refused", "applied", "applied"]
    expect refusal(owner, cafe.move("m1", "nobody", "t1")) == "unknown_diner"
    expect refusal(owner, cafe.move("m1", "ann", "nowhere")) == "unknown_tab"
    expect refusal(owner, cafe.join("j1", "t1", "nowhere")) == "unknown_tab"
    expect owner.get("/tabs/nowhere").status() == 404
  })
}

test "a tab has at most 100 diners and 100 tables" {
  with_guests(owner => {
    apply_all(owner, List.filled_by(98, i => cafe.seat("guest{i}", "t1")))
    expect refusal(owner, cafe.seat("di", "t1")) == "tab_full"
    expect refusal(owner, cafe.move("m1", "cy", "t1")) == "tab_full"
    expect refusal(owner, cafe.join("j1", "t2", "t1")) == "tab_full"

    apply_all(owner, List.filled_by(100, i => open_tab("extra{i}")))
    apply_all(owner, List.filled_by(99, i => cafe.join("join{i}", "extra{i}", "t1")))
    apply_all(owner, [cafe.move("m2", "ann", "extra0")])
    expect refusal(owner, cafe.join("j2", "extra99", "t1")) == "tab_full"
  })
}

test "a discount comes off before the service charge, and the last one made wins" {
  with_guests(owner => {
    apply_all(owner, [order("fish", 20_000, "'ann':1"), discount("d1", "t1", 15, minute: 20)])
    expect outcomes(owner, [discount("d2", "t1", 50, minute: 10)]) == ["superseded"]
    expect each_bill(owner, "t1", "discount") == [3_000, 0]
    expect each_bill(owner, "t1", "total") == [18_700, 0]

    apply_all(owner, [discount("d3", "t1", 0, minute: 30)])
    expect each_bill(owner, "t1", "total") == [22_000, 0]
  })
}

test "a joined tab has the later discount, in whatever order the changes arrive" {
  var sent: List<cafe.Queued> = [
    discount("d1", "t1", 50, minute: 20),
    discount("d2", "t2", 10, minute: 10),
  ]
  if each(false, true) { sent.reverse() }
  sent.insert(each(0..3), each(cafe.join("j1", "t1", "t2"), cafe.join("j1", "t2", "t1")))
  with_guests(owner => {
    _ = outcomes(owner, sent)
    apply_all(owner, [order("fish", 10_000, "'cy':1")])
    expect each_bill(owner, "t2", "total") == [0, 0, 5_500]
  })
}

test "a guest who moves takes their share to the new tab's discount" {
  with_guests(owner => {
    apply_all(owner, [order("fish", 20_000, "'ann':1,'bo':1"), discount("d1", "t2", 50)])
    apply_all(owner, [cafe.move("m1", "bo", "t2")])
    expect each_bill(owner, "t1", "total") == [11_000]
    expect each_bill(owner, "t2", "total") == [5_500, 0]
  })
}

fn open_tabs(waiter: TestClient) -> List<Text> {
  cafe.items(waiter.get("/tabs"), "tabs").map(it => it.text_at("id"))
}

test "a tab closes only when it's paid, and a late order opens it again" {
  with_guests(owner => {
    apply_all(owner, [order("fish", 10_000, "'ann':1"), cafe.pay("p1", 10_999, "'ann'")])
    expect refusal(owner, cafe.close("c1", "t1")) == "unpaid"

    apply_all(owner, [cafe.pay("p2", 1, "'ann'"), cafe.close("c1", "t1")])
    expect outcomes(owner, [cafe.close("c2", "t1")]) == ["unchanged"]
    expect open_tabs(owner) == ["t2"]

    apply_all(owner, [order("beer", 9_000, "'ann':1")])
    expect open_tabs(owner) == ["t1", "t2"]
  })
}

test "a close that arrives late doesn't hide guests who have come since" {
  since = each(cafe.seat("di", "t1", minute: 30), cafe.join("j1", "t1", "t2", minute: 30))
  with_guests(owner => {
    apply_all(owner, [since])
    listed = open_tabs(owner)
    expect outcomes(owner, [cafe.close("c1", "t1", minute: 10)]) == ["superseded"]
    expect open_tabs(owner) == listed
    apply_all(owner, [cafe.close("c2", "t1", minute: 30)])
  })
}

// The model's tabs are seldom paid up, so this tries each kind of edit on one that owes nothing.
test "an edit that's made after a close leaves its tab open, in whatever order they arrive" {
  later = each(
    cafe.seat("later", "t1", minute: 30),
    cafe.move("later", "cy", "t1", minute: 30),
    cafe.join("later", "t3", "t1", minute: 30),
    discount("later", "t1", 10, minute: 30),
    order("later", 0, "'ann':1", minute: 30),
    cafe.divide("later", "water", "'ann':1", minute: 30),
  )

  var sent: List<cafe.Queued> = [cafe.close("c1", "t1", minute: 20), later]
  if each(false, true) { sent.reverse() }
  earlier = each(cafe.seat("di", "t1", minute: 10), cafe.join("j1", "t1", "t2", minute: 10))
  sent.insert(each(0..3), earlier)
  with_guests(owner => {
    apply_all(owner, [open_tab("t3"), order("water", 0, "'cy':1")])
    expect not outcomes(owner, sent).has("refused")
    expect open_tabs(owner).has(owner.get("/tabs/t1").text_at("id"))
  })
}

test "joined tabs are listed once, and a diner leads to their tab" {
  with_guests(owner => {
    apply_all(owner, [cafe.close("c1", "t2"), cafe.join("j1", "t1", "t2")])
    expect open_tabs(owner) == ["t2"]
    expect owner.get("/diners/ann/tab").text_at("id") == "t2"
    expect owner.get("/diners/nobody/tab").status() == 404
  })
}

test "no late change leaves a debt on a closed tab" {
  late = each(
    cafe.move("late", "cy", "t1"),
    cafe.join("late", "t2", "t1"),
    cafe.divide("late", "crab", "'ann':1"),
    discount("late", "t1", 0, minute: 1),
  )

  with_guests(owner => {
    apply_all(owner, [order("fish", 10_000, "'ann':1"), order("crab", 10_000, "'cy':1")])
    apply_all(owner, [discount("d1", "t1", 100), cafe.close("c1", "t1"), late])
    expect open_tabs(owner).has("t1")
  })
}

test "the open tabs are listed in pages, in the order of their ids" {
  ids = List.filled_by(201, i => "t{(i + 1).zero_pad(3)}")
  cafe.with_server(() => {
    owner = cafe.log_in("owner")
    for batch in ids.reversed().chunks(200) { apply_all(owner, batch.map(id => open_tab(id))) }
    expect open_tabs(owner) == ids[..200]

    rest = owner.get("/tabs?from={owner.get("/tabs").text_at("next")}")
    expect cafe.items(rest, "tabs").map(it => it.text_at("id")) == ["t201"]
    expect not rest.contains("next")
  })
}

test "joined tabs keep their own tables, on the bills and on the kitchen's tickets" {
  cafe.with_server(() => {
    owner = cafe.log_in("owner")
    apply_all(owner, [
      cafe.change("A", "open_tab", "'table':'7'"),
      cafe.change("B", "open_tab", "'table':'8'", 1),
      cafe.seat("ann", "A", 2),
      cafe.seat("bo", "B", 3),
      order("fish", 30_000, "'ann':2,'bo':1", 4),
      cafe.join("j1", "A", "B", 5),
    ])

    tab = owner.get("/tabs/A")
    expect tab.text_at("id") == "B" and tab.text_at("table") == "8"
    expect tab.json_at("joined") == `[{"id":"A","table":"7"}]`
    expect guests_at(owner, "A") == ["ann", "bo"]
    expect cafe.items(tab, "bills").map(it => it.text_at("table")) == ["7", "8"]
    expect each_bill(owner, "A", "total") == [22_000, 11_000]
    expect owner.get("/kitchen").json_at("tickets.0.tables") == `["7","8"]`
  })
}
