// Tests of the server as a whole: faults, who may use each route, and generated requests.
import tasks
import server/access_test { Customer }
import server/request_search
import server/scenarios { Reply, TestClient }
import ./cafe { apply_all, each_bill, hire, log_in, order, pay, send, with_server }

with scenarios

// Each waiter's device has an order of its own, and both have canceled the rice and taken Ann's
// bill.
fn upload(waiter: TestClient, i: Int) -> Reply {
  send(waiter, [
    order("beer{i}", 9_000, "'bo':1"),
    cafe.cancel("c{i}", "rice"),
    pay("p{i}", 11_000, "'ann'"),
  ])
}

// This runs many times, with a crash, a power loss or a disk fault at each write in turn.
test "whatever fails, an acknowledged batch is kept, and a retry doesn't merge it twice" {
  set_time_limit(5m)
  cafe.with_guests(owner => {
    waiters = [hire(owner, "nok", "waiter"), hire(owner, "dao", "waiter")]
    apply_all(owner, [order("fish", 10_000, "'ann':1"), order("rice", 2_000, "'bo':1")])
    replies = simulate(() => tasks.map_index(2, i => upload(waiters[i], i)))

    for i, reply in replies {
      retry = upload(waiters[i], i)
      repeats = cafe.items(retry, "results").map(it => it.json_at("is_repeat") == "true")
      expect repeats == [true, true, true] or repeats == [false, false, false]
      if reply.end is :status(200) { expect repeats[0] }
    }

    expect each_bill(owner, "t1", "balance") == [0, 19_800]
    expect cafe.tickets(owner).sorted()
      == ["canceled rice", "new beer0", "new beer1", "new fish", "new rice"]
    expect cafe.open_reviews(owner).size == 1
    expect owner.get("/reviews").int_at("reviews.0.held") == 11_000
  })
}

fn latest_review(owner: TestClient) -> Int {
  cafe.items(owner.get("/reviews"), "reviews").last()?.int_at("id") else panic("one is open")
}

fn decide_latest(owner: TestClient, decision: Str) {
  expect cafe.decide(owner, latest_review(owner), decision).status() == 200
}

// With these, the access test has seen each kind of decision work, and tries it as every role.
fn make_other_decisions(owner: TestClient, name: Str, tab: Str, guest: Str) {
  (kept, wasted, friend) = ("{name}-kept", "{name}-wasted", "{name}-friend")
  apply_all(owner, [
    cafe.seat(friend, tab),
    order(kept, 5, "'{guest}':1"),
    order(wasted, 5, "'{guest}':1"),
  ])
  cafe.cook(owner, kept)
  _ = send(owner, [cafe.cancel("{name}-7", kept), cafe.cancel("{name}-8", wasted)])
  decide_latest(owner, "charge")
  cafe.cook(owner, wasted)
  decide_latest(owner, "acknowledge")
  for i, decision in ["refund", "keep"] {
    _ = send(owner, [pay("{name}-extra{i}", 1, "'{friend}'")])
    decide_latest(owner, decision)
  }

  _ = send(owner, [pay("{name}-extra2", 1, "'{friend}'")])
  expect cafe.credit(owner, latest_review(owner), "'{guest}','{friend}'").status() == 200
}

// All the staff share one café, so a "customer" here is just a shift with its own guests.
fn set_up_shift(name: Str) -> Customer {
  owner = log_in("owner")

  // The access test dismisses whoever was hired first, and goes on needing the waiter.
  spare = hire(owner, "{name}-spare", "cook")
  (waiter, cook) = (hire(owner, "{name}-waiter", "waiter"), hire(owner, "{name}-cook", "cook"))
  (tab, other, guest, dish) = ("{name}-tab", "{name}-other", "{name}-guest", "{name}-dish")
  apply_all(waiter, [cafe.open_tab(tab), cafe.open_tab(other), cafe.seat(guest, tab)])
  apply_all(waiter, [order(dish, 2, "'{guest}':1"), cafe.divide("{name}-1", dish, "'{guest}':2")])
  apply_all(waiter, [cafe.move("{name}-2", guest, other), cafe.join("{name}-3", other, tab)])
  cafe.cook(cook, dish)
  _ = send(waiter, [cafe.cancel("{name}-4", dish), pay("{name}-5", 3, "'{guest}'")])

  // The shift's dispute comes just before its double payment.
  open = owner.get("/reviews")
  dispute = open.int_at("reviews.{open.int_at("reviews.size") - 2}.id")
  expect cafe.decide(owner, dispute, "remove").status() == 200
  apply_all(waiter, [order("{name}-6", 5, "'{guest}':1")])
  expect cafe.credit(owner, dispute + 1, "'{guest}'").status() == 200

  make_other_decisions(owner, name, tab, guest)
  expect cafe.write_off(owner, "{name}-loss", "'{guest}','{name}-friend'").status() == 200
  for method in ["card", "cash", "transfer"] {
    expect cafe.correct(owner, "{name}-{method}", "{name}-5", method).status() == 200
  }

  expect cafe.cash_up(owner, "{name}-night").status() == 200
  expect owner.get("/cashups/{name}-night").status() == 200

  // The access test repeats a request with the ids that it finds in earlier replies. If these came
  // before the corrections, it would correct the receipt that the tab shows over and over, get
  // `same_method`, and report POST /sync as not tested.
  for path in ["/tabs/{tab}", "/diners/{guest}/tab", "/receipts/{name}-5"] {
    expect waiter.get(path).status() == 200
  }

  form = "\{'old_password':'{name}-spare password','password':'a new secret'}"
  expect spare.post("/password", cafe.quoted(form)).status() == 200

  Customer {
    people: [owner, waiter, cook],
    refused: [
      (waiter, "/staff/*"),
      (waiter, "/reviews/*"),
      (waiter, "/write_offs"),
      (waiter, "/corrections"),
      (waiter, "/takings"),
      (waiter, "/cashups/*"),
      (cook, "/* except /kitchen /dishes/:id/cooked /login /logout /password /healthz"),
    ],
  }
}

test "each route refuses the roles that it isn't for" {
  set_time_limit(5m)
  access_test.run(with_server, set_up_shift, [:shared("/*")])
}

// This fails if a request breaks a rule in rules.stet, causes a panic or gets a 500.
test "no sequence of requests breaks a rule" (seed: request_search.Seed) {
  set_time_limit(5m)
  request_search.run(with_server, seed, set_up_shift)
}
