// Helpers for tests that run the real server, on a simulated network, disk and clock.
import server/scenarios { Reply, TestClient, anonymous, as_user }
import ./main

pub fn with_server(scene: fn()) {
  scenarios.run(main.main, settings: ["OWNER_NAME=owner", "OWNER_PASSWORD=owner password"], scene)
}

pub fn log_in(name: Str) -> TestClient {
  as_user(name)
    .with_login(anonymous().post("/login", "name={name}&password={name}+password", :form))
}

pub fn hire(owner: TestClient, name: Str, job: Str) -> TestClient {
  form = "\{'name':'{name}','password':'{name} password','job':'{job}'}"
  expect owner.post("/staff", quoted(form)).status() == 201
  log_in(name)
}

// Tests write JSON with ' in place of ".
pub fn quoted(text: Str) -> Text { text.replace("'", "\"") }

// A change that's waiting on a waiter's device. `fields` are the members of its JSON that go with
// its `kind`.
pub data Queued { id: Text, at: Text, kind: Text, fields: Text }

// The same change, with this RFC 3339 time.
pub fn Queued.made_at(self, at: Str) -> Queued { Queued { ..self, at } }

// The same payment, with this JSON as its `discount_percent`.
pub fn Queued.with_quote(self, quote: Str) -> Queued {
  Queued { ..self, fields: "{@fields},'discount_percent':{quote}" }
}

fn Queued.to_json(self) -> Text {
  quoted("\{'id':'{@id}','at':'{@at}','type':'{@kind}',{@fields}}")
}

// The server starts at nine on 2027-03-01. The first of these is that morning on a device that's
// set to the Buddhist year.
pub const far_future = "2570-03-01T08:00:00Z"
pub const ten_o_clock = "2027-03-01T10:00:00Z"

// A change that was made at `minute` past eight, in the hour before the server starts.
pub fn change(id: Str, kind: Str, fields: Str, minute: Int = 0) -> Queued {
  Queued { id, at: "2027-03-01T08:{minute.zero_pad(2)}:00Z", kind, fields }
}

pub fn open_tab(id: Str) -> Queued { change(id, "open_tab", "'table':'table {id}'") }

pub fn seat(id: Str, tab: Str, minute: Int = 0) -> Queued {
  change(id, "seat", "'tab':'{tab}','name':'{id}'", minute)
}

pub fn move(id: Str, diner: Str, tab: Str, minute: Int = 0) -> Queued {
  change(id, "move", "'diner':'{diner}','tab':'{tab}'", minute)
}

pub fn join(id: Str, tab: Str, into: Str, minute: Int = 0) -> Queued {
  change(id, "join", "'tab':'{tab}','into':'{into}'", minute)
}

pub fn discount(id: Str, tab: Str, percent: Int, minute: Int = 0) -> Queued {
  change(id, "discount", "'tab':'{tab}','percent':{percent}", minute)
}

// `shares` is written as in "'ann':2,'bo':1".
pub fn order(id: Str, price: Int, shares: Str, minute: Int = 0) -> Queued {
  change(id, "order", "'name':'{id}','price':{price},'shares':\{{shares}}", minute)
}

pub fn divide(id: Str, dish: Str, shares: Str, minute: Int = 0) -> Queued {
  change(id, "divide", "'dish':'{dish}','shares':\{{shares}}", minute)
}

pub fn cancel(id: Str, dish: Str) -> Queued { change(id, "cancel", "'dish':'{dish}'") }

// `diners` and `dishes` are written as in "'ann','bo'".
pub fn pay(
  id: Str,
  amount: Int,
  diners: Str,
  dishes: Str = "",
  minute: Int = 0,
  method: Str = "cash",
) -> Queued {
  only = if dishes == "" { "" } else { ",'dishes':[{dishes}]" }
  change(id, "pay", "'amount':{amount},'method':'{method}','diners':[{diners}]{only}", minute)
}

pub fn pay_quoting(id: Str, amount: Int, diners: Str, percent: Int, minute: Int = 0) -> Queued {
  pay(id, amount, diners, minute: minute).with_quote("{percent}")
}

pub fn close(id: Str, tab: Str, minute: Int = 0) -> Queued {
  change(id, "close", "'tab':'{tab}'", minute)
}

pub fn send(waiter: TestClient, changes: [Queued]) -> Reply {
  waiter.post("/sync", "\{\"changes\":[{changes.map(it => it.to_json()).join(",")}]}")
}

// The items of the list at `path`, each of which can be read as if it were the whole reply.
pub fn items(reply: Reply, path: Str) -> List<Reply> {
  List.filled_by(reply.int_at("{path}.size"), i => {
    Reply { ..reply, body: reply.json_at("{path}.{i}") }
  })
}

// Sends the changes, and returns the outcome of each.
pub fn outcomes(waiter: TestClient, changes: [Queued]) -> List<Text> {
  results = items(send(waiter, changes), "results")
  expect results.size == changes.size
  results.map(it => it.text_at("outcome"))
}

pub fn apply_all(waiter: TestClient, changes: [Queued]) {
  expect outcomes(waiter, changes).all(outcome => outcome == "applied")
}

// Sends a change that should be refused, and returns the reason.
pub fn refusal(waiter: TestClient, sent: Queued) -> Text {
  send(waiter, [sent]).text_at("results.0.reason")
}

// One of the sums of each bill on a tab. They have to add up to the tab's own.
pub fn each_bill(waiter: TestClient, tab: Str, sum: Str) -> List<Int> {
  reply = waiter.get("/tabs/{tab}")
  amounts = items(reply, "bills").map(it => it.int_at("sums.{sum}"))
  expect amounts.sum() == reply.int_at("sums.{sum}")
  amounts
}

// The kitchen's tickets, each as in "new fish".
pub fn tickets(cook: TestClient, after: Int = 0) -> List<Text> {
  feed = cook.get("/kitchen?after={after}")
  items(feed, "tickets").map(it => "{it.text_at("news")} {it.text_at("dish")}")
}

pub fn cook(client: TestClient, dish: Str) {
  expect client.post("/dishes/{dish}/cooked", "").status() == 204
}

// What the owner has to decide, each as in "cooked_then_canceled fish".
pub fn open_reviews(owner: TestClient) -> List<Text> {
  reply = owner.get("/reviews")
  items(reply, "reviews").map(it => "{it.text_at("matter")} {it.text_at("subject")}")
}

pub fn decide(owner: TestClient, review: Int, decision: Str) -> Reply {
  owner.post("/reviews/{review}", quoted("\{'decision':'{decision}'}"))
}

// Here and in `write_off`, `diners` is written as in "'ann','bo'".
pub fn credit(owner: TestClient, review: Int, diners: Str) -> Reply {
  owner.post("/reviews/{review}", quoted("\{'decision':'credit','diners':[{diners}]}"))
}

pub fn write_off(owner: TestClient, id: Str, diners: Str, reason: Str = "walked out") -> Reply {
  owner.post("/write_offs", quoted("\{'id':'{id}','diners':[{diners}],'reason':'{reason}'}"))
}

pub fn correct(owner: TestClient, id: Str, payment: Str, method: Str) -> Reply {
  owner.post("/corrections", quoted("\{'id':'{id}','payment':'{payment}','method':'{method}'}"))
}

pub fn cash_up(owner: TestClient, id: Str) -> Reply {
  owner.post("/cashups", quoted("\{'id':'{id}'}"))
}

// A report's takings, each as in "nok cash 300 p1 p2".
pub fn rows_of(report: Reply) -> List<Text> {
  items(report, "takings").map(row => {
    ids = items(row, "receipts").map(id => id.text_at(""))
    "{row.text_at("by")} {row.text_at("method")} {row.int_at("amount")} {ids.join(" ")}"
  })
}

// Runs a scene in which Ann and Bo sit at t1, and Cy at t2. It's given the owner.
pub fn with_guests(scene: fn(TestClient)) {
  with_server(() => {
    owner = log_in("owner")
    apply_all(owner, [open_tab("t1"), open_tab("t2")])
    apply_all(owner, [seat("ann", "t1"), seat("bo", "t1"), seat("cy", "t2")])
    scene(owner)
  })
}

// Runs a scene in which Ann has a fish for 100,000. It's given the owner and a waiter.
pub fn with_fish(scene: fn(TestClient, TestClient)) {
  with_guests(owner => {
    nok = hire(owner, "nok", "waiter")
    apply_all(nok, [order("fish", 100_000, "'ann':1")])
    scene(owner, nok)
  })
}
