import server/scenarios { anonymous, day, kill, start, wait }
import ./cafe { change, hire, log_in, open_tab, outcomes, send, with_server }

with scenarios

test "a change that's sent again is merged once, whoever sends it and however late" {
  with_server(() => {
    owner = log_in("owner")
    nok = hire(owner, "nok", "waiter")
    precise = open_tab("t1").made_at("2027-03-01T15:00:00.123456789+07:00")
    first = send(nok, [precise, precise])
    expect first.json_at("results.0.is_repeat") == "false"
    expect first.json_at("results.1.is_repeat") == "true"

    wait(day * 3)
    kill()
    start([])
    again = send(owner, [precise])
    expect again.text_at("results.0.outcome") == "applied"
    expect again.json_at("results.0.is_repeat") == "true"
  })
}

test "a batch that reuses an id saves nothing" {
  with_server(() => {
    owner = log_in("owner")
    expect outcomes(owner, [open_tab("t1")]) == ["applied"]
    reply = send(owner, [open_tab("t2"), change("t1", "open_tab", "'table':'another'")])
    expect reply.status() == 409 and reply.text_at("error") == "id_reused"
    expect send(owner, [open_tab("t2")]).json_at("results.0.is_repeat") == "false"
  })
}

test "a malformed batch is refused" {
  with_server(() => {
    owner = log_in("owner")
    expect send(owner, [open_tab("a/b")]).status() == 400
    expect send(owner, [change("t1", "open_tab", "'table':''")]).status() == 400
    expect send(owner, [change("t1", "open_tab", "'table':'1','tabel':'2'")]).status() == 400
    expect send(owner, [change("t1", "sing", "'table':'1'")]).status() == 400
    expect send(owner, List.filled_by(201, i => open_tab("t{i}"))).status() == 400
    expect send(owner, List.filled_by(200, i => open_tab("t{i}"))).status() == 200
  })
}

test "no kind of change is taken from a cook or a stranger" {
  sent = each(
    open_tab("new"),
    cafe.seat("new", "t1"),
    cafe.move("new", "ann", "t2"),
    cafe.join("new", "t1", "t2"),
    cafe.discount("new", "t1", 10),
    cafe.order("new", 100, "'ann':1"),
    cafe.divide("new", "fish", "'bo':1"),
    cafe.cancel("new", "fish"),
    cafe.pay("new", 100, "'ann'"),
    cafe.close("new", "t2"),
  )

  cafe.with_fish((owner, nok) => {
    expect send(hire(owner, "lek", "cook"), [sent]).status() == 403
    expect send(anonymous(), [sent]).status() == 401

    // Neither of those was merged, so it's new when a waiter sends it.
    reply = send(nok, [sent])
    expect reply.text_at("results.0.outcome") == "applied"
    expect reply.json_at("results.0.is_repeat") == "false"
  })
}
