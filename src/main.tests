// Tests of the server as a whole.
import server/scenarios { anonymous, kill, start }
import ./cafe { log_in, open_tab, outcomes, send, with_server }

test "a tab is opened once, and survives a crash" with scenarios {
  with_server(() => {
    owner = log_in("owner")
    expect send(anonymous(), [open_tab("t1")]).status() == 401
    expect outcomes(owner, [open_tab("t1")]) == ["applied"]

    kill()
    start([])
    expect outcomes(owner, [open_tab("t1"), open_tab("t2")]) == ["unchanged", "applied"]
  })
}
