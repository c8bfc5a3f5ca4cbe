import tasks
import server/scenarios { TestClient, anonymous, kill, start }
import ./cafe { open_tab, quoted, send, with_server }

with scenarios

test "only the owner hires, and a cook can't edit tabs" {
  with_server(() => {
    owner = cafe.log_in("owner")
    (nok, lek) = (cafe.hire(owner, "nok", "waiter"), cafe.hire(owner, "lek", "cook"))
    expect send(nok, [open_tab("t1")]).status() == 200
    expect send(lek, [open_tab("t2")]).status() == 403

    form = quoted("\{'name':'dao','password':'dao password','job':'waiter'}")
    expect nok.post("/staff", form).status() == 403
    expect anonymous().post("/staff", form).status() == 401
    expect owner.get("/staff").int_at("staff.size") == 2
  })
}

test "a dismissed waiter is shut out, and the owner can't be dismissed" {
  with_server(() => {
    owner = cafe.log_in("owner")
    nok = cafe.hire(owner, "nok", "waiter")
    id = owner.get("/staff").text_at("staff.0.id")
    expect owner.delete("/staff/{id}").status() == 204
    expect send(nok, [open_tab("t1")]).status() == 401
    expect owner.delete("/staff/{id}").status() == 404

    login = anonymous().post("/login", "name=owner&password=owner+password", :form)
    expect owner.delete("/staff/{login.text_at("id")}").status() == 403
  })
}

test "staff change their own passwords" {
  with_server(() => {
    nok = cafe.hire(cafe.log_in("owner"), "nok", "waiter")
    form = quoted("\{'old_password':'nok password','password':'a new secret'}")
    expect nok.post("/password", form).status() == 200
    expect anonymous().post("/login", "name=nok&password=nok+password", :form).status() == 401
    expect anonymous().post("/login", "name=nok&password=a+new+secret", :form).status() == 200
  })
}

fn restart_as(name: Str) {
  start(["OWNER_NAME={name}", "OWNER_PASSWORD={name} password"])
}

fn try_login(name: Str) -> scenarios.Reply {
  anonymous().post("/login", "name={name}&password={name}+password", :form)
}

fn path_of(name: Str) -> Text { "/staff/{try_login(name).text_at("id")}" }

// The staff whom an owner is shown, each as in "nok waiter".
fn staff_for(owner: TestClient) -> List<Text> {
  staff = cafe.items(owner.get("/staff"), "staff")
  staff.map(it => "{it.text_at("name")} {it.text_at("job")}").sorted()
}

test "the owner whom OWNER_NAME names can dismiss an earlier one" {
  with_server(() => {
    owner = cafe.log_in("owner")
    monday = cafe.cash_up(owner, "mon").body
    restart_as("second")
    second = cafe.log_in("second")
    expect staff_for(owner).is_empty() and staff_for(second) == ["owner owner"]
    expect owner.delete(path_of("second")).status() == 403
    expect second.delete(path_of("second")).status() == 403

    form = quoted("\{'name':'dao','password':'dao password','job':'owner'}")
    expect second.post("/staff", form).status() == 400
    expect owner.get("/takings").status() == 200

    earlier = path_of("owner")
    expect second.delete(earlier).status() == 204
    expect second.delete(earlier).status() == 404
    expect owner.get("/takings").status() == 401 and try_login("owner").status() == 401

    kill()
    restart_as(each("second", "owner"))
    expect owner.get("/takings").status() == 401 and try_login("owner").status() == 401
    expect second.get("/cashups/mon").body == monday
  })
}

test "nobody else can list or dismiss an owner, whatever OWNER_NAME is" {
  owners: List<Text> = ["owner", "second", "third"]
  (named, caller) =
    (each("", "owner", "SECOND", "third", "nok"), each("owner", "second", "third", "nok"))
  with_server(() => {
    _ = cafe.hire(cafe.log_in("owner"), "nok", "waiter")
    for name in ["second", "third"] { restart_as(name) }
    restart_as(named)

    client = cafe.log_in(caller)
    removable =
      owners.filter(name => caller != "nok" and caller == named.lower_ascii() and name != caller)
    if caller == "nok" {
      expect client.get("/staff").status() == 403
    } else {
      expect staff_for(client) == [Text("nok waiter")] + removable.map(name => "{name} owner")
    }

    for name in owners {
      expect client.delete(path_of(name)).status() == if removable.has(name) { 204 } else { 403 }
    }
  })
}

test "when two owners dismiss each other at once, the one whom OWNER_NAME names stays" {
  with_server(() => {
    restart_as("second")
    (owners, paths) = (
      ["owner", "second"].map(name => cafe.log_in(name)),
      ["second", "owner"].map(name => path_of(name)),
    )
    statuses =
      simulate(only: [], () => tasks.map_index(2, i => owners[i].delete(paths[i]).status()))
    expect statuses[0] is 401 | 403 and statuses[1] == 204
    expect owners.map(it => it.get("/takings").status()) == [401, 200]
  })
}

test "logging out ends just that session, a name ignores case, and anyone may check the health" {
  with_server(() => {
    owner = cafe.log_in("owner")
    (first, second) = (cafe.hire(owner, "nok", "waiter"), cafe.log_in("nok"))
    expect first.post("/logout", "").status() == 204
    expect first.get("/tabs").status() == 401 and second.get("/tabs").status() == 200

    again = owner.post("/staff", quoted("\{'name':'NOK','password':'a long one','job':'cook'}"))
    expect again.status() == 409 and again.text_at("error") == "taken"
    expect anonymous().get("/healthz").status() == 200
  })
}
