import server/scenarios { anonymous }
import ./cafe { open_tab, quoted, send, with_server }

with scenarios

test "only the owner hires, and a cook can't edit tabs" {
  with_server(() => {
    owner = cafe.log_in("owner")
    (nok, lek) = (cafe.hire(owner, "nok", "waiter"), cafe.hire(owner, "lek", "cook"))
    expect send(nok, [open_tab("t1")]).status() == 200
    expect send(lek, [open_tab("t2")]).status() == 403

    form = quoted("\{'name':'dao','password':'dao password','job':'waiter'}")
    expect nok.post("/staff", form).status() == 403
    expect anonymous().post("/staff", form).status() == 401
    expect owner.get("/staff").int_at("staff.size") == 2
  })
}

test "a dismissed waiter is shut out, and the owner can't be dismissed" {
  with_server(() => {
    owner = cafe.log_in("owner")
    nok = cafe.hire(owner, "nok", "waiter")
    id = owner.get("/staff").text_at("staff.0.id")
    expect owner.delete("/staff/{id}").status() == 204
    expect send(nok, [open_tab("t1")]).status() == 401
    expect owner.delete("/staff/{id}").status() == 404

    login = anonymous().post("/login", "name=owner&password=owner+password", :form)
    expect owner.delete("/staff/{login.text_at("id")}").status() == 403
  })
}

test "staff change their own passwords" {
  with_server(() => {
    nok = cafe.hire(cafe.log_in("owner"), "nok", "waiter")
    form = quoted("\{'old_password':'nok password','password':'a new secret'}")
    expect nok.post("/password", form).status() == 200
    expect anonymous().post("/login", "name=nok&password=nok+password", :form).status() == 401
    expect anonymous().post("/login", "name=nok&password=a+new+secret", :form).status() == 200
  })
}
