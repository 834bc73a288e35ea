import keys
import server/scenarios
import ./testing/scenes { admin, fake_keys, new_auditor, try_login, with_server }

with scenarios
with Keys, keys.KeyChecks = fake_keys()

test "only the admin adds, lists and removes auditors" {
  with_server(() => {
    (boss, ann) = (admin(), new_auditor("ann"))
    listed = boss.get("/auditors")
    expect listed.int_at("items.size") == 1 and listed.text_at("items.0.name") == "ann"
    path = "/auditors/{listed.text_at("items.0.id")}"

    expect ann.get("/head").status() == 200
    expect ann.get("/auditors").status() == 403
    expect ann.post("/auditors", `{"name":"bo","password":"bo's password"}`).status() == 403
    expect ann.delete(path).status() == 403

    expect boss.post("/auditors", `{"name":"ann","password":"another one"}`).status() == 409
    expect boss.post("/auditors", `{"name":"bo","password":"short"}`).status() == 400
    expect boss.delete(path).status() == 204
    expect ann.get("/head").status() == 401
    expect try_login("ann", "ann's password").status() == 401
  })
}

test "an auditor changes their password, and logs out" {
  with_server(() => {
    ann = new_auditor("ann")
    expect ann.post("/password", `{"password":"wrong","new_password":"only ann knows"}`).status()
      == 403
    expect ann.post("/password", `{"password":"ann's password","new_password":"only ann knows"}`)
        .status()
      == 200
    expect try_login("ann", "ann's password").status() == 401

    again = scenes.log_in("ann", "only ann knows")
    expect again.post("/logout", "").status() == 204
    expect again.get("/head").status() == 401
  })
}
