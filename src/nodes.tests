import keys
import server/scenarios
import ./testing/scenes {
  admin, ask_for_key, fake_keys, new_auditor, new_node, with_key, with_server,
}

with scenarios
with Keys, keys.KeyChecks = fake_keys()

expect ["eu-1", "7", "mirror_2.example", "a".repeat(100)].all(name => is_node_name(name))

expect not ["", "EU", "..", "-a", "a/b", "a b", "é", "a".repeat(101)].any(
  name => is_node_name(name)
)

test "only the admin registers a node, and needs their password to issue its key" {
  with_server(() => {
    (boss, ann) = (admin(), new_auditor("ann"))
    expect ann.post("/nodes", `{"name":"eu"}`).status() == 403
    expect boss.post("/nodes", `{"name":"eu"}`).status() == 201
    expect boss.post("/nodes", `{"name":"eu"}`).status() == 409
    expect boss.post("/nodes", `{"name":"E U"}`).status() == 400
    expect ann.get("/nodes").text_at("items.0.name") == "eu"

    expect ask_for_key(ann, "eu", "ann's password").status() == 403
    expect ask_for_key(boss, "eu", "a wrong password").status() == 403
    expect ask_for_key(boss, "us").status() == 404
    expect ann.get("/nodes/eu/keys").status() == 403
    expect boss.get("/nodes/eu/keys").int_at("items.size") == 0
  })
}

test "revoking a key stops that key and no other" {
  with_server(() => {
    (boss, eu, us) = (admin(), new_node("eu"), new_node("us"))
    spare = ask_for_key(boss, "eu")
    id = spare.text_at("id")
    listed = boss.get("/nodes/eu/keys")
    expect listed.int_at("items.size") == 2 and not listed.contains(spare.text_at("key"))

    expect new_auditor("ann").delete("/nodes/eu/keys/{id}").status() == 403
    expect boss.delete("/nodes/us/keys/{id}").status() == 404
    expect with_key(spare).get("/head").status() == 200

    expect boss.delete("/nodes/eu/keys/{id}").status() == 204
    expect with_key(spare).get("/head").status() == 401
    expect eu.get("/head").status() == 200 and us.get("/head").status() == 200
  })
}

test "a node's key doesn't work on people's routes" {
  with_server(() => {
    eu = new_node("eu")
    for path in ["/nodes", "/nodes/eu/keys", "/auditors"] { expect eu.get(path).status() == 401 }
    expect ask_for_key(eu, "eu").status() == 401
  })
}
