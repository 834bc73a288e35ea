// Starts the real server beside a database of its own, and makes its clients.
import json
import keys { FakeKeys }
import sql
import server/db { Schema }
import server/scenarios { Reply, TestClient, anonymous, as_user }
import server/test_db
import ../database
import ../entry { Entry }
import ../main
import ./damaging { damage }
import ./direct { insert_waiting }
import ./requests { post }
import ./samples { honest_chain, true_entry }

pub const admin_password: Str = "the admin's password"

// The test database accepts any client, so its password is empty.
pub fn fake_keys() -> FakeKeys { FakeKeys.with_keys([("DATABASE_URL", "".bytes)]) }

// The database has had `steps` and then `inserts` run on it. The server runs any other steps.
pub fn with_server(steps: [db.Step] = database.Migrations.steps, inserts: [Sql] = [], scene: fn()) {
  settings: [Str] = ["ADMIN_NAME=admin", "ADMIN_PASSWORD={admin_password}"]
  test_db.run(main.main, steps, settings: settings, inserts: inserts, scene)
}

pub fn try_login(name: Str, password: Str) -> Reply {
  anonymous().post("/login", json.object().put("name", name).put("password", password).finish())
}

pub fn log_in(name: Str, password: Str) -> TestClient {
  as_user(name).with_login(try_login(name, password))
}

pub fn admin() -> TestClient { log_in("admin", admin_password) }

pub fn new_auditor(name: Str) -> TestClient {
  password = "{name}'s password"
  body = json.object().put("name", name).put("password", password).finish()
  expect admin().post("/auditors", body).status() == 201
  log_in(name, password)
}

pub fn ask_for_key(client: TestClient, node: Str, password: Str = admin_password) -> Reply {
  client.post("/nodes/{node}/keys", json.object().put("password", password).finish())
}

pub fn with_key(issued: Reply) -> TestClient {
  as_user(issued.text_at("id")).with_header("authorization", "Bearer {issued.text_at("key")}")
}

pub fn new_node(name: Str) -> TestClient {
  boss = admin()
  expect boss.post("/nodes", json.object().put("name", name).finish()).status() == 201
  with_key(ask_for_key(boss, name))
}

// Starts with eu's true entries 1 to `size` verified, and then has it post those that are to be
// `waiting`. The scene gets the admin and that node.
pub fn with_chain(size: Size, waiting: [Entry] = [], scene: fn(TestClient, TestClient)) {
  with_server(() => {
    (boss, eu) = (admin(), new_node("eu"))
    insert_waiting(honest_chain(size))  // Posting each would be slow for a long chain.
    first = post(eu, true_entry(1))
    expect first.status() == 200 and first.int_at("head.seq") == size
    for sent in waiting { expect post(eu, sent).status() == 202 }
    scene(boss, eu)
  })
}

// Starts with entries 1 to 10 verified and these waiting, and then makes `change` to entry `seq`.
pub fn with_damaged(waiting: [Size], seq: Size, change: Sql, scene: fn(TestClient, TestClient)) {
  with_chain(10, waiting: waiting.map(true_entry), (boss, eu) => {
    damage("update entry set {change} where seq = {seq}")
    scene(boss, eu)
  })
}
