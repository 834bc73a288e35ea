// Helpers for tests that run the real server beside an empty database.
import json
import keys { FakeKeys }
import sql
import server/db { Schema }
import server/scenarios { Reply, TestClient, anonymous, as_user }
import server/test_db
import ./database
import ./entry { Entry }
import ./main

pub const admin_password: Str = "the admin's password"

// The test database accepts any client, so its password is empty.
pub fn fake_keys() -> FakeKeys { FakeKeys.with_keys([("DATABASE_URL", "".bytes)]) }

pub fn with_server(scene: fn()) {
  test_db.run(
    main.main,
    database.Migrations.steps,
    settings: ["ADMIN_NAME=admin", "ADMIN_PASSWORD={admin_password}"],
    scene,
  )
}

pub fn try_login(name: Str, password: Str) -> Reply {
  anonymous().post("/login", json.object().put("name", name).put("password", password).finish())
}

pub fn log_in(name: Str, password: Str) -> TestClient {
  as_user(name).with_login(try_login(name, password))
}

pub fn admin() -> TestClient { log_in("admin", admin_password) }

pub fn new_auditor(name: Str) -> TestClient {
  password = "{name}'s password"
  body = json.object().put("name", name).put("password", password).finish()
  expect admin().post("/auditors", body).status() == 201
  log_in(name, password)
}

pub fn ask_for_key(client: TestClient, node: Str, password: Str = admin_password) -> Reply {
  client.post("/nodes/{node}/keys", json.object().put("password", password).finish())
}

pub fn with_key(issued: Reply) -> TestClient {
  as_user(issued.text_at("id")).with_header("authorization", "Bearer {issued.text_at("key")}")
}

pub fn new_node(name: Str) -> TestClient {
  boss = admin()
  expect boss.post("/nodes", json.object().put("name", name).finish()).status() == 201
  with_key(ask_for_key(boss, name))
}

// Returns a true chain from the node "eu", in which entry n is at index n - 1.
pub fn honest_chain(size: Size) -> List<Entry> {
  var entries = List<Entry>(), prev_hash = "0".repeat(64)
  for seq in 1..=size {
    next = Entry {
      seq,
      prev_hash,
      node: "eu",
      action: :push,
      actor: "ann",
      subject: "left-pad@{seq}",
      details: "",
      occurred_at: Moment.from_seconds(1_798_761_600 + seq),
    }

    prev_hash = next.hash()
    entries.push(next)
  }

  entries
}

// The body has no "node", since the key says which it is.
pub fn body_of(sent: Entry) -> Text { json.encode(sent).replace("\"node\":\"{sent.node}\",", "") }

pub fn post(node: TestClient, sent: Entry) -> Reply { node.post("/entries", body_of(sent)) }

pub fn withdraw_pair(client: TestClient, seq: Int, hash: Str) -> Reply {
  client.post("/entries/withdraw", json.object().put("seq", seq).put("hash", hash).finish())
}

pub fn withdraw(client: TestClient, sent: Entry) -> Reply {
  withdraw_pair(client, sent.seq, sent.hash())
}

pub fn head_seq(client: TestClient) -> Int { client.get("/head").int_at("seq") }

// Every stored entry's number and status, as in "1 verified, 3 waiting".
pub fn stored() -> Text {
  rows = test_db.rows("select seq || ' ' || status from entry order by seq, id")
  rows.map(row => row[0] else "null").join(", ")
}

pub fn true_entry(seq: Size) -> Entry { honest_chain(seq)[seq - 1] }

// Starts with entries 1 to 10 verified and these waiting. The scene gets the admin and the node.
pub fn with_waiting(waiting: [Entry], scene: fn(TestClient, TestClient)) {
  with_server(() => {
    (boss, eu) = (admin(), new_node("eu"))
    for sent in honest_chain(10) { expect post(eu, sent).status() == 200 }
    for sent in waiting { expect post(eu, sent).status() == 202 }
    scene(boss, eu)
  })
}

// The entries after the first ten, as in "11 verified, 13 waiting".
pub fn above_ten() -> Text { stored().split_text(", ").list()[10..].join(", ") }

pub fn is_conflict(reply: Reply, code: Str) -> Bool {
  reply.status() == 409 and reply.text_at("code") == code
}

// The first page of gaps, as in "2-2, 4-6".
pub fn gaps(client: TestClient) -> Text {
  page = client.get("/gaps")
  var runs = List<Text>()
  for at in 0..page.int_at("items.size") {
    runs.push("{page.int_at("items.{at}.first")}-{page.int_at("items.{at}.last")}")
  }

  runs.join(", ")
}

// Sends a statement straight to the database, as another program could. Returns whether it's saved.
pub fn try_sql(statement: Sql) -> Bool {
  with db.Pool = db.new_pool(), db.Db = test_db.of_scene() {
    _ = db.transaction(tx => tx.execute(db.unchecked(statement))) catch _ { return false }
  }

  true
}

// Damages the tables as a failing disk or a bad restore could, which no rule would stop.
pub fn damage(statement: Sql) {
  expect try_sql("alter table entry disable trigger user")
  expect try_sql("alter table head disable trigger user")
  expect try_sql(statement)
  expect try_sql("alter table entry enable trigger user")
  expect try_sql("alter table head enable trigger user")
}

// Lets later damage leave values that the columns' own definitions would refuse.
pub fn allow_any_values() {
  expect try_sql("""
    alter table entry drop constraint entry_seq_check, drop constraint entry_action_check,
      drop constraint entry_status_check, drop constraint entry_node_fkey,
      alter seq drop not null, alter status drop not null,
      alter prev_hash drop not null, alter node drop not null, alter action drop not null,
      alter actor drop not null, alter subject drop not null, alter details drop not null,
      alter occurred_at drop not null, alter hash drop not null, alter received_at drop not null,
      alter withdrawal drop not null, alter prior_status drop not null
    """)
}

// Also lets it leave two rows where there may only be one.
pub fn drop_constraints() {
  allow_any_values()
  expect try_sql("drop index one_verified_per_seq")
  expect try_sql("alter table entry drop constraint stored_once")
}

// Ways to damage an entry that leave its number and both of its hashes alone.
pub const damaged_contents: [Sql] = [
  "node = 'us'",
  "node = null",
  "action = 'deletion'",
  "action = 'pull'",
  "action = null",
  "actor = 'mallory'",
  "actor = null",
  "subject = ''",
  "subject = null",
  "details = ' '",
  "details = null",
  "occurred_at = occurred_at + interval '1 microsecond'",
  "occurred_at = 'infinity'",
  "occurred_at = null",
]
