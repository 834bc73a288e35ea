import keys
import server/scenarios { Reply, TestClient, anonymous, start }
import server/test_db
import ./entry { Entry }
import ./scenes { admin, damage, honest_chain, new_auditor, new_node, post, try_sql, with_server }

with scenarios
with Keys, keys.KeyChecks = scenes.fake_keys()

fn try_check(client: TestClient, noted: [Head] = []) -> Reply {
  client.post(
    "/checks",
    if noted.is_empty() { "\{}" } else { json.object().put("noted", noted).finish() },
  )
}

// Every check in these tests is also shown to leave the chain as it was.
fn run(client: TestClient, noted: [Head] = []) -> Reply {
  before = ledger.all_rows()
  report = try_check(client, noted)
  expect report.status() == 201 and ledger.all_rows() == before
  expect report.text_at("verdict")
    == if report.int_at("findings.size") == 0 { "unbroken" } else { "broken" }
  report
}

fn findings(report: Reply) -> Text {
  audit.describe(json.decode<List<Finding>>(report.json_at("findings")))
}

fn head_at(entries: [Entry], seq: Size) -> Head { Head { seq, hash: entries[seq - 1].hash() } }

// The scene gets an auditor, the node, and a few more true entries than the `size` that are
// verified.
fn with_chain(size: Size, scene: fn(TestClient, TestClient, [Entry])) {
  with_server(() => {
    (ann, eu, entries) = (new_auditor("ann"), new_node("eu"), honest_chain(size + 4))
    ledger.insert_waiting(entries[1..size])
    expect post(eu, entries[0]).int_at("head.seq") == size
    scene(ann, eu, entries)
  })
}

test "an empty chain is unbroken" {
  with_server(() => {
    report = run(admin())
    expect report.text_at("by") == "admin" and report.is_time_near("checked_at", 0s)
    expect report.json_at("head") == json.encode(Head { seq: 0, hash: "0".repeat(64) })
    expect report.json_at("noted") == "[]" and report.json_at("findings") == "[]"
    for count in ["finding_count", "gaps", "waiting"] { expect report.int_at(count) == 0 }
  })
}

test "a malformed request gets 400, and leaves no report" {
  with_server(() => {
    (ann, zeros) = (new_auditor("ann"), "0".repeat(64))
    for hash in ["0".repeat(63), "0".repeat(65), "F".repeat(64)] {
      expect try_check(ann, [Head { seq: 0, hash }]).status() == 400
    }

    most = List.filled_by(100, n => Head { seq: intake.largest_seq - n, hash: zeros })
    expect try_check(ann, most + [Head { seq: 0, hash: zeros }]).status() == 400
    expect try_check(ann, [Head { seq: 1 << 53, hash: zeros }]).status() == 400
    bodies: [Str] = [
      `{"noted":[{"seq":-1,"hash":"?"}]}`,
      `{"noted":[{"seq":0}]}`,
      `{"notd":[]}`,
      "[]",
      "",
    ]
    for body in bodies {
      expect ann.post("/checks", body.replace("?", zeros)).status() == 400
    }

    expect test_db.rows("select id from report").is_empty()
    expect run(ann, most).int_at("finding_count") == 100
  })
}

test "a check finds an old entry that's altered, which stops neither startup nor posts" {
  set_time_limit(2m)
  with_chain(1_500, (ann, eu, entries) => {
    damage("update entry set actor = 'mallory' where seq = 300")
    start([])
    expect run(ann).json_at("findings") == `[{"seq":300,"kind":"altered"}]`

    start([])
    expect post(eu, entries[1_500]).status() == 200
    damage("update entry set actor = 'ann' where seq = 300")
    expect findings(run(ann)) == ""
  })
}

test "a changed hash unlinks the next entry" {
  set_time_limit(2m)
  with_chain(1_500, (ann, _, entries) => {
    ledger.rewrite(Entry { ..copy entries[299], actor: "mallory" })
    damage("update entry set hash = repeat('f', 64) where seq = 400")
    expect findings(run(ann)) == "unlinked 301, altered 400, unlinked 401"
  })
}

test "deleted entries are missing, and those above a head that was set back are stray" {
  set_time_limit(2m)
  with_chain(1_500, (ann, _, entries) => {
    damage("delete from entry where seq between 10 and 12")
    damage("update head set seq = 1498, hash = {entries[1_497].hash()}")
    report = run(ann, [head_at(entries, 11)])
    expect findings(report) == "missing 10-12, differs 11, stray 1499, stray 1500"
    expect report.json_at("findings.0") == `{"seq":10,"kind":"missing","last":12}`
  })
}

test "a report counts every finding, and lists the first 1,000" {
  set_time_limit(2m)
  with_chain(1_500, (ann, _, _) => {
    damage("update entry set actor = 'mallory' where seq <= 1200")
    damage("update head set hash = repeat('f', 64)")
    report = run(ann)
    expect report.int_at("finding_count") == 1_201
    expect findings(report) == List.filled_by(1_000, at => "altered {at + 1}").join(", ")
  })
}
