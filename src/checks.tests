import keys
import tasks
import server/scenarios { Reply, TestClient, anonymous, start }
import server/test_db
import ./entry { Entry }
import ./testing/damaging { any_damage, damage, rewrite }
import ./testing/direct { all_rows, insert_waiting, try_sql }
import ./testing/reports { findings, try_check }
import ./testing/requests { post, sheet_rows }
import ./testing/samples { honest_chain, true_entry }
import ./testing/scenes { admin, fake_keys, new_auditor, new_node, with_chain, with_server }

with scenarios
with Keys, keys.KeyChecks = fake_keys()

// Every check in these tests is also shown to leave the chain as it was.
fn run(client: TestClient, noted: [Head] = []) -> Reply {
  before = all_rows()
  report = try_check(client, noted)
  expect report.status() == 201 and all_rows() == before
  expect report.text_at("verdict")
    == if report.int_at("findings.size") == 0 { "unbroken" } else { "broken" }
  report
}

fn read_again(client: TestClient, report: Reply) -> Reply {
  client.get("/checks/{report.int_at("id")}")
}

fn true_head(seq: Size) -> Head { Head { seq, hash: true_entry(seq).hash() } }

test "an empty chain is unbroken" {
  with_server(() => {
    report = run(admin())
    expect report.text_at("by") == "admin" and report.is_time_near("checked_at", 0s)
    expect report.json_at("head") == json.encode(Head { seq: 0, hash: "0".repeat(64) })
    expect report.json_at("noted") == "[]" and report.json_at("findings") == "[]"
    for count in ["finding_count", "gaps", "waiting"] { expect report.int_at(count) == 0 }
  })
}

test "a malformed request gets 400, and leaves no report" {
  with_server(() => {
    (ann, zeros) = (new_auditor("ann"), "0".repeat(64))
    for hash in ["0".repeat(63), "0".repeat(65), "F".repeat(64)] {
      expect try_check(ann, [Head { seq: 0, hash }]).status() == 400
    }

    most = List.filled_by(100, n => Head { seq: largest_seq - n, hash: zeros })
    expect try_check(ann, most + [Head { seq: 0, hash: zeros }]).status() == 400
    expect try_check(ann, [Head { seq: 1 << 53, hash: zeros }]).status() == 400
    bodies: [Str] = [
      `{"noted":[{"seq":-1,"hash":"?"}]}`,
      `{"noted":[{"seq":0}]}`,
      `{"notd":[]}`,
      "[]",
      "",
    ]
    for body in bodies {
      expect ann.post("/checks", body.replace("?", zeros)).status() == 400
    }

    expect ann.get("/checks").int_at("items.size") == 0
    expect run(ann, most).int_at("finding_count") == 100
  })
}

test "a check finds an old entry that's altered, which stops neither startup nor posts" {
  set_time_limit(2m)
  with_chain(1_500, (_, eu) => {
    ann = new_auditor("ann")
    damage("update entry set actor = 'mallory' where seq = 300")
    start([])
    broken = run(ann)
    expect broken.json_at("findings") == `[{"seq":300,"kind":"altered"}]`

    // Each has the entry's status second, and `intact` last.
    rows = sheet_rows(ann, "")
    expect rows.size == 1 + 1_500
    for seq in 1..=1_500 {
      expect rows[seq][1] == "verified" and rows[seq].last() == "{seq != 300}"
    }

    page = ann.get("/entries?after={ann.get("/entries").text_at("next")}")
    expect page.int_at("items.99.seq") == 300 and page.text_at("items.99.status") == "verified"
    for at in 0..200 { expect page.json_at("items.{at}.intact") == "{at != 99}" }

    start([])
    expect post(eu, true_entry(1_501)).status() == 200
    damage("update entry set actor = 'ann' where seq = 300")
    expect findings(run(ann)) == ""
    expect read_again(ann, broken).body == broken.body
  })
}

test "a changed hash unlinks the next entry" {
  set_time_limit(2m)
  with_chain(1_500, (_, _) => {
    ann = new_auditor("ann")
    rewrite(Entry { ..true_entry(300), actor: "mallory" })
    damage("update entry set hash = repeat('f', 64) where seq = 400")
    expect findings(run(ann)) == "unlinked 301, altered 400, unlinked 401"
  })
}

test "deleted entries are missing, and those above a head that was set back are stray" {
  set_time_limit(2m)
  with_chain(1_500, (_, _) => {
    ann = new_auditor("ann")
    damage("delete from entry where seq between 10 and 12")
    damage("update head set seq = 1498, hash = {true_entry(1_498).hash()}")
    report = run(ann, [true_head(11)])
    expect findings(report) == "missing 10-12, differs 11, stray 1499, stray 1500"
    expect report.json_at("findings.0") == `{"seq":10,"kind":"missing","last":12}`
  })
}

test "a report counts every finding, and lists the first 1,000" {
  set_time_limit(2m)
  with_chain(1_500, (_, _) => {
    ann = new_auditor("ann")
    damage("update entry set actor = 'mallory' where seq <= 1200")
    damage("update head set hash = repeat('f', 64)")
    report = run(ann)
    expect report.int_at("finding_count") == 1_201
    expect findings(report) == List.filled_by(1_000, at => "altered {at + 1}").join(", ")
  })
}

test "neither a stranger nor a node can run a check or read a report" {
  with_server(() => {
    report = run(admin())
    for client in [anonymous(), new_node("eu")] {
      for reply in [try_check(client), client.get("/checks"), read_again(client, report)] {
        expect reply.status() == 401
      }
    }

    expect admin().get("/checks").int_at("items.size") == 1
  })
}

test "everyone's reports are listed newest first, in pages and without their findings" {
  with_server(() => {
    (ann, bo) = (new_auditor("ann"), new_auditor("bo"))
    reports = [run(ann), run(admin()), run(ann, [Head { seq: 1, hash: "f".repeat(64) }])]
    page = bo.get("/checks?limit=2")
    rest = bo.get("/checks?after={page.text_at("next")}")
    expect page.int_at("items.size") == 2 and rest.int_at("items.size") == 1

    listed = [rest.json_at("items.0"), page.json_at("items.1"), page.json_at("items.0")]
    for at, report in reports {
      expect listed[at] == report.body.replace(",\"findings\":{report.json_at("findings")}", "")
      expect read_again(bo, report).body == report.body
    }

    for id in ["0", "4", "x", "{Int.max_value()}"] { expect bo.get("/checks/{id}").status() == 404 }
  })
}

test "a report outlasts its author and a restart, and the database refuses to change it" {
  with_server(() => {
    (report, boss) = (run(new_auditor("ann")), admin())
    expect boss.delete("/auditors/{boss.get("/auditors").text_at("items.0.id")}").status() == 204
    expect not try_sql("update report set checked_by = 'bo'")
    expect not try_sql("delete from report") and not try_sql("truncate report")
    start([])
    expect report.text_at("by") == "ann" and read_again(boss, report).body == report.body
  })
}

test "waiting and rejected entries give no findings, and have no hash in the chain" {
  set_time_limit(2m)
  with_chain(1_500, (_, eu) => {
    ann = new_auditor("ann")
    for seq in [1_503, 1_504] { expect post(eu, true_entry(seq)).status() == 202 }
    expect post(eu, Entry { ..true_entry(7), actor: "bo" }).status() == 409
    first = run(ann)
    expect findings(first) == "" and first.json_at("head") == json.encode(true_head(1_500))
    expect first.int_at("gaps") == 1 and first.int_at("waiting") == 2

    second = run(ann, [true_head(1_503), true_head(1_503)])
    expect findings(second) == "differs 1503"
    expect second.json_at("noted") == json.encode([true_head(1_500), true_head(1_503)])

    damage("update entry set actor = 'mallory' where status <> 'verified'")
    expect findings(run(ann)) == ""
  })
}

// Changes the actor of entry `first`, and makes every later link and hash, and the head's, match.
fn rewrite_from(first: Size, head_seq: Size) {
  var forged = copy honest_chain(head_seq)[first - 1..]
  forged[0].actor = "mallory"
  for at in 1..forged.size { forged[at].prev_hash = forged[at - 1].hash() }

  (prev_hashes, hashes) = (forged.map(next => copy next.prev_hash), forged.map(next => next.hash()))
  damage("update entry set actor = 'mallory' where seq = {first}")
  damage("""
    update entry set prev_hash = ({prev_hashes}::text[])[seq - {first} + 1],
      hash = ({hashes}::text[])[seq - {first} + 1]
    where seq >= {first}
    """)
  damage("update head set hash = {hashes[hashes.size - 1]}")
}

test "a rewritten chain is only found by a head that's noted from before" {
  set_time_limit(2m)
  with_chain(1_500, (_, _) => {
    ann = new_auditor("ann")
    rewrite_from(300, head_seq: 1_500)
    expect findings(run(ann)) == ""
    expect findings(run(ann, [true_head(299), true_head(1_200)])) == "differs 1200"
  })
}

test "an earlier unbroken report's head is noted unasked" {
  set_time_limit(2m)
  with_chain(1_500, (boss, _) => {
    ann = new_auditor("ann")
    expect findings(run(boss)) == ""
    rewrite_from(300, head_seq: 1_500)
    for _ in 0..2 { expect findings(run(ann)) == "differs 1500" }
  })
}

test "a forged head that was once called unbroken still differs when the true entries are back" {
  with_chain(5, (_, eu) => {
    ann = new_auditor("ann")
    rewrite_from(3, head_seq: 5)
    expect findings(run(ann)) == ""
    for seq in 3..=5 { rewrite(true_entry(seq)) }
    damage("update head set hash = {true_entry(5).hash()}")
    expect findings(run(ann, [true_head(5)])) == "differs 5"
    expect post(eu, true_entry(6)).status() == 200 and findings(run(ann)) == "differs 5"
  })
}

test "only the highest unbroken head is noted unasked, and all are listed by number and then hash" {
  with_chain(9, (_, eu) => {
    ann = new_auditor("ann")
    _ = run(ann)
    _ = post(eu, true_entry(10))
    _ = run(ann)
    _ = post(eu, true_entry(11))
    (low, high) = (Head { seq: 10, hash: "0".repeat(64) }, Head { seq: 10, hash: "f".repeat(64) })
    broken = run(ann, [copy high, true_head(10), copy low, true_head(2)])
    expect findings(broken) == "differs 10"
    expect broken.json_at("noted") == json.encode([true_head(2), low, true_head(10), high])
    expect run(ann).json_at("noted") == json.encode([true_head(10)])
  })
}

test "a tail that's cut off together with the head differs from an earlier report" {
  with_chain(3, (_, _) => {
    ann = new_auditor("ann")
    _ = run(ann)
    damage("delete from entry where seq = 3")
    damage("update head set seq = 2, highest_seq = 2, hash = {true_entry(2).hash()}")
    expect findings(run(ann)) == "differs 3"
  })
}

test "an entry is altered whichever of its contents is damaged, even if they can't be read" {
  change = any_damage([:altered, :unreadable])
  with_chain(3, (_, _) => {
    ann = new_auditor("ann")
    damage("update entry set {change} where seq = 2")
    expect findings(run(ann)) == "altered 2"
  })
}

test "damage to a number, a status or a hash is found" {
  cases: [(Sql, Str)] = [
    ("update entry set seq = -2 where seq = 2", "altered -2, unlinked -2, missing 2-2"),
    (
      "update entry set seq = 9223372036854775807 where seq = 2",
      "missing 2-2, stray {Int.max_value()}",
    ),
    ("update entry set seq = 3 where seq = 2", "missing 2-2, altered 3, stray 3, wrong_head 3"),
    ("update entry set status = 'rejected' where seq = 3", "missing 3-3, wrong_head 3"),
    ("update entry set prev_hash = null where seq = 1", "altered 1, unlinked 1"),
    ("update entry set hash = null where seq = 2", "altered 2, unlinked 3"),
    ("update entry set received_at = 'infinity'", ""),
    ("update head set hash = ''", "wrong_head 3"),
    ("update head set seq = 5, highest_seq = 5", "missing 4-5, wrong_head 5"),
    ("delete from entry", "missing 1-3, wrong_head 3"),
  ]

  (statement, expected) = cases[each(0..cases.size)]
  with_chain(3, (_, _) => {
    ann = new_auditor("ann")
    damage("drop index one_verified_per_seq")
    damage(statement)
    expect findings(run(ann)) == expected
  })
}

test "a second verified entry for one number is stray, wherever a batch ends" {
  seq = each(ledger.batch_size - 1..=ledger.batch_size + 1)
  with_chain(ledger.batch_size + 2, (_, _) => {
    ann = new_auditor("ann")
    damage("drop index one_verified_per_seq")
    insert_waiting([Entry { ..true_entry(seq), actor: "mallory" }])
    damage("update entry set status = 'verified'")
    expect findings(run(ann)) == "stray {seq}"
  })
}

test "a check that can't read the head gets 500, and leaves no report" {
  statements: [Sql] = ["delete from head", "update head set seq = -1"]
  statement = statements[each(0..statements.size)]
  with_chain(1, (_, _) => {
    ann = new_auditor("ann")
    damage(statement)
    expect try_check(ann).status() == 500 and ann.get("/checks").int_at("items.size") == 0
  })
}

// With a slow database, each delay puts the post that fills the gap between other reads of the
// check.
test "a check sees one moment, whenever a post or another check comes" {
  set_time_limit(5m)
  delay = 10ms * each(-20..=20)
  with_chain(1, (boss, eu) => {
    ann = new_auditor("ann")
    for seq in [3, 4] { _ = post(eu, true_entry(seq)) }
    scenarios.set_peer("sql", :slow(10ms))
    replies = tasks.map_index(2, n => {
      if n == 0 {
        scenarios.wait(200ms)
        return try_check(ann, [true_head(1)])
      }

      scenarios.wait(200ms + delay)
      expect post(eu, true_entry(2)).status() == 200
      try_check(boss)
    })

    saved = replies.filter(reply => reply.status() != 503)
    expect saved.size > 0 and ann.get("/checks").int_at("items.size") == saved.size
    for report in saved {
      expect report.status() == 201 and report.text_at("verdict") == "unbroken"
      expect (report.int_at("head.seq"), report.int_at("gaps"), report.int_at("waiting")) is (
        1,
        1,
        2,
      ) | (4, 0, 0)
    }
  })
}

test "a check isn't saved if another copy has saved a report since it began" {
  with_chain(1, (_, _) => {
    ann = new_auditor("ann")
    with db.Pool = db.new_pool(), db.Db = test_db.of_scene() {
      overtaken = db.snapshot(tx => examine(edit tx, "bo", []))
      _ = run(ann)
      expect save(overtaken) fails error.Error { status: 503, .. }
    }

    listed = ann.get("/checks")
    expect listed.int_at("items.size") == 1 and listed.text_at("items.0.by") == "ann"
  })
}

test "whatever fails during a check, its report is saved whole or not at all" {
  set_time_limit(5m)
  with_chain(3, (_, _) => {
    ann = new_auditor("ann")
    before = all_rows()
    reply = simulate(() => try_check(ann, [Head { seq: 2, hash: "f".repeat(64) }]))

    start([])
    count = ann.get("/checks").int_at("items.size")
    expect count == 1 or (count == 0 and reply.end is not :status(201))
    if count == 1 {
      report = ann.get("/checks/1")
      expect findings(report) == "differs 2" and report.int_at("head.seq") == 3
    }

    expect all_rows() == before and findings(run(ann)) == ""
  })
}

// Holds up a check for `time`, once it has read the head, and meanwhile calls `meanwhile`.
fn held_up_check(client: TestClient, time: Duration, meanwhile: concurrent fn()) -> Reply {
  (_, reply, _) = tasks.all(
    () => { expect try_sql("lock table report", held: 1s + time) },
    () => {
      scenarios.wait(1s)
      try_check(client)
    },
    () => {
      scenarios.wait(2s)
      meanwhile()
    },
  )

  reply
}

test "a check may take up to 30 minutes, and meanwhile posts go on and other checks get 503" {
  set_time_limit(2m)
  (time, is_saved) = each((29m, true), (31m, false))
  with_chain(1, (_, eu) => {
    ann = new_auditor("ann")
    reply = held_up_check(ann.with_timeout(1h), time, () => {
      expect post(eu, true_entry(2)).status() == 200
      refused = try_check(ann)
      expect refused.status() == 503 and refused.text_at("code") == "busy"
    })

    expect reply.status() == if is_saved { 201 } else { 503 }
    if is_saved {
      expect findings(reply) == "" and reply.int_at("head.seq") == 1
    }

    expect ann.get("/checks").int_at("items.size") == if is_saved { 1 } else { 0 }
    expect run(ann).int_at("head.seq") == 2
  })
}

test "a check goes on if its caller hangs up" {
  with_chain(1, (_, _) => {
    ann = new_auditor("ann")
    expect held_up_check(ann.with_timeout(5s), 10s, () => {}).end is not :status(_)
    expect scenarios.becomes_true(5s, () => ann.get("/checks").int_at("items.size") == 1)
  })
}

test "a check leaves no report if its caller is logged out or removed before it ends" {
  is_removed = each(true, false)
  with_chain(1, (boss, _) => {
    ann = new_auditor("ann")
    path = "/auditors/{boss.get("/auditors").text_at("items.0.id")}"
    reply = held_up_check(ann, 5s, () => {
      expect (if is_removed { boss.delete(path) } else { ann.post("/logout", "") }).status() == 204
    })

    expect reply.status() == 401 and boss.get("/checks").int_at("items.size") == 0
  })
}
