// Entries that are damaged with the database's rules off, as a node and an auditor see them.
import json
import keys
import sql
import server/scenarios { TestClient, checkpoint, kill, start }
import server/test_db
import ./entry { Entry }
import ./ledger { Status }
import ./search
import ./testing/damaging { Harm, any_damage, damage, damages }
import ./testing/direct { above_ten, all_rows, stored, try_sql }
import ./testing/reports { findings, try_check }
import ./testing/requests {
  head_seq, is_conflict, listed_gaps, post, sheet_rows, shown, try_withdraw,
}
import ./testing/samples { true_entry }
import ./testing/scenes { admin, fake_keys, new_node, with_chain, with_damaged, with_server }

with scenarios
with Keys, keys.KeyChecks = fake_keys()

test "a waiting entry with an unknown action doesn't stop the chain, and can be posted again" {
  with_damaged([15], 15, "action = 'pusx'", (boss, eu) => {
    next = post(eu, true_entry(11))
    expect next.status() == 200 and next.int_at("head.seq") == 11
    expect post(eu, true_entry(15)).status() == 202

    page = boss.get("/entries")
    expect page.int_at("items.size") == 12 and page.int_at("items.11.seq") == 15
    expect page.text_at("items.11.status") == "waiting"
      and page.json_at("items.11.intact") == "true"
    start([])
    expect listed_gaps(eu) == "12-14"
  })
}

test "a waiting entry that can't be read is dropped, at startup or by a post" {
  (change, is_restarted) = (any_damage([:unreadable]), each(false, true))
  with_damaged([12, 13], 12, change, (_, eu) => {
    since = checkpoint()
    if is_restarted {
      start([])
      expect since.was_logged("dropped entry 12")
      expect listed_gaps(eu) == "11-12" and above_ten() == "13 waiting"
    }

    expect post(eu, true_entry(11)).status() == 200 and since.was_logged("dropped entry 12")
    filler = post(eu, true_entry(12))
    expect filler.status() == 200 and filler.int_at("head.seq") == 13
  })
}

test "a waiting rival that can't be read is kept as rejected once its number is taken" {
  change = any_damage([:unreadable])
  with_chain(
    10,
    waiting: [true_entry(12), Entry { ..true_entry(12), subject: "rival" }],
    (_, eu) => {
      damage("update entry set {change} where subject = 'rival'")
      expect post(eu, true_entry(11)).int_at("head.seq") == 12
      start([])
      expect above_ten() == "11 verified, 12 verified, 12 rejected"
    },
  )
}

// A failing disk changes a row and leaves the table's constraints as they were.
test "an entry with an unknown action can be rejected or withdrawn though the constraint is in force" {
  (rival, is_withdrawn) = (Entry { ..true_entry(12), subject: "rival" }, each(false, true))
  with_chain(10, waiting: [true_entry(12), copy rival], (boss, eu) => {
    damage("""
      do $$
      declare rule text := (
        select pg_get_constraintdef(oid) from pg_constraint where conname = 'entry_action_check');
      begin
        alter table entry drop constraint entry_action_check;
        update entry set action = 'pusx' where subject = 'rival';
        execute 'alter table entry add constraint entry_action_check ' || rule || ' not valid';
      end $$
      """)

    expect not try_sql("update entry set action = 'pusx' where seq = 12 and subject <> 'rival'")
    if is_withdrawn { expect try_withdraw(boss, rival).status() == 200 }
    expect post(eu, true_entry(11)).status() == 200
    expect above_ten()
      == "11 verified, 12 verified, 12 {if is_withdrawn { "withdrawn" } else { "rejected" }}"
  })
}

test "a verified entry that can't be read is still shown, and startup says which it is" {
  with_damaged([], 5, any_damage([:unreadable]), (boss, _) => {
    page = boss.get("/entries")
    expect page.int_at("items.size") == 10 and page.int_at("items.4.seq") == 5
    expect page.text_at("items.4.status") == "verified"
      and page.json_at("items.4.intact") == "false"
    kill()
    ledger.expect_refusal_to_start("broken at verified entry 5, and 9 of the newest 10 are intact")
  })
}

fn verified(numbers: [Int]) -> Text { numbers.map(seq => "{seq} verified").join(", ") }

test "entries above a head that was set back are still shown as verified" {
  with_chain(10, (boss, _) => {
    damage("update head set seq = 5, hash = {true_entry(5).hash()}")
    for query in ["", "status=verified"] {
      expect shown(boss, query) == verified([1, 2, 3, 4, 5, 6, 7, 8, 9, 10])
    }

    expect shown(boss, "status=waiting") == ""
    expect findings(try_check(boss)) == "stray 6, stray 7, stray 8, stray 9, stray 10"
  })
}

test "a verified entry whose number was raised is still shown as verified" {
  with_damaged([], 5, "seq = 500", (boss, _) => {
    expect shown(boss, "status=verified") == verified([1, 2, 3, 4, 6, 7, 8, 9, 10, 500])
    expect boss.get("/entries?status=verified").json_at("items.9.intact") == "false"
    expect sheet_rows(boss, "status=verified")[10].last() == "false"
  })
}

test "searches show every entry though one has an unknown status, and a check and startup notice it" {
  with_damaged([12, 13], 5, "status = 'verifiec'", (boss, _) => {
    for query in ["", "node=eu"] {
      expect boss.get("/entries?{query}").int_at("items.size") == 12
      expect sheet_rows(boss, query).size == 1 + 12
    }

    expect try_check(boss).text_at("verdict") == "broken"
    kill()
    ledger.expect_refusal_to_start("the head is at 10, but 9 entries are verified")
  })
}

test "a true entry is verified though its waiting copy has an unknown status" {
  is_restarted = each(false, true)
  with_damaged([12, 13], 12, "status = 'waitinf'", (boss, eu) => {
    if is_restarted { start([]) }
    for seq in [11, 12] { expect post(eu, true_entry(seq)).status() == 200 }
    expect head_seq(eu) == 13 and try_check(boss).text_at("verdict") == "unbroken"
    expect shown(boss, "status=verified") == verified(List.filled_by(13, at => at + 1))
  })
}

test "an unknown status is shown as `unknown`, and the entry can't be withdrawn or posted out of turn" {
  seq = each(5, 10, 12)
  with_damaged([12, 13], seq, any_damage([:unknown_status]), (boss, eu) => {
    expect shown(boss, "status=unknown") == "{seq} unknown"
    expect boss.get("/entries?status=unknown").json_at("items.0.intact") == "true"
    before = all_rows()
    expect is_conflict(try_withdraw(boss, true_entry(seq)), "unknown")
    expect is_conflict(post(eu, true_entry(seq)), "unknown")
    changes: [Sql] = ["status = 'waiting'", "status = 'withdrawn'", "actor = 'bo'"]
    for change in changes {
      expect not try_sql("update entry set {change} where seq = {seq}")
    }

    expect not try_sql("delete from entry where seq = {seq}") and all_rows() == before
  })
}

test "an entry with an unknown status isn't counted as waiting, judged or dropped" {
  rival = Entry { ..true_entry(12), actor: "bo" }
  with_damaged([12], 12, any_damage([:unknown_status]), (boss, eu) => {
    start([])
    expect listed_gaps(eu) == "11-12" and try_check(boss).int_at("waiting") == 0
    expect post(eu, true_entry(11)).int_at("head.seq") == 11
    expect post(eu, rival).status() == 200 and is_conflict(post(eu, true_entry(12)), "unknown")
    start([])
    expect shown(boss, "").ends_with("11 verified, 12 unknown, 12 verified")
  })
}

test "a waiting entry whose status is damaged to `rejected` is taken at its word" {
  with_damaged([12], 12, "status = 'rejected'", (boss, eu) => {
    expect post(eu, true_entry(11)).status() == 200
    expect is_conflict(post(eu, true_entry(12)), "rejected")
    expect is_conflict(try_withdraw(boss, true_entry(12)), "rejected")
    start([])
    expect head_seq(eu) == 11 and listed_gaps(eu) == "12-12"
  })
}

test "a waiting entry whose number is null is shown last as 0, and waits for good" {
  with_damaged([12, 13], 12, "seq = null", (boss, eu) => {
    start([])
    expect shown(boss, "").ends_with("10 verified, 13 waiting, 0 waiting")
    expect boss.get("/entries").json_at("items.11.intact") == "false"
    expect sheet_rows(boss, "")[12].last() == "false"

    for seq in [11, 12] { expect post(eu, true_entry(seq)).status() == 200 }
    expect head_seq(eu) == 13
    report = try_check(boss)
    expect report.text_at("verdict") == "unbroken"
    expect report.int_at("gaps") == 0 and report.int_at("waiting") == 1
  })
}

test "a text that's null is left out of a search, and is empty in a spreadsheet" {
  with_damaged([], 5, "actor = null", (boss, _) => {
    page = boss.get("/entries")
    expect page.text_at("items.4.status") == "verified"
      and page.json_at("items.4.intact") == "false"
    expect not page.json_at("items.4").contains(`"actor"`)

    rows = sheet_rows(boss, "")
    expect rows[0][5] == "actor" and rows[5][5] == "" and rows[5].last() == "false"
  })
}

test "if the status of the head's own entry is unknown, a post gets 500 and stores nothing" {
  with_damaged([], 10, "status = 'verifiec'", (boss, eu) => {
    before = all_rows()
    expect post(eu, true_entry(11)).status() == 500 and all_rows() == before
    expect shown(boss, "status=unknown") == "10 unknown"
    expect boss.get("/entries?status=unknown").json_at("items.0.intact") == "true"
    expect findings(try_check(boss)) == "missing 10-10, wrong_head 10"
  })
}

test "a withdrawn entry's gap stays gone if its status is damaged" {
  with_chain(10, waiting: [true_entry(12), true_entry(15)], (boss, eu) => {
    expect try_withdraw(boss, true_entry(15)).status() == 200
    damage("update entry set status = 'withdrawm' where seq = 15")
    start([])
    expect listed_gaps(eu) == "11-11"
    expect try_withdraw(boss, true_entry(12)).status() == 200 and listed_gaps(eu) == ""
  })
}

test "a download goes on showing an unknown status if the entry is verified meanwhile" {
  wanted = if each(true, false) { some(each(Status.all)) } else { none }
  with_damaged([12, 13], 12, any_damage([:unknown_status]), (_, eu) => {
    later = search.later_page(wanted, () => {
      for seq in [11, 12] { expect post(eu, true_entry(seq)).status() == 200 }
    })

    expect later
      == having(wanted, "{verified([1, 2, 3, 4, 5, 6, 7, 8, 9, 10])}, 12 unknown, 13 waiting")
  })
}

test "damage is tried in each of an entry's columns, apart from its key" {
  with_server(() => {
    for row in test_db.rows("""
      select column_name::text from information_schema.columns
      where table_name = 'entry' and column_name <> 'id'
      """) {
      expect damages.any(((column, _, _)) => row[0] == "{column}")
    }
  })
}

test "no damage to a waiting entry keeps the service from starting, or a true entry out" {
  set_time_limit(5m)
  (change, is_restarted) = (any_damage(Harm.all), each(false, true))
  with_damaged([12, 13], 12, change, (boss, eu) => {
    if is_restarted { start([]) }
    for seq in [11, 12] { expect post(eu, true_entry(seq)).status() == 200 }
    start([])
    report = try_check(boss)
    expect report.text_at("verdict") == "unbroken" and report.int_at("gaps") == 0
    expect report.text_at("head.hash") == true_entry(13).hash()
  })
}

test "whatever the damage to a verified entry, startup changes nothing" {
  set_time_limit(5m)
  harm = each(Harm.all)
  with_damaged([12], 5, any_damage([harm]), (_, _) => {
    kill()
    (before, since) = (all_rows(), checkpoint())
    start([])
    expect since.exit_codes().has(1) == (harm is not :harmless) and all_rows() == before
  })
}

// Leaves entries of every kind, each with a subject of its own. Entry 3 was withdrawn and brought
// back.
fn with_every_status(scene: fn(TestClient, TestClient)) {
  with_server(() => {
    (boss, eu) = (admin(), new_node("eu"))
    for seq in [1, 3, 4, 5, 6, 7] { _ = post(eu, true_entry(seq)) }
    for seq in [3, 4] { _ = try_withdraw(boss, true_entry(seq)) }
    for seq in [2, 3] { _ = post(eu, true_entry(seq)) }
    for seq in [3, 5] {
      _ = post(eu, Entry { ..true_entry(seq), subject: "rival@{seq}" })
    }

    expect stored()
      == "1 verified, 2 verified, 3 verified, 3 rejected, 4 withdrawn, 5 waiting, 5 waiting, 6 waiting, 7 waiting"
    scene(boss, eu)
  })
}

// Moves the head, or an entry of each kind, to where its status says that it can't be.
const displacements: [Sql] = [
  "update head set seq = 0, hash = repeat('0', 64)",
  "update head set seq = 1, hash = (select hash from entry where seq = 1)",
  "update head set seq = 9000, highest_seq = 9000",
  "update entry set seq = 500 where seq = 2",
  "update entry set seq = 500 where subject = 'left-pad@3'",
  "update entry set seq = 500 where subject = 'rival@3'",
  "update entry set seq = 500 where seq = 4",
  "update entry set seq = 1 where seq = 4",
  "update entry set seq = 1 where seq = 7",
]

// Those of these entries that a search for `wanted` should show.
fn having(wanted: Status?, entries: Str) -> Text {
  entries.split_text(", ").filter(found => found.ends_with(wanted?.name else "")).join(", ")
}

test "wherever the head or an entry is moved, a download shows the statuses that were stored as it began" {
  set_time_limit(5m)
  statement = displacements[each(0..displacements.size)]
  wanted = if each(true, false) { some(each(Status.all)) } else { none }
  with_every_status((boss, eu) => {
    damage(statement)
    expected = having(wanted, stored())
    expect shown(boss, "status={wanted?.name else ""}") == expected

    later = search.later_page(wanted, () => {
      _ = try_withdraw(boss, true_entry(6))
      for seq in [4, 6, 8] { _ = post(eu, true_entry(seq)) }
    })

    expect later == expected
  })
}

// The hash of each entry that a search gives, however many pages that takes.
fn hashes_found(client: TestClient, query: Str) -> List<Text> {
  var hashes = List<Text>(), path = "/entries?{query}"
  loop {
    page = json.parse(client.get(path).body)
    for item in page.at("items").items() { hashes.push(item.at("hash").opt_text() else "") }
    path = "/entries?{query}&after={page.at("next").opt_text() else return hashes}"
  }
}

test "whatever the damage, searches and spreadsheets show each entry once, and under one status" {
  set_time_limit(5m)
  change = any_damage(Harm.all)
  with_every_status((boss, _) => {
    damage("update entry set {change} where (seq in (2, 4, 6) or subject = 'rival@3')")
    hashes = test_db.rows("select hash from entry").map(row => copy row[0] else "").sorted()
    expect hashes_found(boss, "limit=2").sorted() == hashes

    everything = shown(boss, "")
    for status in Status.all {
      expect shown(boss, "status={status}") == having(status, everything)
    }
  })
}
