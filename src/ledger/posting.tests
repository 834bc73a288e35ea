// Posts that meet damage, or a stored copy of their entry. src/intake.tests has the everyday ones.
import keys
import server/scenarios { checkpoint, start }
import server/test_db
import ../testing/damaging { any_damage, damage }
import ../testing/direct { all_rows, insert_waiting, stored, try_sql }
import ../testing/reports { findings, try_check }
import ../testing/requests { head_seq, is_conflict, listed_gaps, post, shown, try_withdraw }
import ../testing/samples { honest_chain, mislinked, true_entry }
import ../testing/scenes { fake_keys, new_node, with_damaged, with_server }

with scenarios
with Keys, keys.KeyChecks = fake_keys()

test "posting an entry again replaces its damaged copy" {
  change = any_damage([:altered, :unlinked])
  with_server(() => {
    (eu, entries) = (new_node("eu"), honest_chain(2))
    _ = post(eu, entries[1])
    damage("update entry set {change}")
    since = checkpoint()
    expect post(eu, entries[1]).status() == 202 and stored() == "2 waiting"
    expect since.was_logged("dropped entry 2")
    start([])
    expect post(eu, entries[0]).int_at("head.seq") == 2
  })
}

test "a damaged copy just after the head doesn't keep the entry out" {
  with_server(() => {
    (eu, entries) = (new_node("eu"), honest_chain(1))
    insert_waiting(entries)
    damage("update entry set actor = 'mallory'")
    expect post(eu, entries[0]).status() == 200 and stored() == "1 verified"
  })
}

test "posting an entry again keeps its turn, unless its copy was damaged" {
  is_damaged = each(false, true)
  with_server(() => {
    (eu, entries) = (new_node("eu"), honest_chain(2))
    rival = Entry { ..copy entries[1], actor: "bo" }
    expect post(eu, entries[1]).status() == 202 and post(eu, rival).status() == 202
    if is_damaged { damage("update entry set subject = '' where actor = 'ann'") }
    expect post(eu, entries[1]).status() == 202
    expect post(eu, entries[0]).text_at("head.hash")
      == if is_damaged { rival.hash() } else { entries[1].hash() }
  })
}

test "posting an entry again leaves a verified copy alone, even a damaged one" {
  with_server(() => {
    (eu, first) = (new_node("eu"), honest_chain(1)[0])
    _ = post(eu, first)
    damage("update entry set actor = 'mallory'")
    expect post(eu, first).status() == 200
    expect test_db.rows("select actor || ' ' || status from entry") == [["mallory verified"]]
  })
}

test "a waiting entry with an unknown action doesn't stop the chain, and can be posted again" {
  with_damaged([15], 15, "action = 'pusx'", (boss, eu) => {
    next = post(eu, true_entry(11))
    expect next.status() == 200 and next.int_at("head.seq") == 11
    expect post(eu, true_entry(15)).status() == 202

    page = boss.get("/entries")
    expect page.int_at("items.size") == 12 and page.int_at("items.11.seq") == 15
    expect page.text_at("items.11.status") == "waiting"
      and page.json_at("items.11.intact") == "true"
    start([])
    expect listed_gaps(eu) == "12-14"
  })
}

test "a true entry is verified though its waiting copy has an unknown status" {
  is_restarted = each(false, true)
  with_damaged([12, 13], 12, "status = 'waitinf'", (boss, eu) => {
    if is_restarted { start([]) }
    for seq in [11, 12] { expect post(eu, true_entry(seq)).status() == 200 }
    expect head_seq(eu) == 13 and try_check(boss).text_at("verdict") == "unbroken"
    expect shown(boss, "status=verified")
      == List.filled_by(13, at => "{at + 1} verified").join(", ")
  })
}

test "an unknown status is shown as `unknown`, and the entry can't be withdrawn or posted out of turn" {
  seq = each(5, 10, 12)
  with_damaged([12, 13], seq, any_damage([:unknown_status]), (boss, eu) => {
    expect shown(boss, "status=unknown") == "{seq} unknown"
    expect boss.get("/entries?status=unknown").json_at("items.0.intact") == "true"
    before = all_rows()
    expect is_conflict(try_withdraw(boss, true_entry(seq)), "unknown")
    expect is_conflict(post(eu, true_entry(seq)), "unknown")
    changes: [Sql] = ["status = 'waiting'", "status = 'withdrawn'", "actor = 'bo'"]
    for change in changes {
      expect not try_sql("update entry set {change} where seq = {seq}")
    }

    expect not try_sql("delete from entry where seq = {seq}") and all_rows() == before
  })
}

test "an entry with an unknown status isn't counted as waiting, judged or dropped" {
  rival = Entry { ..true_entry(12), actor: "bo" }
  with_damaged([12], 12, any_damage([:unknown_status]), (boss, eu) => {
    start([])
    expect listed_gaps(eu) == "11-12" and try_check(boss).int_at("waiting") == 0
    expect post(eu, true_entry(11)).int_at("head.seq") == 11
    expect post(eu, rival).status() == 200 and is_conflict(post(eu, true_entry(12)), "unknown")
    start([])
    expect shown(boss, "").ends_with("11 verified, 12 unknown, 12 verified")
  })
}

test "a waiting entry whose status is damaged to `rejected` is taken at its word" {
  with_damaged([12], 12, "status = 'rejected'", (boss, eu) => {
    expect post(eu, true_entry(11)).status() == 200
    expect is_conflict(post(eu, true_entry(12)), "rejected")
    expect is_conflict(try_withdraw(boss, true_entry(12)), "rejected")
    start([])
    expect head_seq(eu) == 11 and listed_gaps(eu) == "12-12"
  })
}

test "if the head's hash is damaged while the server runs, the next entry isn't rejected for it" {
  with_server(() => {
    (eu, entries) = (new_node("eu"), honest_chain(2))
    _ = post(eu, entries[0])
    damage("update head set hash = repeat('f', 64)")
    expect post(eu, entries[1]).status() == 500 and stored() == "1 verified"
    expect post(eu, mislinked(entries[1])).status() == 500

    damage("update head set hash = {entries[0].hash()}")
    expect post(eu, entries[1]).status() == 200 and stored() == "1 verified, 2 verified"
  })
}

test "if the status of the head's own entry is unknown, a post gets 500 and stores nothing" {
  with_damaged([], 10, "status = 'verifiec'", (boss, eu) => {
    before = all_rows()
    expect post(eu, true_entry(11)).status() == 500 and all_rows() == before
    expect shown(boss, "status=unknown") == "10 unknown"
    expect boss.get("/entries?status=unknown").json_at("items.0.intact") == "true"
    expect findings(try_check(boss)) == "missing 10-10, wrong_head 10"
  })
}
