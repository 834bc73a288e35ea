import keys
import server/scenarios { checkpoint, kill, start }
import server/test_db
import ./testing/damaging { any_damage, damage, rewrite }
import ./testing/direct { all_rows, insert_waiting, stored }
import ./testing/requests { head_seq, listed_gaps, post }
import ./testing/samples { honest_chain, mislinked }
import ./testing/scenes { fake_keys, new_auditor, new_node, with_server }

with scenarios
with Keys, keys.KeyChecks = fake_keys()

test "recovery drops only the damaged entries, and lists them as gaps" {
  with_server(() => {
    (eu, entries) = (new_node("eu"), honest_chain(7))
    for seq in [1, 2, 4, 5, 6, 7] { _ = post(eu, entries[seq - 1]) }
    kill()
    damage("update entry set subject = left(subject, 4) where seq = 5")
    damage("update entry set hash = left(hash, 20) where seq = 7")
    since = checkpoint()
    start([])

    expect stored() == "1 verified, 2 verified, 4 waiting, 6 waiting"
    expect since.was_logged("dropped entry 5") and since.was_logged("dropped entry 7")
    expect head_seq(eu) == 2 and listed_gaps(eu) == "3-3, 5-5, 7-7"
    for seq in [7, 5, 3] { _ = post(eu, entries[seq - 1]) }
    expect head_seq(eu) == 7 and listed_gaps(eu) == ""
  })
}

test "recovery moves the head over whole entries, and rechecks those far beyond a gap" {
  with_server(() => {
    (eu, entries) = (new_node("eu"), honest_chain(3 * batch_size))
    kill()
    insert_waiting(entries)
    (near, far) = (batch_size + 1, 3 * batch_size - 1)
    damage("update entry set actor = 'a' where seq in ({near}, {far})")
    start([])

    expect head_seq(eu) == near - 1 and listed_gaps(eu) == "{near}-{near}, {far}-{far}"
    expect post(eu, entries[near - 1]).int_at("head.seq") == far - 1
  })
}

test "an entry whose number was damaged is a gap at its true number alone" {
  with_server(() => {
    eu = new_node("eu")
    _ = post(eu, honest_chain(2)[1])
    damage("update entry set seq = 9000")
    start([])
    expect stored() == "" and listed_gaps(eu) == "1-2"
  })
}

test "a number that's damaged while the server runs makes no false gap" {
  damaged_seq = each(1, 9000)
  with_server(() => {
    (eu, entries) = (new_node("eu"), honest_chain(7))
    for seq in [1, 2, 3, 5] { _ = post(eu, entries[seq - 1]) }
    damage("update entry set seq = {damaged_seq} where seq = 5")
    expect post(eu, entries[6]).status() == 202 and listed_gaps(eu) == "4-6"
    start([])
    expect listed_gaps(eu) == "4-6"
  })
}

test "an entry that's damaged while it waits never joins the chain" {
  with_server(() => {
    (eu, entries) = (new_node("eu"), honest_chain(3))
    for at in [1, 2] { _ = post(eu, entries[at]) }
    damage("update entry set actor = 'mallory' where seq = 2")
    expect post(eu, entries[0]).int_at("head.seq") == 1 and listed_gaps(eu) == "2-2"
    expect post(eu, entries[1]).int_at("head.seq") == 3
  })
}

test "a waiting entry whose contents are altered is dropped, at startup or by a post" {
  (change, is_restarted) = (any_damage([:altered]), each(false, true))
  with_server(() => {
    (eu, entries) = (new_node("eu"), honest_chain(3))
    for at in [1, 2] { _ = post(eu, entries[at]) }
    damage("update entry set {change} where seq = 2")
    if is_restarted {
      start([])
      expect stored() == "3 waiting"
    }

    expect post(eu, entries[0]).int_at("head.seq") == 1 and stored() == "1 verified, 3 waiting"
    expect post(eu, entries[1]).int_at("head.seq") == 3
  })
}

// The rival's number is taken by the time that it's judged, so it's kept for good.
test "a time that can't be read doesn't stop searches or downloads" {
  with_server(() => {
    (eu, ann, entries) = (new_node("eu"), new_auditor("ann"), honest_chain(2))
    _ = post(eu, entries[1])
    _ = post(eu, Entry { ..copy entries[1], actor: "mallory" })
    damage("update entry set occurred_at = 'infinity' where actor = 'mallory'")
    damage("update entry set received_at = '-infinity' where actor = 'ann'")
    expect post(eu, entries[0]).int_at("head.seq") == 2
    expect stored() == "1 verified, 2 verified, 2 rejected"

    listed = ann.get("/entries")
    expect listed.text_at("items.1.received_at") == "-000999-01-01T00:00:00.000Z"
    expect listed.text_at("items.2.occurred_at") == "+011000-01-01T00:00:00.000Z"
    expect ann.get("/entries.csv").body.lines().size == 4
  })
}

test "posting an entry again replaces its damaged copy" {
  change = any_damage([:altered, :unlinked])
  with_server(() => {
    (eu, entries) = (new_node("eu"), honest_chain(2))
    _ = post(eu, entries[1])
    damage("update entry set {change}")
    since = checkpoint()
    expect post(eu, entries[1]).status() == 202 and stored() == "2 waiting"
    expect since.was_logged("dropped entry 2")
    start([])
    expect post(eu, entries[0]).int_at("head.seq") == 2
  })
}

test "a damaged copy just after the head doesn't keep the entry out" {
  with_server(() => {
    (eu, entries) = (new_node("eu"), honest_chain(1))
    insert_waiting(entries)
    damage("update entry set actor = 'mallory'")
    expect post(eu, entries[0]).status() == 200 and stored() == "1 verified"
  })
}

test "posting an entry again keeps its turn, unless its copy was damaged" {
  is_damaged = each(false, true)
  with_server(() => {
    (eu, entries) = (new_node("eu"), honest_chain(2))
    rival = Entry { ..copy entries[1], actor: "bo" }
    expect post(eu, entries[1]).status() == 202 and post(eu, rival).status() == 202
    if is_damaged { damage("update entry set subject = '' where actor = 'ann'") }
    expect post(eu, entries[1]).status() == 202
    expect post(eu, entries[0]).text_at("head.hash")
      == if is_damaged { rival.hash() } else { entries[1].hash() }
  })
}

test "posting an entry again leaves a verified copy alone, even a damaged one" {
  with_server(() => {
    (eu, first) = (new_node("eu"), honest_chain(1)[0])
    _ = post(eu, first)
    damage("update entry set actor = 'mallory'")
    expect post(eu, first).status() == 200
    expect test_db.rows("select actor || ' ' || status from entry") == [["mallory verified"]]
  })
}

test "more rivals for one number than fit in a batch don't keep the right entry out" {
  with_server(() => {
    (eu, entries) = (new_node("eu"), honest_chain(2))
    insert_waiting(List.filled_by(batch_size + 1, n => Entry {
      ..copy entries[1],
      prev_hash: "{n}",
    }))

    _ = post(eu, entries[1])
    expect post(eu, entries[0]).int_at("head.seq") == 2
    expect not stored().contains("waiting")
  })
}

test "the first to arrive wins a number, wherever a batch ends among its rivals" {
  wrong_links = each(batch_size - 3..=batch_size)
  with_server(() => {
    (eu, entries) = (new_node("eu"), honest_chain(3))
    _ = post(eu, entries[2])
    insert_waiting(List.filled_by(wrong_links, n => Entry { ..copy entries[1], prev_hash: "{n}" }))
    _ = post(eu, entries[1])
    _ = post(eu, Entry { ..copy entries[1], actor: "mallory" })
    expect post(eu, entries[0]).text_at("head.hash") == entries[2].hash()
    expect stored()
      == "1 verified, {"2 rejected, ".repeat(wrong_links)}2 verified, 2 rejected, 3 verified"
  })
}

pub fn expect_refusal_to_start(reason: Str) {
  (before, since) = (all_rows(), checkpoint())
  start([])
  expect since.exit_codes() == [1] and since.was_logged(reason)
  expect all_rows() == before
}

test "if the head or the chain under it is damaged, the server doesn't start, and changes nothing" {
  cases: [(Sql, Str)] = [
    ("update entry set subject = '' where seq = 3", "broken at verified entry 3"),
    ("update entry set subject = '' where seq = 1", "broken at verified entry 1"),
    ("update entry set occurred_at = 'infinity' where seq = 2", "broken at verified entry 2"),
    ("update entry set status = 'waiting' where seq = 3", "2 entries are verified, up to 2"),
    ("update entry set status = 'verified' where seq = 5", "4 entries are verified, up to 5"),
    ("delete from entry where seq = 3", "2 entries are verified, up to 2"),
    ("delete from entry where seq = 2", "2 entries are verified, up to 3"),
    ("update head set hash = repeat('f', 64)", "broken at verified entry 3"),
    ("update head set seq = 2, hash = (select hash from entry where seq = 2)", "the head is at 2"),
    ("update head set seq = 5, hash = (select hash from entry where seq = 5)", "the head is at 5"),
    ("update head set seq = 0, hash = repeat('0', 64)", "the head is at 0"),
    ("delete from head", "the head's row is missing"),
  ]

  (statement, logged) = cases[each(0..cases.size)]
  with_server(() => {
    (eu, entries) = (new_node("eu"), honest_chain(5))
    for seq in [1, 2, 3, 5] { _ = post(eu, entries[seq - 1]) }
    kill()
    damage(statement)
    damage("update entry set subject = '' where seq = 5")
    expect_refusal_to_start(logged)
  })
}

test "a verified entry that's rewritten together with its hash stops the server from starting" {
  seq = each(1..=3)
  with_server(() => {
    (eu, entries) = (new_node("eu"), honest_chain(3))
    for sent in entries { _ = post(eu, sent) }
    kill()
    rewrite(Entry { ..copy entries[seq - 1], actor: "mallory" })
    expect_refusal_to_start("broken at verified entry {seq}, and 3 of the newest 3 are intact")
  })
}

test "a chain that doesn't begin with the hash of zeros stops the server from starting" {
  is_empty = each(true, false)
  with_server(() => {
    first = honest_chain(1)[0]
    forged = mislinked(first)
    if is_empty {
      damage("update head set hash = {forged.prev_hash}")
    } else {
      _ = post(new_node("eu"), first)
      rewrite(forged)
      damage("update head set hash = {forged.hash()}")
    }

    kill()
    expect_refusal_to_start("broken at verified entry 0")
  })
}

test "startup rechecks the 1,000 verified entries that end at the head, and counts the rest" {
  set_time_limit(2m)
  with_server(() => {
    (eu, entries) = (new_node("eu"), honest_chain(1_002))
    insert_waiting(entries)
    start([])
    damage("update entry set actor = 'mallory' where seq = 2")
    before = all_rows()
    start([])
    expect head_seq(eu) == 1_002 and all_rows() == before

    kill()
    damage("update entry set actor = 'mallory' where seq = 3")
    expect_refusal_to_start("broken at verified entry 3, and 999 of the newest 1000 are intact")
    rewrite(Entry { ..copy entries[2], actor: "mallory" })
    expect_refusal_to_start("broken at verified entry 3, and 1000 of the newest 1000 are intact")

    rewrite(entries[2])
    damage("delete from entry where seq = 1")
    expect_refusal_to_start("1001 entries are verified, up to 1002")
  })
}

test "if the head's hash is damaged while the server runs, the next entry isn't rejected for it" {
  with_server(() => {
    (eu, entries) = (new_node("eu"), honest_chain(2))
    _ = post(eu, entries[0])
    damage("update head set hash = repeat('f', 64)")
    expect post(eu, entries[1]).status() == 500 and stored() == "1 verified"
    expect post(eu, mislinked(entries[1])).status() == 500

    damage("update head set hash = {entries[0].hash()}")
    expect post(eu, entries[1]).status() == 200 and stored() == "1 verified, 2 verified"
  })
}

test "recovery restores a highest number that was damaged to a lower one" {
  with_server(() => {
    eu = new_node("eu")
    _ = post(eu, honest_chain(3)[2])
    damage("update head set highest_seq = 0")
    start([])
    expect listed_gaps(eu) == "1-2"
  })
}
