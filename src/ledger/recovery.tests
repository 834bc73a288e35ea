import keys
import server/scenarios { checkpoint, kill, start }
import ../testing/damaging { Harm, any_damage, damage, rewrite }
import ../testing/direct { above_ten, all_rows, insert_waiting, stored }
import ../testing/reports { try_check }
import ../testing/requests { head_seq, listed_gaps, post }
import ../testing/samples { honest_chain, mislinked, true_entry }
import ../testing/scenes { fake_keys, new_node, with_damaged, with_server }

with scenarios
with Keys, keys.KeyChecks = fake_keys()

test "recovery drops only the damaged entries, and lists them as gaps" {
  with_server(() => {
    (eu, entries) = (new_node("eu"), honest_chain(7))
    for seq in [1, 2, 4, 5, 6, 7] { _ = post(eu, entries[seq - 1]) }
    kill()
    damage("update entry set subject = left(subject, 4) where seq = 5")
    damage("update entry set hash = left(hash, 20) where seq = 7")
    since = checkpoint()
    start([])

    expect stored() == "1 verified, 2 verified, 4 waiting, 6 waiting"
    expect since.was_logged("dropped entry 5") and since.was_logged("dropped entry 7")
    expect head_seq(eu) == 2 and listed_gaps(eu) == "3-3, 5-5, 7-7"
    for seq in [7, 5, 3] { _ = post(eu, entries[seq - 1]) }
    expect head_seq(eu) == 7 and listed_gaps(eu) == ""
  })
}

test "recovery moves the head over whole entries, and rechecks those far beyond a gap" {
  with_server(() => {
    (eu, entries) = (new_node("eu"), honest_chain(3 * batch_size))
    kill()
    insert_waiting(entries)
    (near, far) = (batch_size + 1, 3 * batch_size - 1)
    damage("update entry set actor = 'a' where seq in ({near}, {far})")
    start([])

    expect head_seq(eu) == near - 1 and listed_gaps(eu) == "{near}-{near}, {far}-{far}"
    expect post(eu, entries[near - 1]).int_at("head.seq") == far - 1
  })
}

test "a waiting entry whose contents are altered is dropped, at startup or by a post" {
  (change, is_restarted) = (any_damage([:altered]), each(false, true))
  with_server(() => {
    (eu, entries) = (new_node("eu"), honest_chain(3))
    for at in [1, 2] { _ = post(eu, entries[at]) }
    damage("update entry set {change} where seq = 2")
    if is_restarted {
      start([])
      expect stored() == "3 waiting"
    }

    expect post(eu, entries[0]).int_at("head.seq") == 1 and stored() == "1 verified, 3 waiting"
    expect post(eu, entries[1]).int_at("head.seq") == 3
  })
}

test "a waiting entry that can't be read is dropped, at startup or by a post" {
  (change, is_restarted) = (any_damage([:unreadable]), each(false, true))
  with_damaged([12, 13], 12, change, (_, eu) => {
    since = checkpoint()
    if is_restarted {
      start([])
      expect since.was_logged("dropped entry 12")
      expect listed_gaps(eu) == "11-12" and above_ten() == "13 waiting"
    }

    expect post(eu, true_entry(11)).status() == 200 and since.was_logged("dropped entry 12")
    filler = post(eu, true_entry(12))
    expect filler.status() == 200 and filler.int_at("head.seq") == 13
  })
}

test "no damage to a waiting entry keeps the service from starting, or a true entry out" {
  set_time_limit(5m)
  (change, is_restarted) = (any_damage(Harm.all), each(false, true))
  with_damaged([12, 13], 12, change, (boss, eu) => {
    if is_restarted { start([]) }
    for seq in [11, 12] { expect post(eu, true_entry(seq)).status() == 200 }
    start([])
    report = try_check(boss)
    expect report.text_at("verdict") == "unbroken" and report.int_at("gaps") == 0
    expect report.text_at("head.hash") == true_entry(13).hash()
  })
}

fn expect_refusal_to_start(reason: Str) {
  (before, since) = (all_rows(), checkpoint())
  start([])
  expect since.exit_codes() == [1] and since.was_logged(reason)
  expect all_rows() == before
}

test "if the head or the chain under it is damaged, the server doesn't start, and changes nothing" {
  cases: [(Sql, Str)] = [
    ("update entry set subject = '' where seq = 3", "broken at verified entry 3"),
    ("update entry set subject = '' where seq = 1", "broken at verified entry 1"),
    ("update entry set occurred_at = 'infinity' where seq = 2", "broken at verified entry 2"),
    ("update entry set status = 'waiting' where seq = 3", "2 entries are verified, up to 2"),
    ("update entry set status = 'verified' where seq = 5", "4 entries are verified, up to 5"),
    ("delete from entry where seq = 3", "2 entries are verified, up to 2"),
    ("delete from entry where seq = 2", "2 entries are verified, up to 3"),
    ("update head set hash = repeat('f', 64)", "broken at verified entry 3"),
    ("update head set seq = 2, hash = (select hash from entry where seq = 2)", "the head is at 2"),
    ("update head set seq = 5, hash = (select hash from entry where seq = 5)", "the head is at 5"),
    ("update head set seq = 0, hash = repeat('0', 64)", "the head is at 0"),
    ("delete from head", "the head's row is missing"),
  ]

  (statement, logged) = cases[each(0..cases.size)]
  with_server(() => {
    (eu, entries) = (new_node("eu"), honest_chain(5))
    for seq in [1, 2, 3, 5] { _ = post(eu, entries[seq - 1]) }
    kill()
    damage(statement)
    damage("update entry set subject = '' where seq = 5")
    expect_refusal_to_start(logged)
  })
}

test "startup says which verified entry can't be read" {
  with_damaged([], 5, any_damage([:unreadable]), (_, _) => {
    kill()
    expect_refusal_to_start("broken at verified entry 5, and 9 of the newest 10 are intact")
  })
}

test "startup notices that a verified entry's status is unknown" {
  with_damaged([12, 13], 5, "status = 'verifiec'", (_, _) => {
    kill()
    expect_refusal_to_start("the head is at 10, but 9 entries are verified")
  })
}

test "whatever the damage to a verified entry, startup changes nothing" {
  set_time_limit(5m)
  harm = each(Harm.all)
  with_damaged([12], 5, any_damage([harm]), (_, _) => {
    kill()
    (before, since) = (all_rows(), checkpoint())
    start([])
    expect since.exit_codes().has(1) == (harm is not :harmless) and all_rows() == before
  })
}

test "a verified entry that's rewritten together with its hash stops the server from starting" {
  seq = each(1..=3)
  with_server(() => {
    (eu, entries) = (new_node("eu"), honest_chain(3))
    for sent in entries { _ = post(eu, sent) }
    kill()
    rewrite(Entry { ..copy entries[seq - 1], actor: "mallory" })
    expect_refusal_to_start("broken at verified entry {seq}, and 3 of the newest 3 are intact")
  })
}

test "a chain that doesn't begin with the hash of zeros stops the server from starting" {
  is_empty = each(true, false)
  with_server(() => {
    first = honest_chain(1)[0]
    forged = mislinked(first)
    if is_empty {
      damage("update head set hash = {forged.prev_hash}")
    } else {
      _ = post(new_node("eu"), first)
      rewrite(forged)
      damage("update head set hash = {forged.hash()}")
    }

    kill()
    expect_refusal_to_start("broken at verified entry 0")
  })
}

test "startup rechecks the 1,000 verified entries that end at the head, and counts the rest" {
  set_time_limit(2m)
  with_server(() => {
    (eu, entries) = (new_node("eu"), honest_chain(1_002))
    insert_waiting(entries)
    start([])
    damage("update entry set actor = 'mallory' where seq = 2")
    before = all_rows()
    start([])
    expect head_seq(eu) == 1_002 and all_rows() == before

    kill()
    damage("update entry set actor = 'mallory' where seq = 3")
    expect_refusal_to_start("broken at verified entry 3, and 999 of the newest 1000 are intact")
    rewrite(Entry { ..copy entries[2], actor: "mallory" })
    expect_refusal_to_start("broken at verified entry 3, and 1000 of the newest 1000 are intact")

    rewrite(entries[2])
    damage("delete from entry where seq = 1")
    expect_refusal_to_start("1001 entries are verified, up to 1002")
  })
}

test "recovery restores a highest number that was damaged to a lower one" {
  with_server(() => {
    eu = new_node("eu")
    _ = post(eu, honest_chain(3)[2])
    damage("update head set highest_seq = 0")
    start([])
    expect listed_gaps(eu) == "1-2"
  })
}

test "whatever fails during recovery, it's done whole or not at all" {
  set_time_limit(5m)
  with_server(() => {
    (eu, entries) = (new_node("eu"), honest_chain(4))
    _ = post(eu, entries[0])
    kill()
    insert_waiting(entries[1..])
    damage("update entry set actor = 'mallory' where seq = 3")
    recovered = "1 verified, 2 verified, 4 waiting"
    simulate(() => {
      start([])
      expect stored() == recovered or stored() == "1 verified, 2 waiting, 3 waiting, 4 waiting"
    })

    start([])
    expect stored() == recovered and head_seq(eu) == 2 and listed_gaps(eu) == "3-3"
  })
}
