import keys
import tasks
import server/scenarios { anonymous, start }
import ../testing/damaging { any_damage, damage }
import ../testing/direct { above_ten, all_rows, insert_waiting, stored, try_sql }
import ../testing/reports { try_check }
import ../testing/requests {
  expect_lasting_gaps, head_seq, is_conflict, listed_gaps, post, sheet_rows, try_withdraw,
  try_withdraw_pair,
}
import ../testing/samples { honest_chain, mislinked, mistaken, true_entry }
import ../testing/scenes { admin, fake_keys, new_auditor, new_node, with_chain, with_server }

with scenarios
with Keys, keys.KeyChecks = fake_keys()

test "a withdrawn entry is still shown, and neither asking nor posting again changes anything" {
  with_chain(10, waiting: [mistaken()], (boss, eu) => {
    ann = new_auditor("ann")
    expect listed_gaps(ann) == "11-11999"
    reply = try_withdraw(boss, mistaken())
    expect reply.status() == 200
    expect reply.body
      == "\{\"seq\":12000,\"hash\":\"{mistaken().hash()}\",\"status\":\"withdrawn\"}"

    before = all_rows()
    again = try_withdraw(boss, mistaken())
    expect again.status() == 200 and again.body == reply.body
    expect is_conflict(post(eu, mistaken()), "withdrawn") and all_rows() == before

    page = ann.get("/entries?status=withdrawn")
    expect page.int_at("items.size") == 1 and page.text_at("items.0.hash") == mistaken().hash()
    expect page.text_at("items.0.status") == "withdrawn"
      and page.json_at("items.0.intact") == "true"
    [_, cells] = sheet_rows(ann, "status=withdrawn") else panic("one entry matches")
    expect cells[0] == "12000" and cells[1] == "withdrawn" and cells.last() == "true"
    expect ann.get("/entries").json_at("items.10") == page.json_at("items.0")
    expect ann.get("/entries?status=waiting").int_at("items.size") == 0
    expect sheet_rows(ann, "status=waiting").size == 1
  })
}

test "a withdrawn entry isn't judged when the head reaches it, so its rival takes the number" {
  (first, second) = (true_entry(13), Entry { ..true_entry(13), actor: "bo" })
  with_chain(10, waiting: [copy first, copy second], (boss, eu) => {
    expect try_withdraw(boss, first).status() == 200 and listed_gaps(eu) == "11-12"
    for seq in [11, 12] { expect post(eu, true_entry(seq)).status() == 200 }
    expect eu.get("/head").text_at("hash") == second.hash()
    expect is_conflict(post(eu, first), "withdrawn")
    start([])
    expect above_ten() == "11 verified, 12 verified, 13 withdrawn, 13 verified"
    expect try_withdraw(boss, first).status() == 200
  })
}

test "only the admin withdraws, only what's waiting, and a refusal changes nothing" {
  wrong_link = mislinked(true_entry(11))
  with_chain(10, waiting: [mistaken()], (boss, eu) => {
    expect is_conflict(post(eu, wrong_link), "rejected")
    before = all_rows()
    expect try_withdraw(new_auditor("ann"), mistaken()).status() == 403
    for client in [eu, anonymous()] { expect try_withdraw(client, mistaken()).status() == 401 }

    hash = mistaken().hash()
    for (seq, sent_hash, status) in [
      (12_000, wrong_link.hash(), 404),
      (11_999, copy hash, 404),
      ((1 << 53) - 1, copy hash, 404),
      (12_000, copy hash[..63], 400),
      (12_000, hash.upper_ascii(), 400),
      (0, copy hash, 400),
      (1 << 53, copy hash, 400),
    ] {
      expect try_withdraw_pair(boss, seq, sent_hash).status() == status
    }

    bodies: [Str] = [
      `{"seq":12000}`,
      `{"hash":"?"}`,
      `{"seq":12000,"hash":"?","all":true}`,
      "[]",
      "",
    ]
    for body in bodies {
      expect boss.post("/entries/withdraw", body.replace("?", hash)).status() == 400
    }

    expect is_conflict(try_withdraw(boss, wrong_link), "rejected")
    for seq in [1, 10] {
      expect is_conflict(try_withdraw(boss, true_entry(seq)), "verified")
    }

    expect above_ten() == "11 rejected, 12000 waiting" and listed_gaps(eu) == "11-11999"
    expect all_rows() == before
  })
}

test "a damaged entry can be withdrawn, is never dropped, and doesn't keep the true one out" {
  change = any_damage([:altered, :unreadable])
  with_chain(10, waiting: [true_entry(12)], (boss, eu) => {
    _ = new_node("us")
    damage("update entry set {change} where seq = 12")
    expect try_withdraw(boss, true_entry(12)).status() == 200
    expect is_conflict(post(eu, true_entry(12)), "withdrawn")
    start([])
    expect post(eu, true_entry(11)).int_at("head.seq") == 11
    expect boss.get("/entries?status=withdrawn").json_at("items.0.intact") == "false"

    expect post(eu, true_entry(12)).int_at("head.seq") == 12
    expect above_ten() == "11 verified, 12 verified"
    expect try_check(boss).text_at("verdict") == "unbroken"
  })
}

test "an entry that was withdrawn by a slip is verified if it's posted again when it's next" {
  with_chain(10, waiting: [true_entry(12), true_entry(13)], (boss, eu) => {
    expect try_withdraw(boss, true_entry(12)).status() == 200
    received_at = boss.get("/entries").text_at("items.10.received_at")
    expect is_conflict(post(eu, true_entry(12)), "withdrawn")
    filler = post(eu, true_entry(11))
    expect filler.status() == 200 and filler.int_at("head.seq") == 11 and listed_gaps(eu) == "12-12"

    start([])
    expect eu.get("/head").int_at("seq") == 11
    again = post(eu, true_entry(12))
    expect again.status() == 200 and again.int_at("head.seq") == 13 and listed_gaps(eu) == ""
    page = boss.get("/entries")
    expect page.int_at("items.size") == 13 and page.int_at("items.11.seq") == 12
    expect page.text_at("items.11.status") == "verified"
    expect page.text_at("items.11.received_at") == received_at
    expect boss.get("/entries?status=withdrawn").int_at("items.size") == 0
    expect is_conflict(try_withdraw(boss, true_entry(12)), "verified")
  })
}

test "once a rival takes a withdrawn entry's number, the entries that built on it are rejected" {
  rival = Entry { ..true_entry(12), actor: "bo" }
  with_chain(10, waiting: [true_entry(12), true_entry(13)], (boss, eu) => {
    expect try_withdraw(boss, true_entry(12)).status() == 200
    expect post(eu, true_entry(11)).status() == 200 and post(eu, rival).status() == 200
    expect is_conflict(post(eu, true_entry(12)), "withdrawn")
    expect head_seq(eu) == 12 and listed_gaps(eu) == "13-13"
    expect above_ten() == "11 verified, 12 withdrawn, 12 verified, 13 rejected"
    expect try_check(boss).text_at("verdict") == "unbroken"
  })
}

test "a withdrawn entry that's next and doesn't link stays withdrawn, and leaves no gap" {
  wrong_link = mislinked(true_entry(12))
  with_chain(10, waiting: [copy wrong_link], (boss, eu) => {
    expect try_withdraw(boss, wrong_link).status() == 200
      and post(eu, true_entry(11)).status() == 200
    before = all_rows()
    expect is_conflict(post(eu, wrong_link), "withdrawn") and all_rows() == before
    expect_lasting_gaps(eu, "")
    expect post(eu, true_entry(12)).status() == 200
  })
}

test "damage to a withdrawn entry's link, hash or number doesn't keep the true one out" {
  cases: [(Sql, Str)] = [
    ("prev_hash = ''", "11 verified, 12 verified"),
    ("hash = ''", "11 verified, 12 withdrawn, 12 verified"),
    ("seq = 9000", "11 verified, 12 verified, 9000 withdrawn"),
  ]

  (change, expected) = cases[each(0..cases.size)]
  with_chain(10, waiting: [true_entry(12)], (boss, eu) => {
    expect try_withdraw(boss, true_entry(12)).status() == 200
    damage("update entry set {change} where seq = 12")
    for seq in [11, 12] { expect post(eu, true_entry(seq)).int_at("head.seq") == seq }
    expect_lasting_gaps(eu, "")
    expect above_ten() == expected
  })
}

test "a gap that only a withdrawn entry caused is gone, for a check too, and after a restart" {
  with_chain(10, waiting: [mistaken()], (boss, eu) => {
    expect listed_gaps(eu) == "11-11999" and try_withdraw(boss, mistaken()).status() == 200
    expect is_conflict(post(eu, mistaken()), "withdrawn")
    expect_lasting_gaps(eu, "")
    report = try_check(new_auditor("ann"))
    expect report.text_at("verdict") == "unbroken"
    expect report.int_at("gaps") == 0 and report.int_at("waiting") == 0
  })
}

test "each withdrawal leaves the gaps that the other entries cause" {
  with_chain(10, waiting: [true_entry(13), true_entry(14), mistaken()], (boss, eu) => {
    expect listed_gaps(eu) == "11-12, 15-11999"
    for (sent, left) in [(mistaken(), "11-12"), (true_entry(13), "11-13"), (true_entry(14), "")] {
      expect try_withdraw(boss, sent).status() == 200
      expect_lasting_gaps(eu, left)
    }
  })
}

test "a rejected entry's number still counts" {
  with_chain(10, waiting: [mistaken()], (boss, eu) => {
    expect post(eu, mislinked(true_entry(11))).status() == 409
    expect try_withdraw(boss, mistaken()).status() == 200
    expect_lasting_gaps(eu, "11-11")
  })
}

test "a dropped entry still counts at its true number, whether it's dropped before or after" {
  (change, is_dropped_first) = (any_damage([:altered, :renamed]), each(true, false))
  with_chain(10, waiting: [true_entry(15), mistaken()], (boss, eu) => {
    damage("update entry set {change} where seq = 15")
    if is_dropped_first {
      start([])
      expect try_withdraw(boss, true_entry(15)).status() == 404
    }

    expect try_withdraw(boss, mistaken()).status() == 200
    if not is_dropped_first { start([]) }
    expect above_ten() == "12000 withdrawn"
    expect_lasting_gaps(eu, "11-15")
  })
}

test "a damaged entry that's withdrawn as a search shows it leaves no gap" {
  change = any_damage([:altered, :renamed])
  with_chain(10, waiting: [mistaken()], (boss, eu) => {
    damage("update entry set {change} where seq = 12000")
    shown = boss.get("/entries?status=waiting")
    (seq, hash) = (shown.int_at("items.0.seq"), shown.text_at("items.0.hash"))
    expect try_withdraw_pair(boss, seq, hash).status() == 200
    expect_lasting_gaps(eu, "")
    expect above_ten() == "{seq} withdrawn"
  })
}

test "a withdrawn entry leaves no gap though an earlier copy was dropped, but a dropped rival does" {
  (actor, left) = each(("ann", ""), ("bo", "11-12000"))
  with_chain(10, waiting: [Entry { ..mistaken(), actor }], (boss, eu) => {
    damage("update entry set subject = '' where seq = 12000")
    start([])
    expect post(eu, mistaken()).status() == 202 and try_withdraw(boss, mistaken()).status() == 200
    expect_lasting_gaps(eu, left)
  })
}

test "a withdrawn entry leaves no gap though a copy with a damaged hash or number is still stored" {
  change = any_damage([:renamed])
  with_chain(10, waiting: [mistaken()], (boss, eu) => {
    damage("update entry set {change} where seq = 12000")
    expect post(eu, mistaken()).status() == 202 and try_withdraw(boss, mistaken()).status() == 200
    expect_lasting_gaps(eu, "")
  })
}

test "a withdrawn entry's gap stays gone if its status is damaged" {
  with_chain(10, waiting: [true_entry(12), true_entry(15)], (boss, eu) => {
    expect try_withdraw(boss, true_entry(15)).status() == 200
    damage("update entry set status = 'withdrawm' where seq = 15")
    start([])
    expect listed_gaps(eu) == "11-11"
    expect try_withdraw(boss, true_entry(12)).status() == 200 and listed_gaps(eu) == ""
  })
}

test "an entry that another program stored still counts" {
  with_chain(10, waiting: [mistaken()], (boss, eu) => {
    insert_waiting([true_entry(13)])
    expect try_withdraw(boss, mistaken()).status() == 200
    expect_lasting_gaps(eu, "11-12")
  })
}

test "a withdrawal undoes damage that raised the highest number" {
  with_chain(10, waiting: [true_entry(13), true_entry(15)], (boss, eu) => {
    damage("update head set highest_seq = 9000")
    expect try_withdraw(boss, true_entry(13)).status() == 200
    expect_lasting_gaps(eu, "11-14")
  })
}

// Each of these runs many times, so it starts with an empty chain.
test "an entry that's withdrawn as its gap is filled is either withdrawn or verified" {
  set_time_limit(5m)
  with_server(() => {
    (boss, eu, entries) = (admin(), new_node("eu"), honest_chain(3))
    for sent in entries[1..] { _ = post(eu, sent) }
    (withdrawal, filler) = simulate(
      only: [],
      () => tasks.all(() => try_withdraw(boss, entries[1]), () => post(eu, entries[0])),
    )

    if withdrawal.status() == 200 {
      expect filler.int_at("head.seq") == 1 and listed_gaps(eu) == "2-2"
      expect stored() == "1 verified, 2 withdrawn, 3 waiting"
    } else {
      expect is_conflict(withdrawal, "verified") and filler.int_at("head.seq") == 3
    }

    expect post(eu, entries[1]).int_at("head.seq") == 3
  })
}

test "withdrawals and posts at once leave just the gaps of the entries that wait" {
  set_time_limit(5m)
  with_server(() => {
    (boss, eu) = (admin(), new_node("eu"))
    for sent in [true_entry(7), mistaken()] { _ = post(eu, sent) }
    statuses = simulate(only: [], () => tasks.map_index(5, n => match n {
      0 | 1 => try_withdraw(boss, mistaken()).status()
      2 => try_withdraw(boss, true_entry(7)).status()
      3 => post(eu, true_entry(4)).status()
      else => post(eu, mistaken()).status()
    }))

    expect statuses[..4] == [200, 200, 200, 202] and statuses[4] is 202 | 409
    expect stored() == "4 waiting, 7 withdrawn, 12000 withdrawn" and listed_gaps(eu) == "1-3"
  })
}

test "whatever fails during a withdrawal, it's done whole or not at all, and a retry mends it" {
  set_time_limit(5m)
  with_server(() => {
    (boss, eu) = (admin(), new_node("eu"))
    _ = post(eu, mistaken())
    before = all_rows()
    reply = simulate(() => try_withdraw(boss, mistaken()))

    start([])
    if reply.end is :status(200) or all_rows() != before {
      expect stored() == "12000 withdrawn" and listed_gaps(eu) == ""
    }

    expect try_withdraw(boss, mistaken()).status() == 200 and listed_gaps(eu) == ""
  })
}

test "behind a long backlog, withdrawals get 503 within 30 s, change nothing and let reads go on" {
  with_chain(10, waiting: [mistaken()], (boss, eu) => {
    before = all_rows()
    _ = tasks.all(
      () => { expect try_sql("select 1 from head for update", held: 33s) },
      () => {
        scenarios.wait(1s)
        patient = boss.with_timeout(1m)
        expect tasks.map_index(20, _ => try_withdraw(patient, mistaken()).status()) == [503; 20]
      },
      () => {
        scenarios.wait(2s)
        expect listed_gaps(eu.with_timeout(1s)) == "11-11999"
      },
    )

    expect all_rows() == before and try_withdraw(boss, mistaken()).status() == 200
  })
}
