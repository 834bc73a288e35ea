import keys
import server/scenarios { start }
import ../testing/damaging { any_damage, damage }
import ../testing/direct { above_ten, insert_waiting, stored }
import ../testing/requests { listed_gaps, post }
import ../testing/samples { honest_chain, true_entry }
import ../testing/scenes { fake_keys, new_node, with_chain, with_server }

with scenarios
with Keys, keys.KeyChecks = fake_keys()

test "more rivals for one number than fit in a batch don't keep the right entry out" {
  with_server(() => {
    (eu, entries) = (new_node("eu"), honest_chain(2))
    insert_waiting(List.filled_by(batch_size + 1, n => Entry {
      ..copy entries[1],
      prev_hash: "{n}",
    }))

    _ = post(eu, entries[1])
    expect post(eu, entries[0]).int_at("head.seq") == 2
    expect not stored().contains("waiting")
  })
}

test "the first to arrive wins a number, wherever a batch ends among its rivals" {
  wrong_links = each(batch_size - 3..=batch_size)
  with_server(() => {
    (eu, entries) = (new_node("eu"), honest_chain(3))
    _ = post(eu, entries[2])
    insert_waiting(List.filled_by(wrong_links, n => Entry { ..copy entries[1], prev_hash: "{n}" }))
    _ = post(eu, entries[1])
    _ = post(eu, Entry { ..copy entries[1], actor: "mallory" })
    expect post(eu, entries[0]).text_at("head.hash") == entries[2].hash()
    expect stored()
      == "1 verified, {"2 rejected, ".repeat(wrong_links)}2 verified, 2 rejected, 3 verified"
  })
}

test "an entry that's damaged while it waits never joins the chain" {
  with_server(() => {
    (eu, entries) = (new_node("eu"), honest_chain(3))
    for at in [1, 2] { _ = post(eu, entries[at]) }
    damage("update entry set actor = 'mallory' where seq = 2")
    expect post(eu, entries[0]).int_at("head.seq") == 1 and listed_gaps(eu) == "2-2"
    expect post(eu, entries[1]).int_at("head.seq") == 3
  })
}

test "a waiting rival that can't be read is kept as rejected once its number is taken" {
  change = any_damage([:unreadable])
  with_chain(
    10,
    waiting: [true_entry(12), Entry { ..true_entry(12), subject: "rival" }],
    (_, eu) => {
      damage("update entry set {change} where subject = 'rival'")
      expect post(eu, true_entry(11)).int_at("head.seq") == 12
      start([])
      expect above_ten() == "11 verified, 12 verified, 12 rejected"
    },
  )
}
