import keys
import time
import server/scenarios { anonymous, start }
import ./testing/direct { stored }
import ./testing/requests { body_of, head_seq, post }
import ./testing/samples { honest_chain, mislinked }
import ./testing/scenes { admin, fake_keys, new_auditor, new_node, with_server }

with scenarios
with Keys, keys.KeyChecks = fake_keys()

test "entries beyond a gap wait, and join the chain when it's filled" {
  with_server(() => {
    (eu, entries) = (new_node("eu"), honest_chain(5))
    first = post(eu, entries[0])
    expect first.status() == 200 and first.text_at("hash") == entries[0].hash()

    for at in [4, 2] {
      late = post(eu, entries[at])
      expect late.status() == 202 and late.text_at("status") == "waiting"
      expect late.int_at("head.seq") == 1
    }

    expect post(eu, entries[1]).int_at("head.seq") == 3
    expect post(eu, entries[3]).int_at("head.seq") == 5
    expect eu.get("/head").text_at("hash") == entries[4].hash()
  })
}

test "posting an entry again changes nothing, and says where it stands" {
  with_server(() => {
    (eu, entries) = (new_node("eu"), honest_chain(2))
    expect [1, 1, 0, 0, 1].map(at => post(eu, entries[at]).status()) == [202, 202, 200, 200, 200]
    expect stored() == "1 verified, 2 verified"
  })
}

test "a wrong link is kept as rejected, and the right entry takes its place" {
  with_server(() => {
    (eu, entries) = (new_node("eu"), honest_chain(3))
    wrong = entries.map(mislinked)
    refusal = post(eu, wrong[0])
    expect refusal.status() == 409 and refusal.text_at("code") == "rejected"
    expect post(eu, wrong[1]).status() == 202 and post(eu, entries[2]).status() == 202
    expect post(eu, entries[0]).int_at("head.seq") == 1
    expect stored() == "1 rejected, 1 verified, 2 rejected, 3 waiting"
    expect post(eu, entries[1]).int_at("head.seq") == 3
  })
}

test "a verified entry can't be replaced, even by a longer chain" {
  with_server(() => {
    (eu, first) = (new_node("eu"), honest_chain(1)[0])
    rival = Entry { ..copy first, actor: "mallory" }
    expect post(eu, first).status() == 200
    expect post(eu, Entry { ..copy rival, seq: 2, prev_hash: rival.hash() }).status() == 409
    expect post(eu, rival).status() == 409
    expect eu.get("/head").text_at("hash") == first.hash()
  })
}

test "only a node posts, under its own name, and only while its key is live" {
  with_server(() => {
    (boss, us, entries) = (admin(), new_node("us"), honest_chain(2))
    for client in [anonymous(), admin(), new_auditor("ann")] {
      expect post(client, entries[0]).status() == 401
    }

    expect us.post("/entries", json.encode(entries[0])).status() == 400  // This one names "eu".
    expect post(us, entries[0]).text_at("hash") == Entry { ..copy entries[0], node: "us" }.hash()

    key_id = boss.get("/nodes/us/keys").text_at("items.0.id")
    expect boss.delete("/nodes/us/keys/{key_id}").status() == 204
    expect post(us, entries[1]).status() == 401
    expect stored() == "1 verified"
  })
}

test "a malformed entry is refused, and isn't stored" {
  with_server(() => {
    (eu, first) = (new_node("eu"), honest_chain(1)[0])
    for bad in [
      Entry { ..copy first, seq: 0 },
      Entry { ..copy first, seq: 1 << 53 },
      Entry { ..copy first, prev_hash: "F".repeat(64) },
      Entry { ..copy first, prev_hash: "0".repeat(63) },
      Entry { ..copy first, actor: "" },
      Entry { ..copy first, actor: "é".repeat(1_000) + "a" },
      Entry { ..copy first, subject: "" },
      Entry { ..copy first, subject: "a".repeat(2_001) },
      Entry { ..copy first, actor: "a\u{0}b" },
      Entry { ..copy first, subject: "a\u{0}b" },
      Entry { ..copy first, details: "a\u{0}b" },
      Entry { ..copy first, details: "a".repeat(16_001) },
    ] {
      expect post(eu, bad).status() == 400
    }

    body = body_of(first)
    expect eu.post("/entries", body.replace("push", "pull")).status() == 400
    expect eu.post("/entries", body.replace("\{", "\{\"hash\":\"{"a".repeat(64)}\","))
        .text_at("code")
      == "wrong_hash"
    expect stored() == "" and head_seq(eu) == 0
    expect eu.post("/entries", body.replace("\{", "\{\"hash\":\"{first.hash()}\",")).status() == 200
  })
}

// An entry is hashed again as it's read back, so one that the database altered would be dropped.
test "odd times and texts are stored exactly" {
  with_server(() => {
    (eu, first) = (new_node("eu"), honest_chain(1)[0])
    times: [Str] = [
      "0000-01-01T00:00:00Z",
      "1969-12-31T23:59:59.999999Z",
      "2027-01-01T00:30:00.123456789+02:00",
      "2016-12-31T23:59:60Z",
      "9999-12-31T23:59:59.999999Z",
      "0000-01-01T00:00:00+23:59",
      "9999-12-31T23:59:59-23:59",
    ]

    var prev_hash = copy first.prev_hash
    for at, sent_time in times {
      odd = Entry { ..copy first, seq: at + 1, prev_hash, details: " e\u{301}\r\n\\'\"🦀\u{feff} " }
      reply = eu.post("/entries", body_of(odd).replace("{odd.occurred_at}", sent_time))
      expect reply.status() == 200
      prev_hash = reply.text_at("hash")
    }
  })
}

// These are the nearest times outside those above, and some that are far outside.
test "a time outside the years 0 to 9999 is refused, and isn't stored" {
  times: [Str] = [
    "+012000-01-01T00:00:00Z",
    "-002000-01-01T00:00:00Z",
    "+010000-01-01T23:59:00Z",
    "-000001-12-31T00:00:59.999999Z",
  ]

  (sent_time, seq) = (times[each(0..times.size)], each(1, 2))
  with_server(() => {
    sent = honest_chain(seq)[seq - 1]
    body = body_of(sent).replace("{sent.occurred_at}", sent_time)
    expect new_node("eu").post("/entries", body).status() == 400 and stored() == ""
  })
}

fn is_plainly_valid(sent: Entry) -> Bool {
  texts: [Str] = [sent.actor, sent.subject, sent.details]
  time.parse("{sent.occurred_at}") is not none
    and not sent.actor.is_empty()
    and not sent.subject.is_empty()
    and texts.all(text => text.size <= 2_000 and not text.bytes.has(0))
}

test "an entry is either refused, or outlasts recovery and is found just as it was posted" (
  occurred_at: Moment,
  actor: Text,
  subject: Text,
  details: Text,
) {
  set_time_limit(5m)
  with_server(() => {
    (eu, entries) = (new_node("eu"), honest_chain(2))
    sent = Entry { ..copy entries[1], occurred_at, actor, subject, details }
    status = post(eu, sent).status()
    if status == 400 {
      expect stored() == "" and not is_plainly_valid(sent)
      return
    }

    start([])
    expect status == 202 and post(eu, entries[0]).text_at("head.hash") == sent.hash()
    expect json.decode<Entry>(admin().get("/entries").json_at("items.1")) == sent
  })
}
