import keys
import server/scenarios { anonymous, start }
import ../testing/damaging { damage }
import ../testing/direct { stored }
import ../testing/requests { listed_gaps, post }
import ../testing/samples { honest_chain, mislinked }
import ../testing/scenes { fake_keys, new_auditor, new_node, with_server }

with scenarios
with Keys, keys.KeyChecks = fake_keys()

test "gaps are listed until they're filled" {
  with_server(() => {
    (eu, ann, entries) = (new_node("eu"), new_auditor("ann"), honest_chain(7))
    expect listed_gaps(ann) == "" and anonymous().get("/gaps").status() == 401
    for (seq, expected) in [
      (7, "1-6"),
      (3, "1-2, 4-6"),
      (1, "2-2, 4-6"),
      (5, "2-2, 4-4, 6-6"),
      (2, "4-4, 6-6"),
      (6, "4-4"),
      (4, ""),
    ] {
      _ = post(eu, entries[seq - 1])
      expect listed_gaps(ann) == expected and listed_gaps(eu) == expected
    }
  })
}

test "a rejected entry leaves its number as a gap" {
  with_server(() => {
    (eu, first) = (new_node("eu"), honest_chain(1)[0])
    expect post(eu, mislinked(first)).status() == 409
    expect listed_gaps(eu) == "1-1"
    expect post(eu, first).status() == 200 and listed_gaps(eu) == ""
  })
}

test "gaps come in pages, up to the largest number" {
  with_server(() => {
    (eu, first) = (new_node("eu"), honest_chain(1)[0])
    for seq in [3, (1 << 53) - 1] { expect post(eu, Entry { ..copy first, seq }).status() == 202 }
    page = eu.get("/gaps?limit=1")
    expect page.json_at("items") == `[{"first":1,"last":2}]`
    rest = eu.get("/gaps?after={page.text_at("next")}")
    expect rest.json_at("items") == `[{"first":4,"last":9007199254740990}]`
  })
}

test "an entry whose number was damaged is a gap at its true number alone" {
  with_server(() => {
    eu = new_node("eu")
    _ = post(eu, honest_chain(2)[1])
    damage("update entry set seq = 9000")
    start([])
    expect stored() == "" and listed_gaps(eu) == "1-2"
  })
}

test "a number that's damaged while the server runs makes no false gap" {
  damaged_seq = each(1, 9000)
  with_server(() => {
    (eu, entries) = (new_node("eu"), honest_chain(7))
    for seq in [1, 2, 3, 5] { _ = post(eu, entries[seq - 1]) }
    damage("update entry set seq = {damaged_seq} where seq = 5")
    expect post(eu, entries[6]).status() == 202 and listed_gaps(eu) == "4-6"
    start([])
    expect listed_gaps(eu) == "4-6"
  })
}
