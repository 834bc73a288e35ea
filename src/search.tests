import json
import keys
import server/scenarios { TestClient, anonymous, start }
import server/test_db
import ./entry { Entry }
import ./testing/damaging { Harm, any_damage, damage }
import ./testing/direct { insert_waiting, stored }
import ./testing/reports { findings, try_check }
import ./testing/requests { head_seq, post, sheet_rows, shown, try_withdraw }
import ./testing/samples { honest_chain, mislinked, true_entry }
import ./testing/scenes {
  admin, fake_keys, new_auditor, new_node, with_chain, with_damaged, with_server,
}

with scenarios
with Keys, keys.KeyChecks = fake_keys()

// Posts five entries, last first. The fifth waits, since its number is 6.
fn post_sample() {
  (eu, us) = (new_node("eu"), new_node("us"))
  sample: [(Size, Str, Action, Str)] = [
    (1, "eu", :push, "2027-01-01T23:59:59.999999Z"),
    (2, "us", :push, "2027-01-02T00:00:00Z"),
    (3, "eu", :deletion, "2027-01-03T01:59:59.999999+02:00"),
    (4, "us", :permission_change, "2027-01-03T00:00:00Z"),
    (6, "eu", :push, "9999-12-31T23:59:59.999999Z"),
  ]

  var entries = List<Entry>()
  for (seq, node, action, at) in sample {
    prev_hash = entries.last()?.hash() else "0".repeat(64)
    occurred_at = time.parse(at) else panic("the sample's times are valid")
    entries.push(Entry { ..copy honest_chain(1)[0], seq, prev_hash, node, action, occurred_at })
  }

  for sent in reverse entries {
    _ = post(if sent.node == "eu" { eu } else { us }, sent)
  }
}

fn found(client: TestClient, query: Str) -> List<Int> {
  page = client.get("/entries?{query}")
  List.filled_by(page.int_at("items.size"), at => page.int_at("items.{at}.seq"))
}

test "an auditor searches by node, action, date and status" {
  with_server(() => {
    post_sample()
    ann = new_auditor("ann")
    expect found(ann, "") == [1, 2, 3, 4, 6]
    expect found(ann, "node=eu") == [1, 3, 6]
    expect found(ann, "node=e%25").is_empty() and found(ann, "node=%27+or+true").is_empty()
    expect found(ann, "action=push") == [1, 2, 6]
    expect found(ann, "from=2027-01-02") == [2, 3, 4, 6]
    expect found(ann, "to=2027-01-02") == [1, 2, 3]
    expect found(ann, "from=2027-01-02&to=2027-01-02") == [2, 3]
    expect found(ann, "from=0000-01-01&to=9999-12-31") == [1, 2, 3, 4, 6]
    expect found(ann, "node=eu&action=push&from=2027-01-02") == [6]
    expect found(ann, "status=verified") == [1, 2, 3, 4]

    bad: [Str] = [
      "limit=", "action=pull", "from=2027-02-30", "from=2027-01-02&to=2027-01-01", "node=%00",
    ]
    for query in bad { expect ann.get("/entries?{query}").status() == 400 }
  })
}

test "results come in pages, and show all that's needed to check a hash" {
  with_server(() => {
    post_sample()
    ann = new_auditor("ann")
    page = ann.get("/entries?node=eu&limit=2")
    expect found(ann, "node=eu&after={page.text_at("next")}") == [6]
    expect json.decode<Entry>(page.json_at("items.1")).hash() == page.text_at("items.1.hash")
  })
}

test "entries with one number are listed in order of arrival, across pages" {
  with_server(() => {
    (eu, ann, first) = (new_node("eu"), new_auditor("ann"), honest_chain(1)[0])
    _ = post(eu, mislinked(Entry { ..copy first, actor: "cy" }))
    _ = post(eu, first)
    _ = post(eu, Entry { ..copy first, actor: "bo" })
    page = ann.get("/entries?limit=2")
    expect page.text_at("items.0.actor") == "cy" and page.text_at("items.1.actor") == "ann"
    rest = ann.get("/entries?after={page.text_at("next")}")
    expect rest.int_at("items.size") == 1 and rest.text_at("items.0.actor") == "bo"
    expect found(ann, "status=rejected") == [1, 1]
  })
}

test "neither a stranger nor a node can search" {
  with_server(() => {
    for client in [anonymous(), new_node("eu")] {
      expect client.get("/entries").status() == 401 and client.get("/entries.csv").status() == 401
    }
  })
}

test "a search downloads as a spreadsheet" {
  with_server(() => {
    post_sample()
    ann = new_auditor("ann")
    expect sheet_rows(ann, "node=eu&from=2027-01-02").map(cells => copy cells[0])
      == ["seq", "3", "6"]
    expect sheet_rows(ann, "node=nobody").map(cells => cells.join(",")) == [
      "seq,status,occurred_at,node,action,actor,subject,details,prev_hash,hash,received_at,intact",
    ]

    listed = ann.get("/entries?action=deletion")
    [header, cells] = sheet_rows(ann, "action=deletion") else panic("one entry matches")
    for at, name in header { expect cells[at] == listed.text_at("items.0.{name}") }
    for query in ["from=2027-01-02&to=2027-01-01", "node=%00"] {
      expect ann.get("/entries.csv?{query}").status() == 400
    }
  })
}

const search_paths: [Str] = ["/entries", "/entries.csv"]

test "a misspelled filter gets 400, which names it" {
  cases: [(Str, Str)] = [
    ("nod=us", "nod"),
    ("actor=u7", "actor"),
    ("Node=eu", "Node"),
    ("node=eu&form=2027-01-01", "form"),
    ("zed=1&abe=2", "zed"),
    ("abe=2&zed=1", "abe"),
  ]

  with_chain(10, (boss, _) => {
    for path in search_paths {
      for (query, name) in cases {
        refusal = boss.get("{path}?{query}")
        expect refusal.status() == 400 and refusal.text_at("field") == name
      }

      expect anonymous().get("{path}?nod=us").status() == 401
    }
  })
}

const known_names: [Str] = ["node", "action", "status", "from", "to", "limit", "after"]

test "any parameter but the seven is refused by name, whatever its value and whatever comes with it" (
  drawn: Text,
) {
  set_time_limit(5m)
  var names: List<Text> = [
    drawn,
    "seq",
    "subject",
    "hash",
    "intact",
    "",
    "é\u{0}\n",
    "n".repeat(300),
  ]
  for known in known_names {
    names.append([known.upper_ascii(), copy known[1..], "{known}s", "{known} ", "{known}[]"])
  }

  with_server(() => {
    boss = admin()
    for name in names.filter(other => not known_names.has(other)) {
      sent = name.percent_encode()
      for query in ["{sent}=", "node=eu&{sent}=us&limit=3", "action=pull&{sent}=1&{sent}"] {
        for path in search_paths {
          refusal = boss.get("{path}?{query}")
          expect refusal.status() == 400
          expect (json.parse(refusal.body).at("field").opt_text() else "") == name
        }
      }
    }
  })
}

test "the known parameters work, also when they're empty" {
  with_chain(10, (boss, _) => {
    for (query, size) in [
      ("node=", 10),
      ("node=&action=&status=&from=&to=&after=&", 10),
      ("node=us", 0),
      ("%6Eode=us", 0),
    ] {
      expect found(boss, query).size == size and sheet_rows(boss, query).size == 1 + size
    }

    next = boss.get("/entries?node=eu&limit=3").text_at("next")
    expect found(boss, "node=eu&limit=3") == [1, 2, 3]
    expect found(boss, "node=eu&limit=3&after={next}") == [4, 5, 6]
    expect sheet_rows(boss, "node=eu&limit=3&after={next}").size == 1 + 10
  })
}

test "a search refuses an empty limit, and a spreadsheet ignores it" {
  with_chain(10, (boss, _) => {
    expect boss.get("/entries?limit=").status() == 400
    expect sheet_rows(boss, "limit=").size == 1 + 10
  })
}

// The column `intact`, which the search and the spreadsheet have to agree on.
fn intact_column(client: TestClient) -> Text {
  (page, rows) = (client.get("/entries"), sheet_rows(client, ""))
  listed = List.filled_by(page.int_at("items.size"), at => page.json_at("items.{at}.intact"))
  expect rows[1..].map(cells => copy cells[cells.size - 1]) == listed
  listed.join(" ")
}

test "a damaged entry is shown as not intact, whatever its status" {
  cases: [(Str, Str)] = [
    ("verified", "false true true"),
    ("rejected", "true false true"),
    ("waiting", "true true false"),
  ]

  (status, expected) = cases[each(0..cases.size)]
  with_server(() => {
    (eu, ann, entries) = (new_node("eu"), new_auditor("ann"), honest_chain(3))
    for sent in [copy entries[0], Entry { ..copy entries[0], actor: "bo" }, copy entries[2]] {
      _ = post(eu, sent)
    }

    expect intact_column(ann) == "true true true"
    damage("update entry set subject = 'zlib' where status = {status}")
    expect intact_column(ann) == expected
    expect found(ann, "status={status}").size == 1
  })
}

test "damage to any of an entry's contents is shown, even if they can't be read" {
  change = any_damage([:altered, :unreadable])
  with_server(() => {
    (eu, ann) = (new_node("eu"), new_auditor("ann"))
    for sent in honest_chain(2) { _ = post(eu, sent) }
    damage("update entry set {change} where seq = 1")
    expect intact_column(ann) == "false true"
  })
}

test "a verified entry that can't be read is still shown" {
  with_damaged([], 5, any_damage([:unreadable]), (boss, _) => {
    page = boss.get("/entries")
    expect page.int_at("items.size") == 10 and page.int_at("items.4.seq") == 5
    expect page.text_at("items.4.status") == "verified"
      and page.json_at("items.4.intact") == "false"
  })
}

test "a text that's null is left out of a search, and is empty in a spreadsheet" {
  with_damaged([], 5, "actor = null", (boss, _) => {
    page = boss.get("/entries")
    expect page.text_at("items.4.status") == "verified"
      and page.json_at("items.4.intact") == "false"
    expect not page.json_at("items.4").contains(`"actor"`)

    rows = sheet_rows(boss, "")
    expect rows[0][5] == "actor" and rows[5][5] == "" and rows[5].last() == "false"
  })
}

// The rival's number is taken by the time that it's judged, so it's kept for good.
test "a time that can't be read doesn't stop searches or downloads" {
  with_server(() => {
    (eu, ann, entries) = (new_node("eu"), new_auditor("ann"), honest_chain(2))
    _ = post(eu, entries[1])
    _ = post(eu, Entry { ..copy entries[1], actor: "mallory" })
    damage("update entry set occurred_at = 'infinity' where actor = 'mallory'")
    damage("update entry set received_at = '-infinity' where actor = 'ann'")
    expect post(eu, entries[0]).int_at("head.seq") == 2
    expect stored() == "1 verified, 2 verified, 2 rejected"

    listed = ann.get("/entries")
    expect listed.text_at("items.1.received_at") == "-000999-01-01T00:00:00.000Z"
    expect listed.text_at("items.2.occurred_at") == "+011000-01-01T00:00:00.000Z"
    expect ann.get("/entries.csv").body.lines().size == 4
  })
}

test "a waiting entry whose number is null is shown last as 0, and waits for good" {
  with_damaged([12, 13], 12, "seq = null", (boss, eu) => {
    start([])
    expect shown(boss, "").ends_with("10 verified, 13 waiting, 0 waiting")
    expect boss.get("/entries").json_at("items.11.intact") == "false"
    expect sheet_rows(boss, "")[12].last() == "false"

    for seq in [11, 12] { expect post(eu, true_entry(seq)).status() == 200 }
    expect head_seq(eu) == 13
    report = try_check(boss)
    expect report.text_at("verdict") == "unbroken"
    expect report.int_at("gaps") == 0 and report.int_at("waiting") == 1
  })
}

fn verified(numbers: [Int]) -> Text { numbers.map(seq => "{seq} verified").join(", ") }

test "entries above a head that was set back are still shown as verified" {
  with_chain(10, (boss, _) => {
    damage("update head set seq = 5, hash = {true_entry(5).hash()}")
    for query in ["", "status=verified"] {
      expect shown(boss, query) == verified([1, 2, 3, 4, 5, 6, 7, 8, 9, 10])
    }

    expect shown(boss, "status=waiting") == ""
    expect findings(try_check(boss)) == "stray 6, stray 7, stray 8, stray 9, stray 10"
  })
}

test "a verified entry whose number was raised is still shown as verified" {
  with_damaged([], 5, "seq = 500", (boss, _) => {
    expect shown(boss, "status=verified") == verified([1, 2, 3, 4, 6, 7, 8, 9, 10, 500])
    expect boss.get("/entries?status=verified").json_at("items.9.intact") == "false"
    expect sheet_rows(boss, "status=verified")[10].last() == "false"
  })
}

test "searches show every entry though one has an unknown status, and a check notices it" {
  with_damaged([12, 13], 5, "status = 'verifiec'", (boss, _) => {
    for query in ["", "node=eu"] {
      expect boss.get("/entries?{query}").int_at("items.size") == 12
      expect sheet_rows(boss, query).size == 1 + 12
    }

    expect try_check(boss).text_at("verdict") == "broken"
  })
}

// Leaves entries of every kind, each with a subject of its own. Entry 3 was withdrawn and brought
// back.
fn with_every_status(scene: fn(TestClient, TestClient)) {
  with_server(() => {
    (boss, eu) = (admin(), new_node("eu"))
    for seq in [1, 3, 4, 5, 6, 7] { _ = post(eu, true_entry(seq)) }
    for seq in [3, 4] { _ = try_withdraw(boss, true_entry(seq)) }
    for seq in [2, 3] { _ = post(eu, true_entry(seq)) }
    for seq in [3, 5] {
      _ = post(eu, Entry { ..true_entry(seq), subject: "rival@{seq}" })
    }

    expect stored()
      == "1 verified, 2 verified, 3 verified, 3 rejected, 4 withdrawn, 5 waiting, 5 waiting, 6 waiting, 7 waiting"
    scene(boss, eu)
  })
}

// Those of these entries that a search for `wanted` should show.
fn having(wanted: Status?, entries: Str) -> Text {
  entries.split_text(", ").filter(found => found.ends_with(wanted?.name else "")).join(", ")
}

// The hash of each entry that a search gives, however many pages that takes.
fn hashes_found(client: TestClient, query: Str) -> List<Text> {
  var hashes = List<Text>(), path = "/entries?{query}"
  loop {
    page = json.parse(client.get(path).body)
    for item in page.at("items").items() { hashes.push(item.at("hash").opt_text() else "") }
    path = "/entries?{query}&after={page.at("next").opt_text() else return hashes}"
  }
}

test "whatever the damage, searches and spreadsheets show each entry once, and under one status" {
  set_time_limit(5m)
  change = any_damage(Harm.all)
  with_every_status((boss, _) => {
    damage("update entry set {change} where (seq in (2, 4, 6) or subject = 'rival@3')")
    hashes = test_db.rows("select hash from entry").map(row => copy row[0] else "").sorted()
    expect hashes_found(boss, "limit=2").sorted() == hashes

    everything = shown(boss, "")
    for status in Status.all {
      expect shown(boss, "status={status}") == having(status, everything)
    }
  })
}

test "an entry's text can't run as a formula, or break out of its cell" {
  with_server(() => {
    sly = Entry { ..copy honest_chain(1)[0], actor: "=1+1", details: "a,\"b\"\nc" }
    _ = post(new_node("eu"), sly)
    [_, cells] = sheet_rows(new_auditor("ann"), "") else panic("one entry matches")
    expect cells[5] == "'=1+1" and cells[7] == sly.details
  })
}

test "a spreadsheet may put a quote inside a cell, but a search gives the text exactly" {
  scoped = Entry { ..true_entry(11), actor: "ann,@team", subject: "@acme/ui@1.0.0" }
  with_chain(10, (boss, eu) => {
    expect post(eu, scoped).status() == 200
    page = boss.get("/entries")
    expect page.text_at("items.10.actor") == "ann,@team"
    expect page.text_at("items.10.subject") == "@acme/ui@1.0.0"
    expect page.json_at("items.10.intact") == "true"

    cells = copy sheet_rows(boss, "")[11]
    expect cells[5] == "ann,'@team" and cells[6] == "'@acme/ui@1.0.0" and cells.last() == "true"
  })
}

// Begins a download, calls `meanwhile`, and returns what the download's next page would then show.
fn later_page(status: Status?, meanwhile: fn()) -> Text {
  with db.Pool = db.new_pool(), db.Db = test_db.of_scene() {
    (search, wanted) = (Search { status }, db.PageRequest { limit: 50 })
    (_, began) = read_page(search, none, wanted)
    meanwhile()
    (page, _) = read_page(search, began, wanted)
    page.items.map(listed => "{listed.seq} {listed.status}").join(", ")
  }
}

test "a download's later pages show the moment at which it began" {
  cases: [(Status?, Str)] = [
    (none, "1 verified, 2 rejected, 3 waiting, 3 waiting"),
    (:verified, "1 verified"),
    (:rejected, "2 rejected"),
    (:waiting, "3 waiting, 3 waiting"),
  ]

  (status, expected) = cases[each(0..cases.size)]
  with_server(() => {
    (eu, entries) = (new_node("eu"), honest_chain(4))
    for at in [0, 2] { _ = post(eu, entries[at]) }
    for at in [1, 2] { _ = post(eu, mislinked(entries[at])) }

    later = later_page(status, () => {
      for at in [1, 3] { expect post(eu, entries[at]).status() == 200 }
    })

    expect later == expected
  })
}

// Before the download begins, 2 is withdrawn and brought back, and 3, 4 and 7 are withdrawn.
test "a download's later pages ignore entries being withdrawn and brought back meanwhile" {
  cases: [(Status?, Str)] = [
    (none, "1 verified, 2 verified, 3 withdrawn, 4 withdrawn, 5 waiting, 6 waiting, 7 withdrawn"),
    (:verified, "1 verified, 2 verified"),
    (:rejected, ""),
    (:waiting, "5 waiting, 6 waiting"),
    (:withdrawn, "3 withdrawn, 4 withdrawn, 7 withdrawn"),
  ]

  (status, expected) = cases[each(0..cases.size)]
  with_server(() => {
    (boss, eu, entries) = (admin(), new_node("eu"), honest_chain(7))
    for sent in entries[1..] { expect post(eu, sent).status() == 202 }
    for seq in [2, 3, 4, 7] { expect try_withdraw(boss, entries[seq - 1]).status() == 200 }

    for sent in entries[..2] { expect post(eu, sent).status() == 200 }

    later = later_page(status, () => {
      for sent in entries[4..6] { expect try_withdraw(boss, sent).status() == 200 }
      for sent in entries[2..5] { expect post(eu, sent).status() == 200 }
    })

    expect later == expected
  })
}

test "a download goes on showing an unknown status if the entry is verified meanwhile" {
  wanted = if each(true, false) { some(each(Status.all)) } else { none }
  with_damaged([12, 13], 12, any_damage([:unknown_status]), (_, eu) => {
    later = later_page(wanted, () => {
      for seq in [11, 12] { expect post(eu, true_entry(seq)).status() == 200 }
    })

    expect later
      == having(wanted, "{verified([1, 2, 3, 4, 5, 6, 7, 8, 9, 10])}, 12 unknown, 13 waiting")
  })
}

// Moves the head, or an entry of each kind, to where its status says that it can't be.
const displacements: [Sql] = [
  "update head set seq = 0, hash = repeat('0', 64)",
  "update head set seq = 1, hash = (select hash from entry where seq = 1)",
  "update head set seq = 9000, highest_seq = 9000",
  "update entry set seq = 500 where seq = 2",
  "update entry set seq = 500 where subject = 'left-pad@3'",
  "update entry set seq = 500 where subject = 'rival@3'",
  "update entry set seq = 500 where seq = 4",
  "update entry set seq = 1 where seq = 4",
  "update entry set seq = 1 where seq = 7",
]

test "wherever the head or an entry is moved, a download shows the statuses that were stored as it began" {
  set_time_limit(5m)
  statement = displacements[each(0..displacements.size)]
  wanted = if each(true, false) { some(each(Status.all)) } else { none }
  with_every_status((boss, eu) => {
    damage(statement)
    expected = having(wanted, stored())
    expect shown(boss, "status={wanted?.name else ""}") == expected

    later = later_page(wanted, () => {
      _ = try_withdraw(boss, true_entry(6))
      for seq in [4, 6, 8] { _ = post(eu, true_entry(seq)) }
    })

    expect later == expected
  })
}

// A scene measures CPU time in steps, so this doesn't depend on the machine.
test "a long run of the largest entries is verified, listed and downloaded, whatever they hold" {
  set_time_limit(5m)
  pairs: [Str] = ["\t+", "\"\"", "\r\n", "\u{1}\\", "é"]
  pair = pairs[each(0..pairs.size)]
  (name, details) = (pair.repeat(1_000), pair.repeat(8_000))
  var entries = honest_chain(501), prev_hash = "0".repeat(64)
  for edit large in entries {
    large = Entry { ..copy large, prev_hash, actor: name, subject: name, details }
    prev_hash = large.hash()
  }

  with_server(() => {
    (eu, ann) = (new_node("eu"), new_auditor("ann"))
    insert_waiting(entries[1..])
    expect post(eu, entries[0]).int_at("head.seq") == entries.size
    expect ann.get("/entries").text_at("items.199.details") == details

    rows = sheet_rows(ann, "")
    expect rows.size == 1 + entries.size
    expect rows[1..].all(cells => csv.unescape_formula(cells[7]) == details)
  })
}
