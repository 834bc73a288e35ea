// Calls to the server's routes for entries, with their replies in forms that are easy to compare.
import csv
import json
import server/scenarios { Reply, TestClient, start }
import server/sheets
import ../entry { Entry }

// The body has no "node", since the key says which it is.
pub fn body_of(sent: Entry) -> Text { json.encode(sent).replace("\"node\":\"{sent.node}\",", "") }

pub fn post(node: TestClient, sent: Entry) -> Reply { node.post("/entries", body_of(sent)) }

pub fn try_withdraw_pair(client: TestClient, seq: Int, hash: Str) -> Reply {
  client.post("/entries/withdraw", json.object().put("seq", seq).put("hash", hash).finish())
}

pub fn try_withdraw(client: TestClient, sent: Entry) -> Reply {
  try_withdraw_pair(client, sent.seq, sent.hash())
}

pub fn head_seq(client: TestClient) -> Int { client.get("/head").int_at("seq") }

pub fn is_conflict(reply: Reply, code: Str) -> Bool {
  reply.status() == 409 and reply.text_at("code") == code
}

// The first page of gaps, as in "2-2, 4-6".
pub fn listed_gaps(client: TestClient) -> Text {
  page = client.get("/gaps")
  var runs = List<Text>()
  for at in 0..page.int_at("items.size") {
    runs.push("{page.int_at("items.{at}.first")}-{page.int_at("items.{at}.last")}")
  }

  runs.join(", ")
}

// A spreadsheet's cells, with the header first.
pub fn sheet_rows(client: TestClient, query: Str) -> List<List<Text>> {
  reply = client.get("/entries.csv?{query}")
  expect reply.status() == 200 and reply.header("content-type") == sheets.content_type
  expect reply.header("content-disposition").contains("entries.csv")
  csv.rows(reply.body.strip_prefix("\u{feff}") else panic("Excel needs a byte-order mark"), ',')
}

// Each entry's number and status, as in "1 verified, 3 waiting", on which the search and the
// spreadsheet have to agree.
pub fn shown(client: TestClient, query: Str) -> Text {
  page = client.get("/entries?{query}")
  listed = List.filled_by(page.int_at("items.size"), at => {
    "{page.int_at("items.{at}.seq")} {page.text_at("items.{at}.status")}"
  })

  expect sheet_rows(client, query)[1..].map(cells => "{csv.unescape_formula(cells[0])} {cells[1]}")
    == listed
  listed.join(", ")
}

// The gaps are these, and still are after a restart.
pub fn expect_lasting_gaps(client: TestClient, expected: Str) {
  expect listed_gaps(client) == expected
  start([])
  expect listed_gaps(client) == expected
}
