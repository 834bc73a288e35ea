// The routes by which nodes post their entries, and the admin withdraws a mistaken one.
import error
import json { Json }
import server/api_keys_sql
import server/db { Tx }
import server/http { Response, SignedIn, Staff }
import server/slots
import server/verbs { Verbs }
import ./access
import ./entry { Action, Entry, Hash, Seq }
import ./ledger
import ./overload { busy }

// The entry that fills a gap verifies all that waited behind it, in its own transaction. If that
// ran out of time the gap could never close, so the limit is long. The body's limit allows for the
// longest texts with every byte escaped.
const limits = http.Options { time_limit: 30m, max_body: 131_072 }

pub fn add_routes(edit router: http.Router<Text>) {
  router.with(access.nodes_only, group => {
    group.with(limits, posts => posts.write("POST /entries", post_entry))
  })

  router.write("POST /entries/withdraw", withdraw_entry)
}

type Name = Text where 1 <= it.size <= 2_000
type Details = Text where it.size <= 16_000

// A Moment also takes six-digit years. These are the times that RFC 3339 can write, at any offset.
type Time = Moment
  where start_of_year_0 - largest_offset <= it < start_of_year_10000 + largest_offset,
    "must be in the years 0 to 9999"

const start_of_year_0 = Moment.from_seconds(-62_167_219_200)
const start_of_year_10000 = Moment.from_seconds(253_402_300_800)
const largest_offset = 23h + 59m

data Posted is Json {
  seq: Seq,
  prev_hash: Hash,
  action: Action,
  actor: Name,
  subject: Name,
  details: Details = "",
  occurred_at: Time,
  // A node that hashes differently would link its next entry to nothing. This catches that early.
  hash: Hash? = none,
}

// Writes take turns at the head, and each holds a connection while it waits there. So only a few go
// at once, and a long turn leaves connections for those who read.
const writes_at_once = 4

fn in_turn<T: Owned, E>(write: fn() -> T fails E) -> T {
  slots.run_when_free("posts", () => writes_at_once, 10s, write) else fail busy()
}

fn post_entry(caller: SignedIn<Text>, posted: Posted) -> Response {
  receipt = in_turn(() => db.transaction(tx => store(edit tx, caller, posted)))
  match receipt.status {
    :verified => http.json(200, json.encode(receipt))
    :waiting => http.json(202, json.encode(receipt))
    :rejected => fail error.conflict(
      "The entry doesn't hold the hash of the one before it, or another has taken its number.",
      code: "rejected",
    )
    :withdrawn => fail error.conflict(
      "The admin has withdrawn this entry. It's only taken if it's next, and links to the head.",
      code: "withdrawn",
    )
    :unknown => fail error.conflict(
      "This entry's stored status is damaged. It's only taken if it's next, and links to the head.",
      code: "unknown",
    )
  }
}

fn store(edit tx: Tx, caller: SignedIn<Text>, posted: Posted) -> ledger.Receipt {
  // Revoking the key now has to wait until this transaction has ended.
  node = api_keys_sql.lock_device(edit tx, caller)
  new = Entry {
    seq: posted.seq,
    prev_hash: posted.prev_hash,
    node,
    action: posted.action,
    actor: posted.actor,
    subject: posted.subject,
    details: posted.details,
    occurred_at: posted.occurred_at,
  }

  if posted.hash is some(sent) and sent != new.hash() {
    fail error.new(400, "The hash isn't that of this entry.", code: "wrong_hash")
  }

  ledger.record(edit tx, new)
}

data Named is Json { seq: Seq, hash: Hash }
data Withdrawn is Json { seq: Int, hash: Text, status: ledger.Status }

fn withdraw_entry(_: Staff<Text>, named: Named) -> Withdrawn {
  status = in_turn(() => db.transaction(tx => ledger.withdraw(edit tx, named.seq, named.hash)))
  match error.found(status) {
    :withdrawn => Withdrawn { seq: named.seq, hash: named.hash, status: :withdrawn }
    :verified => fail error.conflict("The entry is in the chain, for good.", code: "verified")
    :rejected => fail error.conflict("The entry was rejected, for good.", code: "rejected")
    :unknown => fail error.conflict(
      "The entry's status is damaged, so it may have been judged.",
      code: "unknown",
    )
    :waiting => panic("a waiting entry can always be withdrawn")
  }
}
