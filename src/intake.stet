// The route by which nodes post their entries.
import error
import json { Json }
import server/api_keys_sql
import server/db { Tx }
import server/http { Attempt, Response, SignedIn }
import server/verbs { Verbs }
import ./access
import ./entry { Action, Entry }
import ./ledger

// The entry that fills a gap verifies all that waited behind it, in its own transaction. If that
// ran out of time the gap could never close, so the limit is long. The body's limit allows for the
// longest texts with every byte escaped.
const limits = http.Options { time_limit: 30m, max_body: 131_072 }

pub fn add_routes(edit router: http.Router<Text>) {
  router.with(access.nodes_only, group => {
    group.with(limits, posts => posts.change("POST /entries", post_entry))
  })
}

// The largest is the last that every JSON reader keeps exactly.
type Seq = Int where 1 <= it <= 9_007_199_254_740_991

type Hash = Text
  where it.size == 64 and it.bytes.all(byte => byte is '0'..='9' | 'a'..='f'),
    "must be 64 lower-case hex digits"

type Name = Text where 1 <= it.size <= 2_000
type Details = Text where it.size <= 16_000

data Posted is Json {
  seq: Seq,
  prev_hash: Hash,
  action: Action,
  actor: Name,
  subject: Name,
  details: Details = "",
  occurred_at: Moment,
  // A node that hashes differently would link its next entry to nothing. This catches that early.
  hash: Hash? = none,
}

// A rejected entry is refused, but still saved.
fn post_entry(caller: SignedIn<Text>, edit tx: Tx, posted: Posted) -> Attempt<Response> {
  // Revoking the key now has to wait until this transaction has ended.
  node = api_keys_sql.lock_device(edit tx, caller)
  new = Entry {
    seq: posted.seq,
    prev_hash: posted.prev_hash,
    node,
    action: posted.action,
    actor: posted.actor,
    subject: posted.subject,
    details: posted.details,
    occurred_at: posted.occurred_at,
  }

  if posted.hash is some(sent) and sent != new.hash() {
    fail error.new(400, "The hash isn't that of this entry.", code: "wrong_hash")
  }

  receipt = ledger.record(edit tx, new)
  match receipt.status {
    :verified => :passed(http.json(200, json.encode(receipt)))
    :waiting => :passed(http.json(202, json.encode(receipt)))
    :rejected => :refused(
      error.conflict(
        "The entry doesn't hold the hash of the one before it, or another has taken its number.",
        code: "rejected",
      )
    )
  }
}
