// An audit entry, and the hash that the next entry has to hold.
import codec
import json { Json }
import sha256 { Sha256 }
import sql { Row }

pub type Action = push | deletion | permission_change
pub Action is Json
pub Action is Row

// This is the last number that every JSON reader keeps exactly.
pub const largest_seq = 9_007_199_254_740_991

pub type Seq = Int where 1 <= it <= largest_seq

pub type Hash = Text
  where it.size == 64 and it.bytes.all(byte => byte is '0'..='9' | 'a'..='f'),
    "must be 64 lower-case hex digits"

// The fields have no limits here, so that a damaged entry can still be rechecked. It isn't a Row,
// since a query that read one would fail on a damaged row that doesn't fit.
pub data Entry is Json {
  seq: Size,
  prev_hash: Text,
  node: Text,
  action: Action,
  actor: Text,
  subject: Text,
  details: Text,
  occurred_at: Moment,
}

// Nodes and auditors work this out for themselves, by the recipe in README.md, so it must never
// change. Each field has its size before it, so text can't move between fields unnoticed.
pub fn Entry.hash(self) -> Text {
  (seq, micros) = ("{@seq}", "{@occurred_at.micros()}")
  fields: [Str] = [seq, @prev_hash, @node, @action.name, @actor, @subject, @details, micros]
  var hasher = Sha256.new()
  for field in fields { hasher.add("{field.size}:{field},") }
  codec.hex(hasher.digest())
}
