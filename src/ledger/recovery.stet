// Rechecks the chain at startup.
part of ledger

// Rechecks every waiting entry, drops those that are damaged, and returns the head. If the chain
// under the head is damaged, it fails and changes nothing.
pub fn recover(edit tx: Tx) -> Head {
  // Nothing is judged until both checks have passed, and then everything is.
  claim before settle(_, start, first_seq, until) {
    check_count(current: start) returned _
      and check_newest(current: start) returned _
      and first_seq == 1
      and until is :end
  }

  claim settle.calls.size <= 1
  claim before save_head(_, saved, _) { last settle returned settled and saved == settled }
  claim if succeeds { last save_head(_, saved, _) returned _ and result == saved }

  start = lock_head(edit tx)
  check_count(edit tx, start)
  check_newest(edit tx, start)
  current = settle(edit tx, start, 1, :end)

  // This comes after the drops, so that a number which was itself damaged isn't listed as a gap.
  highest = row.required(tx.one<Int>("select coalesce(max(seq), 0) from {counted()} as stored"))
  save_head(edit tx, current, highest)
  current
}

data Tally is Row { count: Int, highest: Int }

// Verified numbers are unique and start at 1, so none is missing if both of these match the head.
fn check_count(edit tx: Tx, current: Head) {
  tally = row.required(tx.one<Tally>("""
    select count(*) as count, coalesce(max(seq), 0) as highest
    from {Entries.rows()} where status = 'verified'
    """))

  if tally.count != current.seq or tally.highest != current.seq {
    fail error.other(
      "the head is at {current.seq}, but {tally.count} entries are verified, up to {tally.highest}"
    )
  }
}

const rechecked_under_head = 1_000

fn check_newest(edit tx: Tx, current: Head) {
  claim if succeeds { last chain.find_break(head: current) returned none }

  oldest = if current.seq > rechecked_under_head {
    current.seq - rechecked_under_head + 1
  } else {
    0
  }

  stored = tx.all<ReadableEntry>(
    "select * from {readable()} as stored where status = 'verified' and seq >= {oldest}"
  )
  newest: Map<Int, Link> = Map.of(stored, found => (found.seq, found.link()))
  if chain.find_break(current, oldest, newest) is some(seq) {
    intact = maps.count(newest, link => link.is_intact)
    fail error.other(
      "the chain is broken at verified entry {seq}, and {intact} of the newest {newest.size} are intact"
    )
  }
}
