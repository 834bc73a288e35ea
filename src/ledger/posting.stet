// Stores the entry that a node has posted.
part of ledger

pub data Receipt is Json { seq: Int, hash: Text, status: Status, head: Head }

// Stores an entry, unless it's stored intact already, and moves the head as far as it can then go.
// One that's withdrawn, or whose status is unknown, is refused unless it can join the chain at
// once.
pub fn record(edit tx: Tx, new: Entry) -> Receipt {
  // Any other time would be read back changed, and the entry would be dropped as damaged.
  proved require earliest_shown < new.occurred_at < latest_shown

  // Unless it's beyond a gap, it's judged once it's stored, and so is all that waits behind it.
  claim before settle(_, _, first_seq, _) { first_seq <= new.seq and insert(new: new) called }
  claim settle.calls.size <= 1
  claim before save_head(_, saved, _) {
    (last lock_head returned locked and new.seq > locked.seq + 1 and saved == locked)
      or (last settle returned settled and saved == settled)
  }

  claim if succeeds {
    (last save_head(_, saved, _) returned _ and result.head == saved)
      or (result.status is :withdrawn | :unknown and insert never called)
  }

  // Posting such an entry writes nothing unless it brings the entry back.
  claim before insert(_, _, _) {
    last find(seq: new.seq) returned found
      and (found?.status is not some(:withdrawn) | some(:unknown) or reinstate(new: new) called)
  }

  claim before save_head(_, _, _) { insert called }
  claim before note_received(_, _, _) { insert called }
  claim before drop(_, _) {
    insert called or (last find returned some(found) and found.status is :waiting)
  }

  // No withdrawal or unknown status keeps an entry from being judged when it could follow the head.
  claim if succeeds {
    last lock_head returned locked
      and (settle returned _ or new.seq != locked.seq + 1 or new.prev_hash != locked.hash)
  }

  hash = new.hash()
  var current = lock_head(edit tx)
  if find(edit tx, new.seq, hash) is some(stored) {
    match stored.status {
      :waiting => {
        link = stored.link()
        if current.should_drop(link) { drop(edit tx, link) }
      }
      :verified | :rejected => {}
      :withdrawn | :unknown => {
        if new.seq != current.seq + 1 or new.prev_hash != current.hash {
          return Receipt { seq: new.seq, hash, status: stored.status, head: current }
        }

        reinstate(edit tx, new, hash, stored.status)
      }
    }
  }

  insert(edit tx, new, hash)
  if not current.is_short_of(new.seq) { current = settle(edit tx, current, new.seq, :first_gap) }

  if new.seq > current.seq { note_received(edit tx, new.seq, hash) }
  save_head(edit tx, current, new.seq)

  // Reading the whole entry back with `find` would slow every post.
  status = tx.one<Status>("select readable_status from {stored_as(new.seq, hash)} as stored")
  Receipt { seq: new.seq, hash, status: row.required(status), head: current }
}

fn insert(edit tx: Tx, new: Entry, hash: Str) {
  tx.execute("""
    insert into {Entries.rows()}
      (seq, prev_hash, node, action, actor, subject, details, occurred_at, hash)
    values ({new.seq}, {new.prev_hash}, {new.node}, {new.action}, {new.actor}, {new.subject},
      {new.details}, {new.occurred_at}, {hash})
    on conflict (seq, hash) do nothing
    """)
}

// Lets an entry that's withdrawn or unknown be judged after all. Its stored contents may have been
// damaged, so those that were just posted replace them.
fn reinstate(edit tx: Tx, new: Entry, hash: Str, prior: Status) {
  tx.execute("""
    update {Entries.rows()} set status = 'waiting', prev_hash = {new.prev_hash}, node = {new.node},
      action = {new.action}, actor = {new.actor}, subject = {new.subject}, details = {new.details},
      occurred_at = {new.occurred_at}, prior_status = {prior}
    where seq = {new.seq} and hash = {hash}
    """)
}
