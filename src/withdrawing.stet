// Sets a waiting entry aside, and brings it back if that was a slip.
part of ledger

fn find(edit tx: Tx, seq: Size, hash: Str) -> Numbered? {
  tx.one<Numbered>("select * from {readable()} as stored where seq = {seq} and hash = {hash}")
}

// Withdraws the entry if it's waiting. Returns the status that it then has, if it's stored at all.
pub fn withdraw(edit tx: Tx, seq: Size, hash: Str) -> Status? {
  // The entry is looked up under the lock, and is withdrawn just if it was waiting.
  claim before find(_, _, _) { lock_head returned _ }
  claim if succeeds {
    last find(seq: seq, hash: hash) returned found and match found?.listed.status {
      some(:waiting) => result == some(Status.withdrawn)
        and mark_withdrawn returned _
        and forget_received(stored_hash: hash) returned _
      else => result == found?.listed.status
        and mark_withdrawn never called
        and forget_received never called
    }
  }

  claim never uses db.Db.write except [mark_withdrawn, forget_received]

  _ = lock_head(edit tx)
  found = try find(edit tx, seq, hash)
  if found.listed.status is not :waiting { return found.listed.status }

  mark_withdrawn(edit tx, found.id)
  forget_received(edit tx, hash, found.listed.contents()?.hash())
  Status.withdrawn
}

fn mark_withdrawn(edit tx: Tx, id: Int) {
  tx.execute("update {Heads.rows()} set last_withdrawal = last_withdrawal + 1")
  tx.execute("""
    update {Entries.rows()}
    set status = 'withdrawn', withdrawal = (select last_withdrawal from {Heads.rows()})
    where id = {id}
    """)
}

// Lowers the highest number to what it would be if the entry had never come. If it's damaged,
// either its stored hash or the one that its contents give is still the hash that it came with.
fn forget_received(edit tx: Tx, stored_hash: Str, rehashed: Str?) {
  tx.execute("delete from {Received.rows()} where hash = {stored_hash} or hash = {rehashed}")
  noted = row.required(tx.one<Int>("""
    select greatest(seq, (select max(received.seq) from {Received.rows()})) from {Heads.rows()}
    """))

  highest = highest_intact_above(edit tx, noted) else noted
  tx.execute("update {Heads.rows()} set highest_seq = {highest}")
}

// An older build, or another program, may have stored entries without noting their numbers.
fn highest_intact_above(edit tx: Tx, floor: Int) -> Int? {
  var seq = Int.max_value(), id = Int.max_value()
  loop {
    found = try tx.one<Numbered>("""
      select * from {counted()} as stored
      where seq > {floor} and (seq, id) < ({seq}, {id})
      order by seq desc, id desc limit 1
      """)

    if found.listed.is_intact() { return found.listed.seq }
    (seq, id) = (found.listed.seq, found.id)
  }
}

// Lets an entry that's withdrawn or unknown be judged after all. Its stored contents may have been
// damaged, so those that were just posted replace them.
fn reinstate(edit tx: Tx, new: Entry, hash: Str, prior: Status) {
  tx.execute("""
    update {Entries.rows()} set status = 'waiting', prev_hash = {new.prev_hash}, node = {new.node},
      action = {new.action}, actor = {new.actor}, subject = {new.subject}, details = {new.details},
      occurred_at = {new.occurred_at}, prior_status = {prior}
    where seq = {new.seq} and hash = {hash}
    """)
}
