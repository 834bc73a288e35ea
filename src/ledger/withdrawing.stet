// Withdraws a waiting entry that was posted by mistake.
part of ledger

// Withdraws the entry if it's waiting. Returns the status that it then has, if it's stored at all.
pub fn withdraw(edit tx: Tx, seq: Size, hash: Str) -> Status? {
  // The entry is looked up under the lock, and is withdrawn just if it was waiting.
  claim before find(_, _, _) { lock_head returned _ }
  claim if succeeds {
    last find(seq: seq, hash: hash) returned found and match found?.status {
      some(:waiting) => result == some(Status.withdrawn)
        and mark_withdrawn returned _
        and forget_received(stored_hash: hash) returned _
      else =>
        result == found?.status and mark_withdrawn never called and forget_received never called
    }
  }

  claim never uses db.Db.write except [mark_withdrawn, forget_received]

  _ = lock_head(edit tx)
  found = try find(edit tx, seq, hash)
  if found.status is not :waiting { return found.status }

  mark_withdrawn(edit tx, found.id)
  forget_received(edit tx, hash, found.contents()?.hash())
  Status.withdrawn
}

fn mark_withdrawn(edit tx: Tx, id: Int) {
  tx.execute("update {Heads.rows()} set last_withdrawal = last_withdrawal + 1")
  tx.execute("""
    update {Entries.rows()}
    set status = 'withdrawn', withdrawal = (select last_withdrawal from {Heads.rows()})
    where id = {id}
    """)
}
