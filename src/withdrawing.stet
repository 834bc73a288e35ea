// Takes a waiting entry out of the running, and keeps it for the auditors.
part of ledger

fn find(edit tx: Tx, seq: Size, hash: Str) -> Numbered? {
  tx.one<Numbered>("select * from {readable()} as stored where seq = {seq} and hash = {hash}")
}

// Withdraws the entry if it's waiting. Returns the status that it then has, if it's stored at all.
pub fn withdraw(edit tx: Tx, seq: Size, hash: Str) -> Status? {
  _ = lock_head(edit tx)
  found = try find(edit tx, seq, hash)
  if found.listed.status is not :waiting { return found.listed.status }

  mark_withdrawn(edit tx, found.id)
  Status.withdrawn
}

fn mark_withdrawn(edit tx: Tx, id: Int) {
  tx.execute("update {Entries.rows()} set status = 'withdrawn' where id = {id}")
}
