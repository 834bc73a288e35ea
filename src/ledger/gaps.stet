// Lists the gaps, and keeps track of the highest number, which is where they end.
part of ledger

pub data Gap is Json, Row { first: Int, last: Int }

// The runs of numbers above the head, up to the highest that was received and not withdrawn, for
// which no entry waits. An entry that waits outside that range has a damaged number.
pub fn gaps() -> sql.Rows<Gap> {
  """
    select previous + 1 as first, seq - 1 as last
    from (
      select seq, lag(seq) over (order by seq) as previous
      from (
        select seq from {Heads.rows()}
        union all select seq from {Entries.rows()} where status = 'waiting'
          and seq > (select seq from {Heads.rows()})
          and seq <= (select highest_seq from {Heads.rows()})
        union all select highest_seq + 1 from {Heads.rows()}
      ) as held
    ) as neighbors
    where seq > previous + 1
    """
}

// The entries that count as received. One whose status is unknown may have been withdrawn.
fn counted() -> sql.Rows<EntryColumns> {
  readable().where("status in ('waiting', 'verified', 'rejected')")
}

fn note_received(edit tx: Tx, seq: Size, hash: Str) {
  tx.execute(
    "insert into {Received.rows()} (seq, hash) values ({seq}, {hash}) on conflict do nothing"
  )
}

// Lowers the highest number to what it would be if the entry had never come. If it's damaged,
// either its stored hash or the one that its contents give is still the hash that it came with.
fn forget_received(edit tx: Tx, stored_hash: Str, rehashed: Str?) {
  tx.execute("delete from {Received.rows()} where hash = {stored_hash} or hash = {rehashed}")
  noted = row.required(tx.one<Int>("""
    select greatest(seq, (select max(received.seq) from {Received.rows()})) from {Heads.rows()}
    """))

  highest = highest_intact_above(edit tx, noted) else noted
  tx.execute("update {Heads.rows()} set highest_seq = {highest}")
}

// An older build, or another program, may have stored entries without noting their numbers.
fn highest_intact_above(edit tx: Tx, floor: Int) -> Int? {
  var seq = Int.max_value(), id = Int.max_value()
  loop {
    found = try tx.one<ReadableEntry>("""
      select * from {counted()} as stored
      where seq > {floor} and (seq, id) < ({seq}, {id})
      order by seq desc, id desc limit 1
      """)

    if found.is_intact() { return found.seq }
    (seq, id) = (found.seq, found.id)
  }
}
