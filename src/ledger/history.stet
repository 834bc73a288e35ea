// Shows the entries as they were when a download began.
part of ledger

// A moment in the chain's history. Ids and withdrawals are numbered under the head's lock, so they
// commit in order.
pub data Mark is Row { head_seq: Int, last_id: Int, last_withdrawal: Int }

pub fn mark(edit tx: Tx) -> Mark {
  row.required(tx.one<Mark>("""
    select seq as head_seq, coalesce((select max(id) from {Entries.rows()}), 0) as last_id,
      last_withdrawal
    from {Heads.rows()}
    """))
}

// The entries as they were at `then`, less any that have since been dropped, for a snapshot whose
// own mark is `now`. Each has its stored status, unless it was withdrawn or judged in between.
pub fn entries_at(then: Mark, now: Mark, wanted: Status?) -> sql.Rows<Arrival> {
  // An entry is verified when the head gets to it, and may be rejected when it's next.
  judged_since: sql.Fragment<Arrival> = """
    ((status = 'verified' and seq > {then.head_seq} and seq <= {now.head_seq})
      or (status = 'rejected' and seq > {then.head_seq + 1} and seq <= {now.head_seq + 1}))
    """

  // `withdrawal` has no index, so it's only tested if it has to be.
  withdrawn_since: sql.Fragment<Arrival> = if then.last_withdrawal == now.last_withdrawal {
    "false"
  } else {
    "withdrawal > {then.last_withdrawal} and withdrawal <= {now.last_withdrawal}"
  }

  was_waiting: sql.Fragment<Arrival> = """
    (status = 'waiting' or ({withdrawn_since}) or ({judged_since} and prior_status = 'waiting'))
    """
  was_withdrawn: sql.Fragment<Arrival> = """
    ({withdrawn_since}) is not true
      and (status = 'withdrawn' or ({judged_since} and prior_status = 'withdrawn'))
    """
  was_unknown: sql.Fragment<Arrival> = """
    (shown_status = 'unknown' or ({judged_since} and prior_status = 'unknown'))
    """

  // This tests the stored columns, since Postgres takes a test of the `case` to match almost
  // nothing, and would then find and sort every match for each page.
  rows = match wanted {
    none => readable()
    some(:waiting) => readable().where("{was_waiting}")
    some(:withdrawn) => readable().where("{was_withdrawn}")
    some(:unknown) => readable().where("{was_unknown}")
    some(settled) => readable().where("status = {settled} and ({judged_since}) is not true")
  }

  """
    select id, seq, shown_seq, status, occurred_at, node, action, actor, subject, details, prev_hash,
      hash, received_at, indexed_time, withdrawal, prior_status,
      case when {was_waiting} then 'waiting' when {was_withdrawn} then 'withdrawn'
        when {was_unknown} then 'unknown' else shown_status end as shown_status
    from {rows} as stored where id <= {then.last_id}
    """
}
