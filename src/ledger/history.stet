// Shows the entries as they were when a download began.
part of ledger

// A moment in the chain's history. Ids and withdrawals are numbered under the head's lock, so they
// commit in order.
pub data Mark is Row { head_seq: Int, last_id: Int, last_withdrawal: Int }

pub fn mark(edit tx: Tx) -> Mark {
  row.required(tx.one<Mark>("""
    select seq as head_seq, coalesce((select max(id) from {Entries.rows()}), 0) as last_id,
      last_withdrawal
    from {Heads.rows()}
    """))
}

// The entries as they were at `then`, less any that have since been dropped, for a snapshot whose
// own mark is `now`. If a status is `wanted`, it has only those that had it.
pub fn entries_at(then: Mark, now: Mark, wanted: Status?) -> sql.Rows<EntryColumns> {
  span = Span { then, now }
  rows = readable_with(span.first_status()).where("id <= {then.last_id}")

  // This doesn't test `readable_status`, since Postgres takes a test of a `case` to match almost
  // nothing, and would then find and sort every match for each page.
  if wanted is some(status) { rows.where("{span.began_as(status)}") } else { rows }
}

// The time between two marks. No old version of an entry is kept, but its status can only change in
// two ways, and each leaves a trace in its row:
// - It's withdrawn, which only happens to a waiting entry, and only once. `withdrawal` then numbers
//   that for good.
// - It's judged, which happens when the head gets to its number. `prior_status` is what it was just
//   before: `waiting`, or else `withdrawn` or `unknown` if a post brought it back.
//
// So an entry that was withdrawn in the span began it as waiting, even if it was then brought back
// and its `prior_status` is `withdrawn`. One that was only judged began it with its `prior_status`.
// Any other has the status that it began with.
data Span { then: Mark, now: Mark }

fn Span.withdrew(self) -> sql.Fragment<EntryColumns> {
  // `withdrawal` has no index, so it's only tested if it has to be.
  if @then.last_withdrawal == @now.last_withdrawal { return "false" }
  "(withdrawal > {@then.last_withdrawal} and withdrawal <= {@now.last_withdrawal})"
}

// An entry is verified when the head gets to it, and may be rejected when it's next.
fn Span.judged(self) -> sql.Fragment<EntryColumns> {
  """
    ((status = 'verified' and seq > {@then.head_seq} and seq <= {@now.head_seq})
      or (status = 'rejected' and seq > {@then.head_seq + 1} and seq <= {@now.head_seq + 1}))
    """
}

// Whether an entry had this status as the span began.
fn Span.began_as(self, status: Status) -> sql.Fragment<EntryColumns> {
  judged_from: sql.Fragment<EntryColumns> = "({@judged()} and prior_status = {status})"
  match status {
    :waiting => "(status = 'waiting' or {judged_from} or {@withdrew()})"
    :withdrawn => "(status = 'withdrawn' or {judged_from}) and ({@withdrew()}) is not true"
    :unknown => "({current_status()} = 'unknown' or {judged_from})"
    :verified | :rejected => "status = {status} and ({@judged()}) is not true"
  }
}

// An entry that began as verified or rejected still is.
fn Span.first_status(self) -> sql.Fragment<StatusName> {
  """
    case when {@began_as(:waiting)} then 'waiting' when {@began_as(:withdrawn)} then 'withdrawn'
      when {@began_as(:unknown)} then 'unknown' else {current_status()} end
    """
}
