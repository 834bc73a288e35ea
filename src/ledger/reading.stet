// Reads the stored entries, however they're damaged.
part of ledger

// No entry is given the status `unknown`. It stands for whatever else damage has left in the
// column.
pub type Status = waiting | verified | rejected | withdrawn | unknown
pub Status is Json
pub Status is Row

// A stored entry, in the one form in which it's read. With the database's rules off, damage can
// leave anything in a column, and one such row mustn't hide the others. So a text may be missing,
// and `readable` brings the number, the status and the times into range.
pub data ReadableEntry {
  id: Int = 0,  // rises in order of arrival, and isn't shown to auditors
  seq: Int,
  status: Status,
  occurred_at: Moment,
  node: Text?,
  action: Text?,
  actor: Text?,
  subject: Text?,
  details: Text?,
  prev_hash: Text?,
  hash: Text?,
  received_at: Moment,
}

pub ReadableEntry is Json { skip id }
pub ReadableEntry is csv.Csv { skip id }

pub ReadableEntry is Row {
  seq as "readable_seq"
  status as "readable_status"
  occurred_at as "readable_occurred_at"
  received_at as "readable_received_at"
}

fn ReadableEntry.contents(self) -> Entry? {
  Entry {
    seq: try Size.of(@seq),
    prev_hash: try @prev_hash,
    node: try @node,
    action: try Action.from_name(try @action),
    actor: try @actor,
    subject: try @subject,
    details: try @details,
    occurred_at: @occurred_at,
  }
}

pub fn ReadableEntry.is_intact(self) -> Bool {
  @contents() is some(contents) and @hash == contents.hash()
}

// An entry that lacks either hash isn't intact, and no true hash is empty.
fn ReadableEntry.link(self) -> Link {
  Link {
    id: @id,
    seq: @seq,
    prev_hash: @prev_hash else "",
    hash: @hash else "",
    is_intact: @is_intact(),
  }
}

// The columns that a query of the entries can name. No row is read as this type. A name that begins
// with `readable_` is worked out, and any other is the table's own column, just as it's stored.
// Test and sort by those, since they have the indexes.
pub data EntryColumns is Row {
  entry: ReadableEntry,
  seq: Int,
  status: Text,
  occurred_at: Moment,
  withdrawal: Int,
  prior_status: Text,
}

const earliest_shown = Moment.from_seconds(-93_692_592_000)  // the start of 1000 BC
const latest_shown = Moment.from_seconds(284_959_296_000)    // the start of the year 11000

// An expression that gives the name of a `Status`.
type StatusName {}

fn current_status() -> sql.Fragment<StatusName> {
  "case when status in ('waiting', 'verified', 'rejected', 'withdrawn') then status else 'unknown' end"
}

// Every entry, as it is now.
fn readable() -> sql.Rows<EntryColumns> { readable_with(current_status()) }

// A null number is read as 0. A damaged time may be one that no Moment holds, such as 'infinity'.
// So a time is kept within bounds that no posted one reaches, and the entry then fails its check
// like any other.
fn readable_with(status: sql.Fragment<StatusName>) -> sql.Rows<EntryColumns> {
  """
    select *, coalesce(seq, 0) as readable_seq, {status} as readable_status,
      least(greatest(occurred_at, {earliest_shown}), {latest_shown}) as readable_occurred_at,
      least(greatest(received_at, {earliest_shown}), {latest_shown}) as readable_received_at
    from {Entries.rows()}
    """
}

// The entry with this number and stored hash, if there is one.
fn stored_as(seq: Size, hash: Str) -> sql.Rows<EntryColumns> {
  readable().where("seq = {seq} and hash = {hash}")
}

fn find(edit tx: Tx, seq: Size, hash: Str) -> ReadableEntry? {
  tx.one<ReadableEntry>("select * from {stored_as(seq, hash)} as stored")
}

pub fn count_waiting(edit tx: Tx) -> Int {
  row.required(tx.one<Int>("select count(*) from {Entries.rows()} where status = 'waiting'"))
}

// Calls `visit` with every verified entry, in order of number and then of arrival.
pub fn each_verified(edit tx: Tx, visit: fn(Link)) {
  // Just after a backlog is verified, Postgres's statistics may say that few entries are. It would
  // then find and sort all of them for each batch, instead of following the index.
  _ = tx.one<Text>("select set_config('enable_sort', 'off', true)")

  var seq = Int.min_value(), id = Int.min_value()
  loop {
    batch = tx.all<ReadableEntry>("""
      select * from {readable()} as stored where status = 'verified' and (seq, id) > ({seq}, {id})
      order by seq, id limit {batch_size}
      """)

    for found in batch { visit(found.link()) }
    last = batch.last() else break
    (seq, id) = (last.seq, last.id)
  }
}
