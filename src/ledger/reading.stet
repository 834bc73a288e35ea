// Reads the stored entries, however they're damaged.
part of ledger

// No entry is given the status `unknown`. It stands for whatever else damage has left in the
// column.
pub type Status = waiting | verified | rejected | withdrawn | unknown
pub Status is Json
pub Status is Row

// An entry as it's found. With the database's rules off, damage can leave any text in a column, or
// none, and one such row mustn't hide the others.
pub data Listed is csv.Csv, Json {
  seq: Int,
  status: Status,
  occurred_at: Moment,
  node: Text?,
  action: Text?,
  actor: Text?,
  subject: Text?,
  details: Text?,
  prev_hash: Text?,
  hash: Text?,
  received_at: Moment,
}

pub Listed is Row {
  seq as "shown_seq"
  status as "shown_status"
}

fn Listed.contents(self) -> Entry? {
  Entry {
    seq: try Size.of(@seq),
    prev_hash: try @prev_hash,
    node: try @node,
    action: try Action.from_name(try @action),
    actor: try @actor,
    subject: try @subject,
    details: try @details,
    occurred_at: @occurred_at,
  }
}

pub fn Listed.is_intact(self) -> Bool { @contents() is some(contents) and @hash == contents.hash() }

// Beside what's shown, this has some columns just as they're stored, so that a condition on one can
// use its index. `indexed_time` is `occurred_at`.
pub data Arrival is Row {
  id: Int,
  seq: Int,
  status: Text,
  indexed_time: Moment,
  withdrawal: Int,
  prior_status: Text,
  listed: Listed,
}

const earliest_shown = Moment.from_seconds(-93_692_592_000)  // the start of 1000 BC
const latest_shown = Moment.from_seconds(284_959_296_000)    // the start of the year 11000

// Every entry, in a form that can always be read. A damaged time may be one that no Moment holds,
// such as 'infinity'. So a time is kept within bounds that no posted one reaches, and the entry
// then fails its check like any other. A null number is 0, and a status that isn't known is
// `unknown`.
fn readable() -> sql.Rows<Arrival> {
  """
    select id, seq, status, prev_hash, node, action, actor, subject, details, hash,
      least(greatest(occurred_at, {earliest_shown}), {latest_shown}) as occurred_at,
      least(greatest(received_at, {earliest_shown}), {latest_shown}) as received_at,
      coalesce(seq, 0) as shown_seq, occurred_at as indexed_time, withdrawal, prior_status,
      case when status in ('waiting', 'verified', 'rejected', 'withdrawn') then status
        else 'unknown' end as shown_status
    from {Entries.rows()}
    """
}

data Numbered is Row { id: Int, listed: Listed }

// An entry that lacks either hash isn't intact, and no true hash is empty.
fn Numbered.link(self) -> Link {
  Link {
    id: @id,
    seq: @listed.seq,
    prev_hash: @listed.prev_hash else "",
    hash: @listed.hash else "",
    is_intact: @listed.is_intact(),
  }
}

fn find(edit tx: Tx, seq: Size, hash: Str) -> Numbered? {
  tx.one<Numbered>("select * from {readable()} as stored where seq = {seq} and hash = {hash}")
}

pub fn count_waiting(edit tx: Tx) -> Int {
  row.required(tx.one<Int>("select count(*) from {Entries.rows()} where status = 'waiting'"))
}

// Calls `visit` with every verified entry, in order of number and then of arrival.
pub fn each_verified(edit tx: Tx, visit: fn(Link)) {
  // Just after a backlog is verified, Postgres's statistics may say that few entries are. It would
  // then find and sort all of them for each batch, instead of following the index.
  _ = tx.one<Text>("select set_config('enable_sort', 'off', true)")

  var seq = Int.min_value(), id = Int.min_value()
  loop {
    batch = tx.all<Numbered>("""
      select * from {readable()} as stored where status = 'verified' and (seq, id) > ({seq}, {id})
      order by seq, id limit {batch_size}
      """)

    for found in batch { visit(found.link()) }
    last = batch.last() else break
    (seq, id) = (last.listed.seq, last.id)
  }
}
