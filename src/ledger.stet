// The chain as it's stored. No other module can write to its tables, and every write here follows
// `lock_head` in the same transaction.
part settling, withdrawing

import csv
import error
import json { Json }
import maps
import sql { Row }
import server/db { Tx }
import server/row
import server/tables
import ./chain { Head, Link, Outcome }
import ./entry { Action, Entry }

// No entry is given the status `unknown`. It stands for whatever else damage has left in the
// column.
pub type Status = waiting | verified | rejected | withdrawn | unknown
pub Status is Json
pub Status is Row

type Heads {}
Heads is tables.Shared { name = "head" }

type Entries {}
Entries is tables.Shared { name = "entry" }

type Received {}
Received is tables.Shared { name = "received" }

pub fn head(edit tx: Tx) -> Head {
  row.required(tx.one<Head>("select seq, hash from {Heads.rows()}"))
}

fn lock_head(edit tx: Tx) -> Head {
  tx.one<Head>("select seq, hash from {Heads.rows()} for update")
    else fail error.other("the head's row is missing")
}

// An entry as it's found. With the database's rules off, damage can leave any text in a column, or
// none, and one such row mustn't hide the others.
pub data Listed is csv.Csv, Json {
  seq: Int,
  status: Status,
  occurred_at: Moment,
  node: Text?,
  action: Text?,
  actor: Text?,
  subject: Text?,
  details: Text?,
  prev_hash: Text?,
  hash: Text?,
  received_at: Moment,
}

pub Listed is Row {
  seq as "shown_seq"
  status as "shown_status"
}

fn Listed.contents(self) -> Entry? {
  Entry {
    seq: try Size.of(@seq),
    prev_hash: try @prev_hash,
    node: try @node,
    action: try Action.from_name(try @action),
    actor: try @actor,
    subject: try @subject,
    details: try @details,
    occurred_at: @occurred_at,
  }
}

pub fn Listed.is_intact(self) -> Bool { @contents() is some(contents) and @hash == contents.hash() }

// Beside what's shown, this has some columns just as they're stored, so that a condition on one can
// use its index. `indexed_time` is `occurred_at`.
pub data Arrival is Row {
  id: Int,
  seq: Int,
  status: Text,
  indexed_time: Moment,
  withdrawal: Int,
  prior_status: Text,
  listed: Listed,
}

const earliest_shown = Moment.from_seconds(-93_692_592_000)  // the start of 1000 BC
const latest_shown = Moment.from_seconds(284_959_296_000)    // the start of the year 11000

// Every entry, in a form that can always be read. A damaged time may be one that no Moment holds,
// such as 'infinity'. So a time is kept within bounds that no posted one reaches, and the entry
// then fails its check like any other. A null number is 0, and a status that isn't known is
// `unknown`.
fn readable() -> sql.Rows<Arrival> {
  """
    select id, seq, status, prev_hash, node, action, actor, subject, details, hash,
      least(greatest(occurred_at, {earliest_shown}), {latest_shown}) as occurred_at,
      least(greatest(received_at, {earliest_shown}), {latest_shown}) as received_at,
      coalesce(seq, 0) as shown_seq, occurred_at as indexed_time, withdrawal, prior_status,
      case when status in ('waiting', 'verified', 'rejected', 'withdrawn') then status
        else 'unknown' end as shown_status
    from {Entries.rows()}
    """
}

// A moment in the chain's history. Ids and withdrawals are numbered under the head's lock, so they
// commit in order.
pub data Mark is Row { head_seq: Int, last_id: Int, last_withdrawal: Int }

pub fn mark(edit tx: Tx) -> Mark {
  row.required(tx.one<Mark>("""
    select seq as head_seq, coalesce((select max(id) from {Entries.rows()}), 0) as last_id,
      last_withdrawal
    from {Heads.rows()}
    """))
}

// The entries as they were at `then`, less any that have since been dropped, for a snapshot whose
// own mark is `now`. Each has its stored status, unless it was withdrawn or judged in between.
pub fn entries_at(then: Mark, now: Mark, wanted: Status?) -> sql.Rows<Arrival> {
  // An entry is verified when the head gets to it, and may be rejected when it's next.
  judged_since: sql.Fragment<Arrival> = """
    ((status = 'verified' and seq > {then.head_seq} and seq <= {now.head_seq})
      or (status = 'rejected' and seq > {then.head_seq + 1} and seq <= {now.head_seq + 1}))
    """

  // `withdrawal` has no index, so it's only tested if it has to be.
  withdrawn_since: sql.Fragment<Arrival> = if then.last_withdrawal == now.last_withdrawal {
    "false"
  } else {
    "withdrawal > {then.last_withdrawal} and withdrawal <= {now.last_withdrawal}"
  }

  was_waiting: sql.Fragment<Arrival> = """
    (status = 'waiting' or ({withdrawn_since}) or ({judged_since} and prior_status = 'waiting'))
    """
  was_withdrawn: sql.Fragment<Arrival> = """
    ({withdrawn_since}) is not true
      and (status = 'withdrawn' or ({judged_since} and prior_status = 'withdrawn'))
    """
  was_unknown: sql.Fragment<Arrival> = """
    (shown_status = 'unknown' or ({judged_since} and prior_status = 'unknown'))
    """

  // This tests the stored columns, since Postgres takes a test of the `case` to match almost
  // nothing, and would then find and sort every match for each page.
  rows = match wanted {
    none => readable()
    some(:waiting) => readable().where("{was_waiting}")
    some(:withdrawn) => readable().where("{was_withdrawn}")
    some(:unknown) => readable().where("{was_unknown}")
    some(settled) => readable().where("status = {settled} and ({judged_since}) is not true")
  }

  """
    select id, seq, shown_seq, status, occurred_at, node, action, actor, subject, details, prev_hash,
      hash, received_at, indexed_time, withdrawal, prior_status,
      case when {was_waiting} then 'waiting' when {was_withdrawn} then 'withdrawn'
        when {was_unknown} then 'unknown' else shown_status end as shown_status
    from {rows} as stored where id <= {then.last_id}
    """
}

// The entries that count as received. One whose status is unknown may have been withdrawn.
fn counted() -> sql.Rows<Arrival> {
  readable().where("status in ('waiting', 'verified', 'rejected')")
}

pub data Gap is Json, Row { first: Int, last: Int }

// The runs of numbers above the head, up to the highest that was received and not withdrawn, for
// which no entry waits. An entry that waits outside that range has a damaged number.
pub fn gaps() -> sql.Rows<Gap> {
  """
    select previous + 1 as first, seq - 1 as last
    from (
      select seq, lag(seq) over (order by seq) as previous
      from (
        select seq from {Heads.rows()}
        union all select seq from {Entries.rows()} where status = 'waiting'
          and seq > (select seq from {Heads.rows()})
          and seq <= (select highest_seq from {Heads.rows()})
        union all select highest_seq + 1 from {Heads.rows()}
      ) as held
    ) as neighbors
    where seq > previous + 1
    """
}

pub fn count_waiting(edit tx: Tx) -> Int {
  row.required(tx.one<Int>("select count(*) from {Entries.rows()} where status = 'waiting'"))
}

data Numbered is Row { id: Int, listed: Listed }

// An entry that lacks either hash isn't intact, and no true hash is empty.
fn Numbered.link(self) -> Link {
  Link {
    id: @id,
    seq: @listed.seq,
    prev_hash: @listed.prev_hash else "",
    hash: @listed.hash else "",
    is_intact: @listed.is_intact(),
  }
}

// Calls `visit` with every verified entry, in order of number and then of arrival.
pub fn each_verified(edit tx: Tx, visit: fn(Link)) {
  // Just after a backlog is verified, Postgres's statistics may say that few entries are. It would
  // then find and sort all of them for each batch, instead of following the index.
  _ = tx.one<Text>("select set_config('enable_sort', 'off', true)")

  var seq = Int.min_value(), id = Int.min_value()
  loop {
    batch = tx.all<Numbered>("""
      select * from {readable()} as stored where status = 'verified' and (seq, id) > ({seq}, {id})
      order by seq, id limit {batch_size}
      """)

    for found in batch { visit(found.link()) }
    last = batch.last() else break
    (seq, id) = (last.listed.seq, last.id)
  }
}

pub data Receipt is Json { seq: Int, hash: Text, status: Status, head: Head }

// Stores an entry, unless it's stored intact already, and moves the head as far as it can then go.
// One that's withdrawn, or whose status is unknown, is refused unless it can join the chain at
// once.
pub fn record(edit tx: Tx, new: Entry) -> Receipt {
  // Any other time would be read back changed, and the entry would be dropped as damaged.
  proved require earliest_shown < new.occurred_at < latest_shown

  // Unless it's beyond a gap, it's judged once it's stored, and so is all that waits behind it.
  claim before settle(_, _, first_seq, _) { first_seq <= new.seq and insert(new: new) called }
  claim settle.calls.size <= 1
  claim before save_head(_, saved, _) {
    (last lock_head returned locked and new.seq > locked.seq + 1 and saved == locked)
      or (last settle returned settled and saved == settled)
  }

  claim if succeeds {
    (last save_head(_, saved, _) returned _ and result.head == saved)
      or (result.status is :withdrawn | :unknown and insert never called)
  }

  // Posting such an entry writes nothing unless it brings the entry back.
  claim before insert(_, _, _) {
    last status_of(seq: new.seq) returned status
      and (status is not some(:withdrawn) | some(:unknown) or reinstate(new: new) called)
  }

  claim before save_head(_, _, _) { insert called }
  claim before note_received(_, _, _) { insert called }
  claim before drop(_, _) { insert called or last status_of returned some(:waiting) }

  // No withdrawal or unknown status keeps an entry from being judged when it could follow the head.
  claim if succeeds {
    last lock_head returned locked
      and (settle returned _ or new.seq != locked.seq + 1 or new.prev_hash != locked.hash)
  }

  hash = new.hash()
  var current = lock_head(edit tx)
  match status_of(edit tx, new.seq, hash) {
    some(:waiting) => {
      if waiting_copy(edit tx, new.seq, hash) is some(link) and current.should_drop(link) {
        drop(edit tx, link)
      }
    }
    some(:verified) | some(:rejected) | none => {}
    some(set_aside) => {
      if new.seq != current.seq + 1 or new.prev_hash != current.hash {
        return Receipt { seq: new.seq, hash, status: set_aside, head: current }
      }

      reinstate(edit tx, new, hash, set_aside)
    }
  }

  insert(edit tx, new, hash)
  if not current.is_short_of(new.seq) { current = settle(edit tx, current, new.seq, :first_gap) }

  if new.seq > current.seq { note_received(edit tx, new.seq, hash) }
  save_head(edit tx, current, new.seq)
  status = row.required(status_of(edit tx, new.seq, hash))
  Receipt { seq: new.seq, hash, status, head: current }
}

fn status_of(edit tx: Tx, seq: Size, hash: Str) -> Status? {
  tx.one<Status>(
    "select shown_status from {readable()} as stored where seq = {seq} and hash = {hash}"
  )
}

fn insert(edit tx: Tx, new: Entry, hash: Str) {
  tx.execute("""
    insert into {Entries.rows()}
      (seq, prev_hash, node, action, actor, subject, details, occurred_at, hash)
    values ({new.seq}, {new.prev_hash}, {new.node}, {new.action}, {new.actor}, {new.subject},
      {new.details}, {new.occurred_at}, {hash})
    on conflict (seq, hash) do nothing
    """)
}

fn note_received(edit tx: Tx, seq: Size, hash: Str) {
  tx.execute(
    "insert into {Received.rows()} (seq, hash) values ({seq}, {hash}) on conflict do nothing"
  )
}

fn waiting_copy(edit tx: Tx, seq: Size, hash: Str) -> Link? {
  tx.one<Numbered>("""
    select * from {readable()} as stored where status = 'waiting' and seq = {seq} and hash = {hash}
    """)
    ?.link()
}

// Rechecks every waiting entry, drops those that are damaged, and returns the head. If the chain
// under the head is damaged, it fails and changes nothing.
pub fn recover(edit tx: Tx) -> Head {
  // Nothing is judged until both checks have passed, and then everything is.
  claim before settle(_, start, first_seq, until) {
    check_count(current: start) returned _
      and check_newest(current: start) returned _
      and first_seq == 1
      and until is :end
  }

  claim settle.calls.size <= 1
  claim before save_head(_, saved, _) { last settle returned settled and saved == settled }
  claim if succeeds { last save_head(_, saved, _) returned _ and result == saved }

  start = lock_head(edit tx)
  check_count(edit tx, start)
  check_newest(edit tx, start)
  current = settle(edit tx, start, 1, :end)

  // This comes after the drops, so that a number which was itself damaged isn't listed as a gap.
  highest = row.required(tx.one<Int>("select coalesce(max(seq), 0) from {counted()} as stored"))
  save_head(edit tx, current, highest)
  current
}

data Tally is Row { count: Int, highest: Int }

// Verified numbers are unique and start at 1, so none is missing if both of these match the head.
fn check_count(edit tx: Tx, current: Head) {
  tally = row.required(tx.one<Tally>("""
    select count(*) as count, coalesce(max(seq), 0) as highest
    from {Entries.rows()} where status = 'verified'
    """))

  if tally.count != current.seq or tally.highest != current.seq {
    fail error.other(
      "the head is at {current.seq}, but {tally.count} entries are verified, up to {tally.highest}"
    )
  }
}

const rechecked_under_head = 1_000

fn check_newest(edit tx: Tx, current: Head) {
  claim if succeeds { last chain.find_break(head: current) returned none }

  oldest = if current.seq > rechecked_under_head {
    current.seq - rechecked_under_head + 1
  } else {
    0
  }

  stored = tx.all<Numbered>(
    "select * from {readable()} as stored where status = 'verified' and seq >= {oldest}"
  )
  newest: Map<Int, Link> = Map.of(stored, found => (found.listed.seq, found.link()))
  if chain.find_break(current, oldest, newest) is some(seq) {
    intact = maps.count(newest, link => link.is_intact)
    fail error.other(
      "the chain is broken at verified entry {seq}, and {intact} of the newest {newest.size} are intact"
    )
  }
}

fn save_head(edit tx: Tx, current: Head, received_seq: Int) {
  tx.execute("""
    update {Heads.rows()} set seq = {current.seq}, hash = {current.hash},
      highest_seq = greatest(highest_seq, {received_seq}, {current.seq})
    """)
}
