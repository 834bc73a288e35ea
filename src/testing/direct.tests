// Reads and writes the scene's database directly, as another program could. Its rules still apply.
import sql
import server/db
import server/test_db
import ../entry { Entry }

// Every stored entry's number and status, as in "1 verified, 3 waiting".
pub fn stored() -> Text {
  rows = test_db.rows("select seq || ' ' || status from entry order by seq, id")
  rows.map(row => row[0] else "null").join(", ")
}

// The entries after the first ten, as in "11 verified, 13 waiting".
pub fn above_ten() -> Text { stored().split_text(", ").list()[10..].join(", ") }

// Every row of the chain's tables, with all of its columns.
pub fn all_rows() -> List<List<Text?>> {
  test_db.rows("""
    select entry::text from entry union all select head::text from head
    union all select received::text from received order by 1
    """)
}

// Runs a statement in a transaction of its own, which stays open for `held` with any locks that it
// took. Returns whether it's committed.
pub fn try_sql(statement: Sql, held: Duration = 0s) -> Bool {
  with db.Pool = db.new_pool(), db.Db = test_db.of_scene() {
    db.bulk_transaction(tx => {
      _ = tx.execute_and_count(db.unchecked(statement))
      if held > 0s { _ = Timer.sleep(held) }
    }) catch _ {
      return false
    }
  }

  true
}

// Stores entries, in order, as if their posts had been cut off before they were judged.
pub fn insert_waiting(entries: [Entry]) { expect try_sql(insertion_of(entries)) }

pub fn insertion_of(entries: [Entry]) -> Sql {
  """
    insert into entry (seq, prev_hash, node, action, actor, subject, details, occurred_at, hash)
    select * from unnest(
      {entries.map(sent => sent.seq)}::int8[],
      {entries.map(sent => copy sent.prev_hash)}::text[],
      {entries.map(sent => copy sent.node)}::text[],
      {entries.map(sent => sent.action)}::text[],
      {entries.map(sent => copy sent.actor)}::text[],
      {entries.map(sent => copy sent.subject)}::text[],
      {entries.map(sent => copy sent.details)}::text[],
      {entries.map(sent => sent.occurred_at)}::timestamptz[],
      {entries.map(sent => sent.hash())}::text[])
    """
}
