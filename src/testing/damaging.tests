// Changes the scene's database with its rules off.
import sql
import ../entry { Entry }
import ./direct { try_sql }

// Damages the tables as a failing disk or a bad restore could, which no rule would stop.
pub fn damage(statement: Sql) {
  expect try_sql("alter table entry disable trigger user")
  expect try_sql("alter table head disable trigger user")
  expect try_sql(statement)
  expect try_sql("alter table entry enable trigger user")
  expect try_sql("alter table head enable trigger user")
}

// Changes an entry together with its stored hash, so that it looks intact.
pub fn rewrite(forged: Entry) {
  damage("""
    update entry set actor = {forged.actor}, prev_hash = {forged.prev_hash}, hash = {forged.hash()}
    where seq = {forged.seq}
    """)
}

// Lets later damage leave values that the columns' own definitions would refuse.
pub fn allow_any_values() {
  expect try_sql("""
    alter table entry drop constraint entry_seq_check, drop constraint entry_action_check,
      drop constraint entry_status_check, drop constraint entry_node_fkey,
      alter seq drop not null, alter status drop not null,
      alter prev_hash drop not null, alter node drop not null, alter action drop not null,
      alter actor drop not null, alter subject drop not null, alter details drop not null,
      alter occurred_at drop not null, alter hash drop not null, alter received_at drop not null,
      alter withdrawal drop not null, alter prior_status drop not null
    """)
}

// Also lets it leave two rows where there may only be one.
pub fn drop_constraints() {
  allow_any_values()
  expect try_sql("drop index one_verified_per_seq")
  expect try_sql("alter table entry drop constraint stored_once")
}

// Ways to damage an entry that leave its number and both of its hashes alone.
pub const damaged_contents: [Sql] = [
  "node = 'us'",
  "node = null",
  "action = 'deletion'",
  "action = 'pull'",
  "action = null",
  "actor = 'mallory'",
  "actor = null",
  "subject = ''",
  "subject = null",
  "details = ' '",
  "details = null",
  "occurred_at = occurred_at + interval '1 microsecond'",
  "occurred_at = 'infinity'",
  "occurred_at = null",
]
