// Changes the scene's database with its rules off. For a kind of damage to an entry, take a change
// from `any_damage`. Only write one out where the test's answer depends on its value.
import sql
import ../entry { Entry }
import ./direct { try_sql }

// What a change does to an entry.
pub type Harm =
  | altered     // Its contents can be read, but no longer give its hash.
  | unreadable  // Its contents have a null, or an action that doesn't exist.
  | unlinked    // Its `prev_hash` is lost.
  | renamed     // It has another number or hash, by which a request can name it.
  | nameless    // It has a number or a hash that no request may have.
  | unknown_status
  | harmless  // Neither its hash nor its status is touched.

const long_text: Sql = "repeat('é', 20000)"
const lowest_number: Sql = "-9223372036854775808"
const highest_number: Sql = "9223372036854775807"

// Each column has a null, a plausible wrong value, and the extremes of its type.
pub const damages: [(Literal, Harm, [Sql])] = [
  ("seq", :renamed, ["12", "13", "9000", "20000"]),
  ("seq", :nameless, ["null", "0", lowest_number, highest_number]),
  ("hash", :renamed, ["repeat('f', 64)"]),
  ("hash", :nameless, ["null", "'pusx'", long_text]),
  ("prev_hash", :unlinked, ["null", "''", "'pusx'", long_text]),
  ("node", :altered, ["'us'", long_text]),
  ("node", :unreadable, ["null"]),
  ("action", :altered, ["'deletion'"]),
  ("action", :unreadable, ["null", "'pusx'", long_text]),
  ("actor", :altered, ["'mallory'", long_text]),
  ("actor", :unreadable, ["null"]),
  ("subject", :altered, ["''", "'pusx'", long_text]),
  ("subject", :unreadable, ["null"]),
  ("details", :altered, ["' '", long_text]),
  ("details", :unreadable, ["null"]),
  ("occurred_at", :altered, ["occurred_at + interval '1 microsecond'", "'2027-01-02'"]),
  ("occurred_at", :altered, ["'200000-01-01'", "'-infinity'", "'infinity'"]),
  ("occurred_at", :unreadable, ["null"]),
  ("status", :unknown_status, ["null", "'waitinf'", "''"]),
  ("received_at", :harmless, ["null", "'2027-01-02'", "'-infinity'", "'infinity'"]),
  ("withdrawal", :harmless, ["null", "0", "13", lowest_number, highest_number]),
  ("prior_status", :harmless, ["null", "'waitinf'"]),
]

// Runs the test once for each change that does one of these harms, as in "actor = null".
pub fn any_damage(harms: [Harm]) -> Sql {
  var changes = List<Sql>()
  for (column, harm, values) in damages {
    if not harms.has(harm) { continue }
    for value in values { changes.push("{Sql.name(column)} = {value}") }
  }

  copy changes[each(0..changes.size)]
}

// Damages the tables as a failing disk or a bad restore could. The triggers are only off meanwhile.
// If the columns' own constraints would refuse it, they're dropped for the rest of the scene.
pub fn damage(statement: Sql) {
  expect try_sql("alter table entry disable trigger user")
  expect try_sql("alter table head disable trigger user")
  if not try_sql(statement) {
    drop_constraints()
    expect try_sql(statement)
  }

  expect try_sql("alter table entry enable trigger user")
  expect try_sql("alter table head enable trigger user")
}

// The unique indexes stay, since posts need them.
fn drop_constraints() {
  expect try_sql("""
    alter table entry drop constraint entry_seq_check, drop constraint entry_action_check,
      drop constraint entry_status_check, drop constraint entry_node_fkey,
      alter seq drop not null, alter status drop not null,
      alter prev_hash drop not null, alter node drop not null, alter action drop not null,
      alter actor drop not null, alter subject drop not null, alter details drop not null,
      alter occurred_at drop not null, alter hash drop not null, alter received_at drop not null,
      alter withdrawal drop not null, alter prior_status drop not null
    """)
}

// Changes an entry together with its stored hash, so that it looks intact.
pub fn rewrite(forged: Entry) {
  damage("""
    update entry set actor = {forged.actor}, prev_hash = {forged.prev_hash}, hash = {forged.hash()}
    where seq = {forged.seq}
    """)
}
