import keys
import sql
import server/scenarios { TestClient }
import server/test_db
import ./entry { Entry }
import ./testing/damaging { damage, damages }
import ./testing/direct { above_ten, insert_waiting, insertion_of, stored, try_sql }
import ./testing/requests { expect_lasting_gaps, head_seq, listed_gaps, post, try_withdraw }
import ./testing/samples { honest_chain, mislinked, mistaken, true_entry }
import ./testing/scenes { admin, fake_keys, new_node, with_chain, with_server }

with scenarios
with Keys, keys.KeyChecks = fake_keys()

const schema_page: Str = embed "../SCHEMA.md"

// The first two cells of each row of SCHEMA.md that has a name, as in "head seq bigint".
fn described() -> List<Text> {
  var found = List<Text>(), section = ""
  for line in schema_page.lines() {
    if line.strip_prefix("## ") is some(heading) { section = heading }
    if line.starts_with("| `") {
      cells = line.split('|').map(cell => cell.trim().replace("`", ""))
      found.push("{section} {cells[1]} {cells[2]}")
    }
  }

  found
}

// The same for the tables that aren't the server library's, apart from their primary keys.
fn in_force() -> List<Text> {
  test_db.rows("""
    select distinct relname || ' ' || name || ' ' || kind
    from pg_class join (
      select attrelid, attname::text, replace(format_type(atttypid, null), 'stamp with time zone', 'stamptz')
        from pg_attribute where attnum > 0 and not attisdropped
      union all select conrelid, conname, case contype when 'c' then 'check' else 'foreign key' end
        from pg_constraint where contype in ('c', 'f')
      union all select indrelid, indexrelid::regclass::text,
          case when indisunique then 'unique index' else 'index' end
        from pg_index where not indisprimary
      union all select tgrelid, regexp_replace(tgname, '^st_rule_(.*)_[0-9]+$', '\\1'),
          case when starts_with(tgname, 'st_rule_') then 'db_rule' else 'trigger' end
        from pg_trigger where not tgisinternal
    ) as item (owner, name, kind) on owner = pg_class.oid
    where relkind = 'r' and relnamespace = 'public'::regnamespace
      and not starts_with(relname, 'st_') and relname <> 'acted_once'
    """)
    .map(row => copy row[0] else "null")
}

test "SCHEMA.md lists just the columns, rules and indexes that a new database has" {
  with_server(() => { expect described().sorted() == in_force().sorted() })
}

test "the database refuses a write that would break the chain" {
  with_server(() => {
    (eu, entries) = (new_node("eu"), honest_chain(5))
    for at in [0, 1, 3, 4] { _ = post(eu, entries[at]) }
    _ = post(eu, Entry { ..copy entries[1], actor: "mallory" })
    before = "1 verified, 2 verified, 2 rejected, 4 waiting, 5 waiting"
    expect stored() == before

    expect not try_sql("update entry set actor = 'bo' where seq = 1")
    expect not try_sql("update entry set status = 'waiting' where status = 'rejected'")
    expect not try_sql("delete from entry where seq = 1")
    expect not try_sql("delete from entry where status = 'rejected'")
    expect not try_sql("update entry set status = 'verified' where seq >= 4")
    expect not try_sql("update entry set status = 'verified', seq = 3 where seq = 4")
    expect not try_sql("""
      insert into entry (seq, prev_hash, node, action, actor, subject, details, occurred_at, hash, status)
      values (3, '', 'eu', 'push', '', '', '', now(), '', 'verified')
      """)

    expect not try_sql("update head set seq = 1, hash = (select hash from entry where seq = 1)")
    expect not try_sql("update head set seq = 4, hash = (select hash from entry where seq = 4)")
    expect not try_sql("update head set seq = 5, hash = (select hash from entry where seq = 5)")
    expect not try_sql("update head set hash = (select hash from entry where status = 'rejected')")
    expect not try_sql("delete from head")
    expect not try_sql("truncate entry") and not try_sql("truncate head")
    expect stored() == before

    expect try_sql("update entry set actor = 'bo' where seq = 4")
    expect try_sql("delete from entry where seq = 5")
  })
}

test "the database refuses a head that lags, and the rejection of an entry that could still join" {
  with_server(() => {
    (eu, entries) = (new_node("eu"), honest_chain(4))
    insert_waiting([copy entries[0], copy entries[1], copy entries[3]])
    expect not try_sql("update entry set status = 'verified' where seq = 1")
    expect not try_verifying(up_to: 2, head_at: 1)
    expect not try_verifying(up_to: 1, head_at: 1)
    expect not try_verifying(up_to: 4, head_at: 4)
    expect not try_sql("update entry set status = 'rejected' where seq = 1")
    expect not try_sql("update entry set status = 'rejected' where seq = 4")
    expect head_seq(eu) == 0 and stored() == "1 waiting, 2 waiting, 4 waiting"

    expect try_verifying(up_to: 2, head_at: 2)
    expect head_seq(eu) == 2 and stored() == "1 verified, 2 verified, 4 waiting"
  })
}

// Each of these keeps the head level with the verified entries, so only a link is at fault.
test "the database refuses a verified entry that doesn't hold the hash of the one before it" {
  seq = each(1, 2)
  with_server(() => {
    _ = new_node("eu")
    var entries = honest_chain(seq)
    entries[seq - 1] = mislinked(entries[seq - 1])
    insert_waiting(entries)
    expect not try_verifying(up_to: seq, head_at: seq)
    expect try_sql(
      "update entry set prev_hash = {honest_chain(seq)[seq - 1].prev_hash} where seq = {seq}"
    )
    expect try_verifying(up_to: seq, head_at: seq)
  })
}

test "the database refuses a second verified entry for one number" {
  with_server(() => {
    first = honest_chain(1)[0]
    _ = post(new_node("eu"), first)
    insert_waiting([Entry { ..first, actor: "mallory" }])
    expect not try_sql("update entry set status = 'verified' where status = 'waiting'")
    expect try_sql("update entry set status = 'rejected' where status = 'waiting'")
  })
}

test "the database only lets a waiting entry be withdrawn, and a withdrawn one be verified" {
  with_server(() => {
    (eu, entries) = (new_node("eu"), honest_chain(3))
    for sent in [copy entries[0], Entry { ..copy entries[0], actor: "bo" }, copy entries[2]] {
      _ = post(eu, sent)
    }

    expect not try_sql("update entry set status = 'withdrawn' where status = 'verified'")
    expect not try_sql("update entry set status = 'withdrawn' where status = 'rejected'")
    expect try_sql("update entry set status = 'withdrawn' where status = 'waiting'")
    expect post(eu, entries[1]).int_at("head.seq") == 2

    expect not try_sql("delete from entry where seq = 3")
    changes: [Sql] = [
      "actor = 'bo'",
      "status = 'waiting'",
      "status = 'verified'",
      "status = 'gone'",
    ]
    for change in changes {
      expect not try_sql("update entry set {change} where seq = 3")
    }

    expect not try_sql("update entry set status = 'rejected', prev_hash = '' where seq = 3")
    expect stored() == "1 verified, 1 rejected, 2 verified, 3 withdrawn"
  })
}

fn try_verifying(up_to: Int, head_at: Int) -> Bool {
  try_sql("""
    with verified as (update entry set status = 'verified' where seq <= {up_to} returning seq, hash)
    update head set (seq, highest_seq, hash) = (select seq, seq, hash from verified where seq = {head_at})
    """)
}

// A failing disk changes a row and leaves the table's constraints as they were.
test "an entry with an unknown action can be rejected or withdrawn though the constraint is in force" {
  (rival, is_withdrawn) = (Entry { ..true_entry(12), subject: "rival" }, each(false, true))
  with_chain(10, waiting: [true_entry(12), copy rival], (boss, eu) => {
    damage("""
      do $$
      declare rule text := (
        select pg_get_constraintdef(oid) from pg_constraint where conname = 'entry_action_check');
      begin
        alter table entry drop constraint entry_action_check;
        update entry set action = 'pusx' where subject = 'rival';
        execute 'alter table entry add constraint entry_action_check ' || rule || ' not valid';
      end $$
      """)

    expect not try_sql("update entry set action = 'pusx' where seq = 12 and subject <> 'rival'")
    if is_withdrawn { expect try_withdraw(boss, rival).status() == 200 }
    expect post(eu, true_entry(11)).status() == 200
    expect above_ten()
      == "11 verified, 12 verified, 12 {if is_withdrawn { "withdrawn" } else { "rejected" }}"
  })
}

test "damage is tried in each of an entry's columns, apart from its key" {
  with_server(() => {
    for row in test_db.rows("""
      select column_name::text from information_schema.columns
      where table_name = 'entry' and column_name <> 'id'
      """) {
      expect damages.any(((column, _, _)) => row[0] == "{column}")
    }
  })
}

// Starts on a database from before withdrawals, in which the chain is empty and these entries wait.
// Each is stored with the actor "ann", so one that has another is damaged.
fn with_old_database(waiting: [Entry], highest: Int, scene: fn(TestClient)) {
  steps = Migrations.steps
  first_new = steps.find_where(step => step.statement().with_placeholders().contains("'withdrawn'"))
    else panic("a step adds that status")
  inserts: [Sql] = [
    "insert into node values ('eu')",
    "update head set highest_seq = {highest}",
    insertion_of(waiting),
    "update entry set actor = 'ann'",
  ]

  with_server(steps[..first_new], inserts, () => scene(admin()))
}

test "in an older database, waiting entries count, even one that the first startup drops" {
  damaged = Entry { ..true_entry(15), actor: "bo" }
  with_old_database([true_entry(13), damaged, mistaken()], 12_000, boss => {
    expect listed_gaps(boss) == "1-12, 14-11999" and try_withdraw(boss, mistaken()).status() == 200
    expect_lasting_gaps(boss, "1-12, 14-15")
  })
}

// Entry 15 was dropped before the upgrade.
test "in an older database, a dropped entry only counts if its number was the highest" {
  (waiting, highest, left) = each((true_entry(13), 15, "1-15"), (mistaken(), 12_000, ""))
  with_old_database([copy waiting], highest, boss => {
    expect try_withdraw(boss, waiting).status() == 200
    expect_lasting_gaps(boss, left)
  })
}
