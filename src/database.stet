// The tables, and how accounts are kept.
import server/api_keys_sql
import server/db
import server/db_rules
import server/idempotency_sql
import server/members_sql
import server/session_sql

pub const accounts: members_sql.Accounts = members_sql.Accounts {}

pub type Migrations {}

// At startup the server runs any of these that it hasn't run before. To change a table, add a step
// at the end, and never edit one that has run.
pub Migrations is db.Schema {
  steps = [
    db.app_id("9674af5cd8c861d1"),
    members_sql.create_table,
    session_sql.create_table,
    idempotency_sql.create_table,
    // One row. An empty chain's head is number 0, and the first entry links to its hash of zeros.
    db.step(
      "create_head",
      """
        create table head (
          id bigint primary key check (id = 1),
          seq bigint not null,
          hash text not null);
        insert into head (id, seq, hash) values (1, 0, repeat('0', 64))
        """,
    ),
    api_keys_sql.create_table,
    db.step("create_node", "create table node (name text primary key)"),
    // Everything that was received, in the order of `id`. Several entries may claim one `seq`,
    // since which is right can't be told until the head gets there.
    db.step(
      "create_entry",
      """
        create table entry (
          id bigserial primary key,
          seq bigint not null check (seq between 1 and 9007199254740991),
          prev_hash text not null,
          node text not null references node,
          action text not null check (action in ('push', 'deletion', 'permission_change')),
          actor text not null,
          subject text not null,
          details text not null,
          occurred_at timestamptz not null,
          hash text not null,
          received_at timestamptz not null default now(),
          status text not null default 'waiting'
            check (status in ('waiting', 'verified', 'rejected')),
          constraint stored_once unique (seq, hash));
        create unique index one_verified_per_seq on entry (seq) where status = 'verified';
        create index waiting_entry on entry (seq, id) where status = 'waiting'
        """,
    ),
    // The highest number ever received. It outlasts a dropped entry, so that's listed as a gap.
    db.step(
      "add_highest_seq",
      "alter table head add column highest_seq bigint not null default 0 check (highest_seq >= seq)",
    ),
    // The database keeps these rules whichever code or program writes to it.
    db_rules.on_insert("entry_starts_waiting", "entry", "new.status = 'waiting'"),
    db_rules.on_update("settled_entry_is_final", "entry", "old.status = 'waiting'"),
    db_rules.on_delete("settled_entry_stays", "entry", "old.status = 'waiting'"),
    db_rules.on_update(
      "verified_entry_is_linked",
      "entry",
      """
        new.status <> 'verified'
        or (new.seq = 1 and new.prev_hash = repeat('0', 64))
        or exists (
          select 1 from entry earlier
          where earlier.status = 'verified' and earlier.seq = new.seq - 1
            and earlier.hash = new.prev_hash)
        """,
    ),
    db_rules.on_update("head_never_falls", "head", "new.seq >= old.seq"),
    db_rules.on_update(
      "head_is_verified",
      "head",
      """
        (new.seq = 0 and new.hash = repeat('0', 64))
        or exists (
          select 1 from entry
          where entry.status = 'verified' and entry.seq = new.seq and entry.hash = new.hash)
        """,
    ),
    db_rules.on_delete("head_stays", "head", "false"),
    db.step(
      "index_searches",
      """
        create index entry_by_node on entry (node, seq, id);
        create index entry_by_time on entry (occurred_at)
        """,
    ),
  ]
}
