// How the tables came to be as they are, and how accounts are kept. A later step may replace an
// earlier one's rule, so read SCHEMA.md for what's in force today.
import server/api_keys_sql
import server/db
import server/db_rules
import server/idempotency_sql
import server/members_sql
import server/session_sql

pub const accounts: members_sql.Accounts = members_sql.Accounts {}

pub type Migrations {}

// At startup the server runs any of these that it hasn't run before. To change a table, add a step
// at the end and update SCHEMA.md. Never edit a step that has run.
pub Migrations is db.Schema {
  steps = [
    db.app_id("9674af5cd8c861d1"),
    members_sql.create_table,
    session_sql.create_table,
    idempotency_sql.create_table,
    // An empty chain's head is number 0, and the first entry links to its hash of zeros.
    db.step(
      "create_head",
      """
        create table head (
          id bigint primary key check (id = 1),
          seq bigint not null,
          hash text not null);
        insert into head (id, seq, hash) values (1, 0, repeat('0', 64))
        """,
    ),
    api_keys_sql.create_table,
    db.step("create_node", "create table node (name text primary key)"),
    // `allow_withdrawn` and `let_damaged_action_be_set_aside` each replace one of these checks.
    db.step(
      "create_entry",
      """
        create table entry (
          id bigserial primary key,
          seq bigint not null check (seq between 1 and 9007199254740991),
          prev_hash text not null,
          node text not null references node,
          action text not null check (action in ('push', 'deletion', 'permission_change')),
          actor text not null,
          subject text not null,
          details text not null,
          occurred_at timestamptz not null,
          hash text not null,
          received_at timestamptz not null default now(),
          status text not null default 'waiting'
            check (status in ('waiting', 'verified', 'rejected')),
          constraint stored_once unique (seq, hash));
        create unique index one_verified_per_seq on entry (seq) where status = 'verified';
        create index waiting_entry on entry (seq, id) where status = 'waiting'
        """,
    ),
    // The highest number that was received and not withdrawn. It outlasts a dropped entry, so
    // that's listed as a gap.
    db.step(
      "add_highest_seq",
      "alter table head add column highest_seq bigint not null default 0 check (highest_seq >= seq)",
    ),
    db_rules.on_insert("entry_starts_waiting", "entry", "new.status = 'waiting'"),
    // Replaced by `judged_entry_is_final`, and that by `verdict_is_final`.
    db_rules.on_update("settled_entry_is_final", "entry", "old.status = 'waiting'"),
    db_rules.on_delete("settled_entry_stays", "entry", "old.status = 'waiting'"),
    // Replaced by the trigger in `check_links_by_row`.
    db_rules.on_update(
      "verified_entry_is_linked",
      "entry",
      """
        new.status <> 'verified'
        or (new.seq = 1 and new.prev_hash = repeat('0', 64))
        or exists (
          select 1 from entry earlier
          where earlier.status = 'verified' and earlier.seq = new.seq - 1
            and earlier.hash = new.prev_hash)
        """,
    ),
    db_rules.on_update("head_never_falls", "head", "new.seq >= old.seq"),
    // Replaced by the trigger in `check_head_by_row`.
    db_rules.on_update(
      "head_is_verified",
      "head",
      """
        (new.seq = 0 and new.hash = repeat('0', 64))
        or exists (
          select 1 from entry
          where entry.status = 'verified' and entry.seq = new.seq and entry.hash = new.hash)
        """,
    ),
    db_rules.on_delete("head_stays", "head", "false"),
    db.step(
      "index_searches",
      """
        create index entry_by_node on entry (node, seq, id);
        create index entry_by_time on entry (occurred_at)
        """,
    ),
    // These two are checked at each commit too. As db_rules they made a long backlog a third slower
    // to verify, and they need none of its turn-taking, since the head never falls.
    //
    // A transaction that verifies an entry has to move the head up to it, and one that rejects an
    // entry has to leave the head where that entry could never follow it. `allow_withdrawn` narrows
    // this trigger to just those two statuses.
    db.step(
      "head_has_reached_settled_entry",
      """
        create function head_has_reached_settled_entry() returns trigger language plpgsql as $$
        begin
          if exists (
            select 1 from head
            where new.seq <= head.seq
              or (new.status = 'rejected' and new.seq = head.seq + 1 and new.prev_hash <> head.hash))
          then return null; end if;
          raise check_violation using message = 'an entry was settled before the head reached it';
        end $$;
        create constraint trigger head_has_reached_settled_entry after update on entry
          initially deferred for each row when (new.status <> 'waiting')
          execute function head_has_reached_settled_entry()
        """,
    ),
    db.step(
      "head_never_stops_short",
      """
        create function head_never_stops_short() returns trigger language plpgsql as $$
        begin
          if not exists (select 1 from entry where status = 'waiting' and seq = new.seq + 1)
          then return null; end if;
          raise check_violation using message = 'the head stopped before an entry that is waiting';
        end $$;
        create constraint trigger head_never_stops_short after update on head
          initially deferred for each row when (new.seq <> old.seq)
          execute function head_never_stops_short()
        """,
    ),
    db.step(
      "create_report",
      """
        create table report (
          id bigint primary key,
          checked_by text not null,
          checked_at timestamptz not null,
          checked_head jsonb not null,
          noted jsonb not null,
          verdict text not null
            check (verdict = case when finding_count = 0 then 'unbroken' else 'broken' end),
          finding_count bigint not null,
          gaps bigint not null,
          waiting bigint not null,
          findings jsonb not null)
        """,
    ),
    db_rules.on_update("report_is_final", "report", "false"),
    db_rules.on_delete("report_stays", "report", "false"),
    // An entry can be withdrawn wherever the head is. The stored rows have passed a stricter check,
    // so they aren't read again. An older build can't read the status, so it mustn't start.
    db.step(
      "allow_withdrawn",
      """
        alter table entry drop constraint if exists entry_status_check,
          add constraint entry_status_check
            check (status in ('waiting', 'verified', 'rejected', 'withdrawn')) not valid;
        drop trigger if exists head_has_reached_settled_entry on entry;
        create constraint trigger head_has_reached_settled_entry after update on entry
          initially deferred for each row when (new.status in ('verified', 'rejected'))
          execute function head_has_reached_settled_entry()
        """,
    ).block_rollback(),
    // This lets a withdrawal work out `highest_seq` again. Of the entries that were dropped before
    // this step, only a number that's still the highest is known.
    db.step(
      "create_received",
      """
        create table received (seq bigint not null, hash text not null, primary key (seq, hash));
        insert into received
          select entry.seq, coalesce(entry.hash, '') from entry, head
          where entry.seq > head.seq and entry.seq <= head.highest_seq
          union
          select highest_seq, '' from head
          where highest_seq > seq and not exists (select 1 from entry where entry.seq = highest_seq)
        """,
    ),
    // A transaction that changes a withdrawn entry has to verify it. `unknown_entry_can_only_join`
    // widens this trigger to unknown entries, under the same name.
    db.step(
      "withdrawn_entry_can_only_join",
      """
        create function withdrawn_entry_can_only_join() returns trigger language plpgsql as $$
        begin
          if exists (
            select 1 from entry
            where id = old.id and seq = old.seq and hash = old.hash and status = 'verified')
          then return null; end if;
          raise check_violation using message = 'a withdrawn entry was changed, and not verified';
        end $$;
        create constraint trigger withdrawn_entry_can_only_join after update on entry
          initially deferred for each row when (old.status = 'withdrawn')
          execute function withdrawn_entry_can_only_join()
        """,
    ),
    // Replaced by `verdict_is_final`.
    db_rules.on_update("judged_entry_is_final", "entry", "old.status in ('waiting', 'withdrawn')"),
    db_rules.drop("settled_entry_is_final"),
    // These two and `prior_status` let a download tell what a status was when it began.
    db.step(
      "add_last_withdrawal",
      "alter table head add column last_withdrawal bigint not null default 0",
    ),
    db.step("add_withdrawal", "alter table entry add column withdrawal bigint not null default 0"),
    // A db_rule that reads `entry` has its commit gather every changed entry into one array, which
    // can't hold three million. These triggers keep two such rules a row at a time. They need
    // no turn-taking, since they only look for a verified entry, and that never changes. Their
    // plans are kept, so one that's made while the table is small mustn't be a scan.
    db.step(
      "check_links_by_row",
      """
        create function verified_entry_is_linked() returns trigger language plpgsql
        set enable_seqscan = off as $$
        begin
          if (new.seq = 1 and new.prev_hash = repeat('0', 64)) or exists (
            select 1 from entry
            where status = 'verified' and seq = new.seq - 1 and hash = new.prev_hash)
          then return null; end if;
          raise 'a verified entry doesn''t hold the hash of the one before it';
        end $$;
        create constraint trigger verified_entry_is_linked after update on entry
          initially deferred for each row when (new.status = 'verified')
          execute function verified_entry_is_linked()
        """,
    ),
    db.step(
      "check_head_by_row",
      """
        create function head_is_verified() returns trigger language plpgsql
        set enable_seqscan = off as $$
        begin
          if (new.seq = 0 and new.hash = repeat('0', 64)) or exists (
            select 1 from entry where status = 'verified' and seq = new.seq and hash = new.hash)
          then return null; end if;
          raise 'the head isn''t a verified entry';
        end $$;
        create constraint trigger head_is_verified after update on head
          initially deferred for each row execute function head_is_verified()
        """,
    ),
    db_rules.drop("verified_entry_is_linked"),
    db_rules.drop("head_is_verified"),
    // An entry whose status is damaged to an unknown one can be verified as a withdrawn one can,
    // and can't be changed in any other way.
    db.step(
      "unknown_entry_can_only_join",
      """
        drop trigger if exists withdrawn_entry_can_only_join on entry;
        create constraint trigger withdrawn_entry_can_only_join after update on entry
          initially deferred for each row
          when ((old.status in ('waiting', 'verified', 'rejected')) is not true)
          execute function withdrawn_entry_can_only_join()
        """,
    ),
    db_rules.on_update(
      "verdict_is_final",
      "entry",
      "(old.status in ('verified', 'rejected')) is not true",
    ),
    db_rules.drop("judged_entry_is_final"),
    db.step(
      "add_prior_status",
      "alter table entry add column prior_status text not null default 'waiting'",
    ),
    // Postgres checks the whole row at each update, so an entry whose action was damaged couldn't
    // be rejected or withdrawn. The stored rows aren't read again, and a check that was dropped
    // stays so.
    db.step(
      "let_damaged_action_be_set_aside",
      """
        do $$ begin
          if exists (
            select 1 from pg_constraint
            where conrelid = 'entry'::regclass and conname = 'entry_action_check')
          then
            alter table entry drop constraint entry_action_check,
              add constraint entry_action_check check (
                action in ('push', 'deletion', 'permission_change')
                or status in ('rejected', 'withdrawn')) not valid;
          end if;
        end $$
        """,
    ),
  ]
}
