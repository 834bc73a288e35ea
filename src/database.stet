// The tables, and how accounts are kept.
import server/api_keys_sql
import server/db
import server/idempotency_sql
import server/members_sql
import server/session_sql

pub const accounts: members_sql.Accounts = members_sql.Accounts {}

pub type Migrations {}

// At startup the server runs any of these that it hasn't run before. To change a table, add a step
// at the end, and never edit one that has run.
pub Migrations is db.Schema {
  steps = [
    db.app_id("9674af5cd8c861d1"),
    members_sql.create_table,
    session_sql.create_table,
    idempotency_sql.create_table,
    // One row. An empty chain's head is number 0, and the first entry links to its hash of zeros.
    db.step(
      "create_head",
      """
        create table head (
          id bigint primary key check (id = 1),
          seq bigint not null,
          hash text not null);
        insert into head (id, seq, hash) values (1, 0, repeat('0', 64))
        """,
    ),
    api_keys_sql.create_table,
    db.step("create_node", "create table node (name text primary key)"),
  ]
}
