#!/usr/bin/env python3
"""A download is read in many pages, and mustn't go through the table again for each of them."""

import os
import subprocess

from service import add_node, log_in, running

SIZE = 100_000
MOST_PASSES = 10


def sql(*statements):
    psql = ["psql", "-qAt", "-v", "ON_ERROR_STOP=1", os.environ["DATABASE_URL"]]
    return subprocess.check_output(psql, input=";".join(statements), text=True)


def rows_read():
    # A connection may keep its counts to itself until it ends.
    sql("""select pg_terminate_backend(pid, 30000) from pg_stat_activity
        where datname = current_database() and usename = current_user and pid <> pg_backend_pid()""")
    return int(sql("select seq_tup_read + idx_tup_fetch from pg_stat_user_tables where relname = 'entry'"))


with running():
    admin = log_in()
    add_node(admin, "eu")

    # Searches don't check hashes, so these have none. They're spread over 2025 and 2026.
    sql(
        "alter table entry set (autovacuum_enabled = false), disable trigger user",
        "alter table head disable trigger user",
        f"""insert into entry (seq, status, occurred_at, node, action, actor, subject, details, prev_hash, hash)
        select n, 'verified', '2025-01-01Z'::timestamptz + interval '730 days' * (n - 1) / {SIZE},
          'eu', 'push', 'ann', 'left-pad', '', '', '' from generate_series(1, {SIZE}) as n""",
        f"update head set seq = {SIZE}, highest_seq = {SIZE}",
        "set default_statistics_target = 1000",  # so that no row is left to chance
        "analyze entry",
    )

    before = rows_read()
    assert sum(1 for _ in admin.sheet("status=verified&from=2026-01-01&to=2026-12-31")) == SIZE // 2
    passes = (rows_read() - before) / SIZE
    assert passes <= MOST_PASSES, f"it read the table {passes:.0f} times over"
