#!/usr/bin/env python3
"""A gap closes in one transaction, so whatever Postgres keeps for each entry until the commit limits
how long a backlog can be. This measures that on a short one, whichever rule or statement keeps it."""

import contextlib
import os
import pathlib
import re
import sys

from service import FIRST_PORT, Client, add_node, chain, load_waiting, log_in, running, sql

SIZE = 50_000
MOST_BYTES = 300  # for each entry, which includes a few MB that any size takes

# Compiling a query would load a large library.
sql("do $$ begin execute format('alter role current_user in database %I set jit = off', current_database()); end $$")


def peak_bytes():
    """Returns the most address space that any of the server's connections has had."""
    pids = sql("""select pid from pg_stat_activity
        where datname = current_database() and usename = current_user and pid <> pg_backend_pid()
        """)
    statuses = []
    for pid in pids.split():
        with contextlib.suppress(OSError):
            statuses.append(pathlib.Path(f"/proc/{pid}/status").read_text())
    peaks = [int(re.search(r"VmPeak:\s*(\d+)", status)[1]) for status in statuses if "Name:\tpostgres" in status]
    if not peaks:
        pathlib.Path(os.environ["SKIP_FILE"]).write_text("Postgres's processes can't be seen from here")
        sys.exit()
    return 1024 * max(peaks)


with running():
    admin = log_in()
    eu = Client(FIRST_PORT, add_node(admin, "eu"))
    entries = (body for _, body in chain(SIZE, ["eu"]))
    first, second = next(entries), next(entries)
    load_waiting(entries)

    assert eu.call("POST", "/entries", first)["head"]["seq"] == 1
    before = peak_bytes()
    assert eu.call("POST", "/entries", second)["head"]["seq"] == SIZE
    kept = (peak_bytes() - before) // SIZE
    print(f"Postgres kept {kept} bytes for each entry")
    assert kept <= MOST_BYTES
