#!/usr/bin/env python3
"""Posts entry 1 when entries 2 to 3,000,000 are waiting, which takes minutes. An argument sets another
size. Set PROGRAM to the built program's whole path, and DATABASE_URL to an empty database."""

import pathlib
import sys
import time

sys.path.insert(0, str(pathlib.Path(__file__).resolve().parents[1] / "test"))
from service import FIRST_PORT, Client, add_node, chain, load_waiting, log_in, running

SIZE = int(sys.argv[1]) if len(sys.argv) > 1 else 3_000_000

with running():
    admin = log_in()
    eu = Client(FIRST_PORT, add_node(admin, "eu"))
    entries = (body for _, body in chain(SIZE, ["eu"]))
    first = next(entries)
    load_waiting(entries)

    began = time.monotonic()
    assert eu.call("POST", "/entries", first)["head"]["seq"] == SIZE
    print(f"filling the gap: {time.monotonic() - began:.0f} s", flush=True)

    report = admin.call("POST", "/checks", {})
    assert (report["verdict"], report["head"]["seq"], report["waiting"]) == ("unbroken", SIZE, 0)
