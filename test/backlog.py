#!/usr/bin/env python3
"""Fills a gap that has a long backlog behind it, with an entry that was withdrawn by a slip, and times
each route. An argument sets its size."""

import itertools
import sys

from service import FIRST_PORT, Client, add_node, chain, load_waiting, log_in, running, timed

SIZE = int(sys.argv[1]) if len(sys.argv) > 1 else 20_000

with running():
    admin = log_in()
    eu = Client(FIRST_PORT, add_node(admin, "eu"))

entries = (body for _, body in chain(SIZE, ["eu"]))
first, second = next(entries), next(entries)
load_waiting(itertools.chain([second], entries))

with timed("recovering with the backlog waiting"), running():
    pass

with running():
    with timed("listing gaps"):
        assert eu.call("GET", "/gaps")["items"] == [{"first": 1, "last": 1}]
    mistaken = {**first, "seq": 2**53 - 1, "hash": None}
    for name, body in [("a mistaken entry", mistaken), ("the backlog's first", second)]:
        pair = {"seq": body["seq"], "hash": eu.call("POST", "/entries", body)["hash"]}
        with timed(f"withdrawing {name}"):
            assert admin.call("POST", "/entries/withdraw", pair) == {**pair, "status": "withdrawn"}
    with timed("finding what's withdrawn"):
        assert [row["seq"] for row in admin.sheet("status=withdrawn")] == ["2", "'9007199254740991"]
    assert eu.call("POST", "/entries", first)["head"]["seq"] == 1
    assert eu.call("GET", "/gaps")["items"] == [{"first": 2, "last": 2}]
    with timed("filling the gap"):
        assert eu.call("POST", "/entries", second)["head"]["seq"] == SIZE
    with timed("a page of everything"):
        assert admin.call("GET", "/entries")["items"][0]["seq"] == 1
    with timed("a search that finds nothing"):
        assert admin.call("GET", "/entries?node=eu&action=deletion")["items"] == []
    with timed("downloading everything"):
        assert sum(row["status"] == "verified" for row in admin.sheet()) == SIZE
    with timed("a check"):
        report = admin.call("POST", "/checks", {})
        assert (report["verdict"], report["head"]["seq"], report["waiting"]) == ("unbroken", SIZE, 0)

with timed("recovering with the backlog verified"), running():
    assert eu.call("GET", "/head")["seq"] == SIZE
    assert eu.call("GET", "/gaps")["items"] == []
