#!/usr/bin/env python3
"""Checks a long chain on two copies of the server while a node goes on posting. An argument sets
its size."""

import itertools
import json
import sys
from concurrent.futures import ThreadPoolExecutor

from service import FIRST_PORT, PASSWORD, Client, add_node, chain, load_waiting, log_in, rows_read, rules_off, running, sql, timed

SIZE = int(sys.argv[1]) if len(sys.argv) > 1 else 60_000
MOST_PASSES = 10
bodies = (body for _, body in chain(10 * SIZE, ["eu"]))


def load():
    """Returns the head. Postgres's statistics are left saying that every entry waits, as they may
    just after a backlog has been verified."""
    with rules_off():
        head_hash = load_waiting(itertools.islice(bodies, SIZE))["hash"]
        sql(
            "analyze entry",
            "update entry set status = 'verified'",
            f"update head set seq = {SIZE}, highest_seq = {SIZE}, hash = '{head_hash}'",
        )
    return {"seq": SIZE, "hash": head_hash}


def try_check(client):
    """Returns the report, or None if another check was running."""
    status, reply = client.send("POST", "/checks", {})
    assert status == 201 or (status, json.loads(reply)["code"]) == (503, "busy"), (status, reply)
    return json.loads(reply) if status == 201 else None


with running():
    admin = log_in()
    eu = Client(FIRST_PORT, add_node(admin, "eu"))
    account = {"name": "ann", "password": PASSWORD}
    ann_id = admin.call("POST", "/auditors", account)["id"]
    token = admin.call("POST", "/login", account)["token"]

heads = [load()]
before = rows_read()

with running(), timed("a check"):
    assert admin.call("POST", "/checks", {})["verdict"] == "unbroken"

passes = (rows_read() - before) / SIZE
assert passes <= MOST_PASSES, f"startup and a check read the table {passes:.0f} times over"

with running(), running(FIRST_PORT + 1), ThreadPoolExecutor(3) as pool:
    clients, reports, overlaps = [Client(FIRST_PORT + copy, token) for copy in [0, 0, 1]], [], []
    for _ in range(5):
        checks = [pool.submit(try_check, client) for client in clients]
        while not all(check.done() for check in checks):
            receipt = eu.call("POST", "/entries", next(bodies))
            assert receipt["status"] == "verified"
            heads.append(receipt["head"])

        saved = sorted(filter(None, (check.result() for check in checks)), key=lambda report: report["id"])
        overlaps.append(heads[-1]["seq"] - saved[-1]["head"]["seq"])
        reports += saved

    print(f"posts that were answered during a check: {overlaps}", flush=True)
    assert max(overlaps) > 2
    assert all(report["verdict"] == "unbroken" and report["head"] in heads for report in reports)
    assert [report["noted"] for report in reports] == [[heads[0]], *([report["head"]] for report in reports[:-1])]
    assert admin.send("DELETE", f"/auditors/{ann_id}")[0] == 204

with running():
    assert len(admin.call("GET", "/checks")["items"]) == 1 + len(reports)
    for report in reports:
        assert report["by"] == "ann" and admin.call("GET", f"/checks/{report['id']}") == report
