#!/usr/bin/env python3
"""Sends more than a batch of the largest entries through posting, withdrawal, recovery, search, download and a check."""

from service import FIRST_PORT, Client, add_node, chain, log_in, running

SIZE = 300
# JSON takes six bytes for each of these characters.
texts = {"actor": "\x01" * 2_000, "subject": "\x02" * 2_000, "details": "\x03" * 16_000}
bodies = [body for _, body in chain(SIZE, ["eu"], **texts)]

with running():
    admin = log_in()
    eu = Client(FIRST_PORT, add_node(admin, "eu"))
    for body in bodies[1:]:
        assert eu.call("POST", "/entries", body)["status"] == "waiting"
    admin.call("POST", "/entries/withdraw", {"seq": SIZE, "hash": bodies[-1]["hash"]})

with running():
    assert eu.call("POST", "/entries", bodies[0])["head"]["seq"] == SIZE - 1
    assert eu.call("POST", "/entries", bodies[-1])["head"]["seq"] == SIZE

with running():
    page = admin.call("GET", "/entries")["items"]
    assert [item["details"] for item in page] == [texts["details"]] * 200
    assert [row["details"] for row in admin.sheet()] == [texts["details"]] * SIZE
    assert all(item["intact"] for item in page)
    assert admin.call("POST", "/checks", {})["verdict"] == "unbroken"
