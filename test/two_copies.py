#!/usr/bin/env python3
"""Posts a shuffled chain to two copies of the server at once, and kills one of them partway."""

import http.client
import random
from concurrent.futures import ThreadPoolExecutor

from service import FIRST_PORT, Client, add_node, chain, log_in, running

SIZE = 1_200
entries = list(chain(SIZE, ["eu", "us"]))
shuffled = random.Random(1).sample(entries, SIZE)

with running():
    admin = log_in()
    keys = {name: add_node(admin, name) for name in ["eu", "us"]}

    with running(FIRST_PORT + 1) as doomed:

        def post(turn):
            node, body = shuffled[turn]
            if turn == SIZE // 2:
                doomed.kill()
            try:
                Client(FIRST_PORT + turn % 2, keys[node]).call("POST", "/entries", body)
            except (ConnectionError, http.client.HTTPException):
                assert turn % 2 == 1
                Client(FIRST_PORT, keys[node]).call("POST", "/entries", body)

        with ThreadPoolExecutor(12) as pool:
            list(pool.map(post, range(SIZE)))

    assert admin.call("GET", "/head") == {"seq": SIZE, "hash": entries[-1][1]["hash"]}

with running():
    assert admin.call("GET", "/gaps")["items"] == []
    rows = [(row["hash"], row["node"], row["status"]) for row in admin.sheet()]
    assert rows == [(body["hash"], node, "verified") for node, body in entries]
