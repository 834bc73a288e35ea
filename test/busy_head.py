#!/usr/bin/env python3
"""While the head is locked, as when a long backlog is verified, queued posts mustn't stop reads or checks."""

import os
import subprocess
import time
from concurrent.futures import ThreadPoolExecutor

from service import FIRST_PORT, Client, add_node, chain, log_in, running

SIZE = 40  # more than the server has connections
bodies = [body for _, body in chain(SIZE, ["eu"])]
psql = ["psql", "-qAt", os.environ["DATABASE_URL"]]

with running(), ThreadPoolExecutor(SIZE + 1) as pool:
    admin = log_in()
    eu = Client(FIRST_PORT, add_node(admin, "eu"))

    with subprocess.Popen(psql, stdin=subprocess.PIPE, stdout=subprocess.PIPE, text=True) as locker:
        print("begin; select seq from head for update;", file=locker.stdin, flush=True)
        assert locker.stdout.readline() == "0\n"
        posts = [pool.submit(eu.send, "POST", "/entries", body) for body in bodies]
        time.sleep(2)
        assert pool.submit(admin.call, "GET", "/head").result(timeout=15)["seq"] == 0
        assert pool.submit(admin.call, "POST", "/checks", {}).result(timeout=15)["verdict"] == "unbroken"

        # The few that hold a connection wait for the lock, and the rest are told to try again.
        deadline = time.monotonic() + 30
        while sum(post.done() for post in posts) < SIZE - 4:
            assert time.monotonic() < deadline
            time.sleep(0.1)
        refused = [(post, body) for post, body in zip(posts, bodies) if post.done()]
        assert [post.result()[0] for post, _ in refused] == [503] * (SIZE - 4)

    assert sum(post.result()[0] in (200, 202) for post in posts) == 4
    for _, body in refused:
        eu.call("POST", "/entries", body)
    assert admin.call("GET", "/head")["seq"] == SIZE
