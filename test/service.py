"""Runs the built program for the scripts beside this file, and plays the part of its clients."""

import contextlib
import csv
import hashlib
import http.client
import io
import itertools
import json
import os
import subprocess
import time

PASSWORD = "the admin's password"
FIRST_PORT = int(os.environ.get("PORT", "8080"))


class Client:
    def __init__(self, port, token=None):
        self.port, self.token = port, token

    def send(self, method, path, body=None):
        headers = {"content-type": "application/json"}
        if self.token:
            headers["authorization"] = f"Bearer {self.token}"
        with contextlib.closing(http.client.HTTPConnection("127.0.0.1", self.port, timeout=1800)) as link:
            link.request(method, path, None if body is None else json.dumps(body), headers)
            reply = link.getresponse()
            return reply.status, reply.read()

    def call(self, method, path, body=None):
        status, reply = self.send(method, path, body)
        assert status < 300, (method, path, status, reply)
        return json.loads(reply)

    def sheet(self, query=""):
        status, reply = self.send("GET", f"/entries.csv?{query}")
        assert status == 200, (status, reply)
        return csv.DictReader(io.StringIO(reply.decode("utf-8-sig"), newline=""))


@contextlib.contextmanager
def running(port=FIRST_PORT, password=PASSWORD):
    """Starts a copy of the server, and kills it without warning afterward."""
    settings = {"PORT": str(port), "ADMIN_NAME": "admin", "ADMIN_PASSWORD": password}
    server = subprocess.Popen([os.environ["PROGRAM"]], env={**os.environ, **settings})
    try:
        deadline = time.monotonic() + 300
        while True:
            assert server.poll() is None and time.monotonic() < deadline, "the server didn't start"
            with contextlib.suppress(ConnectionError):
                if Client(port).send("GET", "/healthz")[0] == 200:
                    break
            time.sleep(0.05)
        yield server
    finally:
        server.kill()
        server.wait()


def log_in():
    session = Client(FIRST_PORT).call("POST", "/login", {"name": "admin", "password": PASSWORD})
    return Client(FIRST_PORT, session["token"])


def add_node(admin, name):
    """Returns the new node's key."""
    admin.call("POST", "/nodes", {"name": name})
    return admin.call("POST", f"/nodes/{name}/keys", {"password": PASSWORD})["key"]


def chain(size, nodes, **texts):
    """Yields each entry's node and body, hashed by the recipe in README.md."""
    prev_hash = "0" * 64
    for seq in range(1, size + 1):
        node, seconds = nodes[seq % len(nodes)], 1_798_761_600 + seq
        body = {
            "seq": seq,
            "prev_hash": prev_hash,
            "action": "push",
            "actor": "zoë",
            "subject": f"left-pad@{seq}",
            "details": "",
            "occurred_at": time.strftime("%Y-%m-%dT%H:%M:%SZ", time.gmtime(seconds)),
            **texts,
        }
        fields = [seq, prev_hash, node, "push", body["actor"], body["subject"], body["details"], seconds * 10**6]
        encoded = [str(field).encode() for field in fields]
        prev_hash = hashlib.sha256(b"".join(b"%d:%s," % (len(field), field) for field in encoded)).hexdigest()
        yield node, {**body, "hash": prev_hash}


def sql(*statements, rows=""):
    psql = ["psql", "-qAt", "-v", "ON_ERROR_STOP=1", os.environ["DATABASE_URL"]]
    return subprocess.check_output([*psql, *(f"--command={each}" for each in statements)], input=rows, text=True)


def copy_entries(entries):
    """Stores entries directly, where posting them one by one would take too long. Each is a dict of
    its columns. Returns the last."""
    entries, last = iter(entries), None
    while batch := list(itertools.islice(entries, 100_000)):
        rows = "".join("\t".join(map(str, entry.values())) + "\n" for entry in batch)
        sql(f"copy entry ({', '.join(batch[0])}) from stdin", rows=rows)
        last = batch[-1]
    return last


def load_waiting(bodies):
    """Stores these as eu's waiting entries, and returns the last."""
    return copy_entries({"node": "eu", **body} for body in bodies)


@contextlib.contextmanager
def rules_off():
    """Lets a script store any status and head. It also turns off autovacuum for good, so that
    Postgres's statistics stay as the script leaves them."""
    sql("alter table entry set (autovacuum_enabled = false), disable trigger user", "alter table head disable trigger user")
    yield
    sql("alter table entry enable trigger user", "alter table head enable trigger user")


def rows_read():
    printed = sql(
        # A connection may keep its counts to itself until it ends.
        """select pg_terminate_backend(pid, 30000) from pg_stat_activity
        where datname = current_database() and usename = current_user and pid <> pg_backend_pid()""",
        "select seq_tup_read + idx_tup_fetch from pg_stat_user_tables where relname = 'entry'",
    )
    return int(printed.split()[-1])


@contextlib.contextmanager
def timed(what):
    began = time.monotonic()
    yield
    print(f"{what}: {time.monotonic() - began:.2f} s", flush=True)
