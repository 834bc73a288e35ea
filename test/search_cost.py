#!/usr/bin/env python3
"""A search is read in many pages, even as a download. Whatever its filters, it has to find just the
entries that match, and mustn't go through the table again for each page."""

import itertools
from datetime import date, timedelta
from urllib.parse import urlencode

from service import add_node, copy_entries, log_in, rows_read, rules_off, running, sql

SIZE, HEAD = 30_000, 24_000
MOST_PASSES = 10  # for a download and the same search in pages, together


def sample():
    """Yields the entries of 2025 and 2026. Every seventh in the chain has a rejected rival, every fifth
    of all has a withdrawn one, and a gap follows the head."""
    for seq in range(1, SIZE + 1):
        entry = {
            "seq": seq,
            "node": "eu" if seq % 3 else "us",
            "action": "push" if seq % 10 else "deletion",
            "occurred_at": str(date(2025, 1, 1) + timedelta(730 * (seq - 1) // SIZE)) + "T12:00Z",
        }
        if seq != HEAD + 1:
            yield {**entry, "status": "verified" if seq <= HEAD else "waiting", "withdrawal": 0}
        if seq <= HEAD and seq % 7 == 0:
            yield {**entry, "status": "rejected", "withdrawal": 0}
        if seq % 5 == 0:
            yield {**entry, "status": "withdrawn", "withdrawal": seq // 5}


def load(entries):
    """Searches don't check hashes, so this makes none, and fills each text with the entry's status."""
    texts = ["actor", "subject", "details", "prev_hash", "hash"]
    with rules_off():
        sql(f"update head set seq = {HEAD}, highest_seq = {SIZE}, last_withdrawal = {SIZE // 5}")
        copy_entries({**entry, **dict.fromkeys(texts, entry["status"])} for entry in entries)
    sql("set default_statistics_target = 1000; analyze entry")  # so that it samples every row


def matching(entries, search):
    for name in search.keys() - {"from", "to"}:
        entries = [entry for entry in entries if entry[name] == search[name]]
    first, last = search.get("from", "0000"), search.get("to", "9999")
    return [entry for entry in entries if first <= entry["occurred_at"][:10] <= last]


def paged(client, query):
    page = client.call("GET", f"/entries?{query}")
    yield from page["items"]
    while "next" in page:
        page = client.call("GET", f"/entries?{query}&after={page['next']}")
        yield from page["items"]


choices = [
    [{}, {"status": "verified"}, {"status": "waiting"}, {"status": "rejected"}, {"status": "withdrawn"}],
    [{}, {"node": "eu"}, {"action": "deletion"}, {"node": "eu", "action": "push"}],
    [{}, {"from": "2026-01-01"}, {"to": "2025-12-31"}, {"from": "2026-01-01", "to": "2026-12-31"}],
]

with running():
    admin, entries, costly = log_in(), list(sample()), []
    for node in ["eu", "us"]:
        add_node(admin, node)
    load(entries)

    before = rows_read()
    for parts in itertools.product(*choices):
        search = {name: value for part in parts for name, value in part.items()}
        query, expected = urlencode(search), [(entry["seq"], entry["status"]) for entry in matching(entries, search)]
        for rows in [admin.sheet(query), paged(admin, query)]:
            assert [(int(row["seq"]), row["status"]) for row in rows] == expected, query

        after = rows_read()
        passes, before = (after - before) / len(entries), after
        if passes > MOST_PASSES:
            costly.append(f"?{query} read the table {passes:.0f} times over")

    assert not costly, "\n".join(costly)
