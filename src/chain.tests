fn start() -> Head { Head { seq: 0, hash: "h0" } }

// The ids leave room for other entries to have arrived in between.
fn honest(seq: Size) -> Link {
  Link { id: 10 * seq, seq, prev_hash: "h{seq - 1}", hash: "h{seq}", is_intact: true }
}

test "the head stops at a gap, and what's beyond it waits" {
  outcome = advance(start(), [honest(1), honest(2), honest(4), honest(5)])
  expect outcome == Outcome { head: Head { seq: 2, hash: "h2" }, verified: [honest(1), honest(2)] }
}

test "a wrong link is rejected, and doesn't keep the right entry out" {
  wrong = Link { ..honest(2), id: 15, prev_hash: "other", hash: "wrong" }
  stuck = advance(start(), [honest(1), copy wrong, honest(3)])
  expect stuck.head.seq == 1 and stuck.rejected == [copy wrong]

  mended = advance(start(), [honest(1), copy wrong, honest(2), honest(3)])
  expect mended.head.seq == 3 and mended.rejected == [wrong]
}

test "of two entries that link to the head, the first wins" {
  rival = Link { ..honest(1), id: 5, hash: "rival" }
  outcome = advance(start(), [copy rival, honest(1), honest(2)])
  expect outcome.head == Head { seq: 1, hash: "rival" }
  expect outcome.rejected == [honest(1), honest(2)]
}

test "a damaged entry is dropped, and the intact ones after it are kept" {
  (near, far) = (Link { ..honest(2), is_intact: false }, Link { ..honest(7), is_intact: false })
  outcome = advance(start(), [honest(1), copy near, honest(3), copy far])
  expect outcome.head.seq == 1 and outcome.dropped == [near, far] and outcome.rejected.is_empty()
}

test "a damaged entry at or below the head isn't dropped" {
  damaged = Link { ..honest(3), is_intact: false }
  expect advance(Head { seq: each(3, 4), hash: "h" }, [damaged]).dropped.is_empty()
}

fn break_in(links: [Link], oldest: Size = 1) -> Int? {
  find_break(Head { seq: 3, hash: "h3" }, oldest, Map.of(links, link => (link.seq, copy link)))
}

expect break_in([honest(1), honest(2), honest(3)]) is none
expect break_in([honest(2), honest(3)], oldest: 2) is none
expect break_in([honest(2), honest(3)]) == 1
expect break_in([honest(1), honest(2)]) == 3
expect break_in([honest(1), Link { ..honest(2), is_intact: false }, honest(3)]) == 2
expect break_in([honest(1), Link { ..honest(2), hash: "rewritten" }, honest(3)]) == 2
expect find_break(start(), 1, Map()) is none
expect break_in([honest(1), honest(2), honest(3)], oldest: 0) == 0

expect break_in([Link { ..honest(1), prev_hash: zero_hash }, honest(2), honest(3)], oldest: 0)
  is none
