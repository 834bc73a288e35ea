fn first() -> Entry {
  Entry {
    seq: 1,
    prev_hash: "0".repeat(64),
    node: "eu",
    action: :push,
    actor: "ann",
    subject: "left-pad@1.0.0",
    details: "",
    occurred_at: Moment.from_seconds(1_798_761_600),
  }
}

// These hashes come from sha256sum.
test "the hash follows the recipe" {
  expect first().hash() == "9c5ed3474ca42f987e571e53b2a8421b118bd3ba55eea9662940c2a586340327"

  second = Entry {
    seq: 2,
    prev_hash: first().hash(),
    node: "us",
    action: :permission_change,
    actor: "zoë",
    subject: "left-pad",
    details: "a,\nb",
    occurred_at: Moment.epoch() - 1us,
  }

  expect second.hash() == "1fc8967327d92c85759733f292de2108072a0bfefe616020476113aaf4e92958"
}

test "moving text from one field to the next changes the hash" (
  left: Text,
  moved: Text,
  right: Text,
) {
  before = Entry { ..first(), subject: left + moved, details: right }
  after = Entry { ..first(), subject: left, details: moved + right }
  expect (before.hash() == after.hash()) == moved.is_empty()
}
