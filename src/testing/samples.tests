// Entries for tests to post.
import ../entry { Entry }

// Returns a true chain from the node "eu", in which entry n is at index n - 1.
pub fn honest_chain(size: Size) -> List<Entry> {
  var entries = List<Entry>(), prev_hash = "0".repeat(64)
  for seq in 1..=size {
    next = Entry {
      seq,
      prev_hash,
      node: "eu",
      action: :push,
      actor: "ann",
      subject: "left-pad@{seq}",
      details: "",
      occurred_at: Moment.from_seconds(1_798_761_600 + seq),
    }

    prev_hash = next.hash()
    entries.push(next)
  }

  entries
}

pub fn true_entry(seq: Size) -> Entry { honest_chain(seq)[seq - 1] }

// The same entry, with a link to none that exists.
pub fn mislinked(sent: Entry) -> Entry { Entry { ..copy sent, prev_hash: "f".repeat(64) } }

// Entry 11, with a number that's far too high.
pub fn mistaken() -> Entry { Entry { ..true_entry(11), seq: 12_000 } }
