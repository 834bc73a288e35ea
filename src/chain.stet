// Decides which entries join the chain. It does no input or output, and src/ledger.stet saves what
// it decides.
import json { Json }
import sql { Row }

// What the first entry holds in place of an earlier one's hash.
pub const zero_hash: Text = "0".repeat(64)

// The newest verified entry. An empty chain's head is number 0.
pub data Head is Json, Row { seq: Size, hash: Text }

// What the rules need to know of a stored entry. Several may claim one `seq`, so each has an `id`,
// which rises in order of arrival. It's intact if its contents still give the hash that it was
// stored with. Damage may have given it any number.
pub data Link { id: Int, seq: Int, prev_hash: Text, hash: Text, is_intact: Bool }

// What becomes of some waiting entries. Those in none of the lists go on waiting.
pub data Outcome {
  head: Head,
  verified: List<Link> = [],
  rejected: List<Link> = [],  // These can never join the chain, and are kept as evidence.
  dropped: List<Link> = [],   // These are damaged, and have to be posted again.
}

// Whether some entry between the head and this number has yet to be verified.
pub fn Head.is_short_of(self, seq: Int) -> Bool { seq > @seq + 1 }

pub fn Head.should_drop(self, waiting: Link) -> Bool {
  waiting.seq > @seq and not waiting.is_intact
}

type Judgment = verify | reject | drop | wait

fn judge(head: Head, link: Link) -> Judgment {
  if head.should_drop(link) { return :drop }
  if link.seq <= head.seq { return :reject }
  if head.is_short_of(link.seq) { return :wait }
  if link.prev_hash == head.hash { :verify } else { :reject }
}

// Whether `links` are intact, and lead from `start` to `end` with no number missing, each holding
// the hash of the one before it.
pub spec fn is_unbroken(start: Head, links: [Link], end: Head) -> Bool {
  end.seq == start.seq + links.size
    and end.hash == (if links.size == 0 { start.hash } else { links[links.size - 1].hash })
    and every i in 0..links.size {
      links[i].is_intact
        and links[i].seq == start.seq + i + 1
        and links[i].prev_hash == (if i == 0 { start.hash } else { links[i - 1].hash })
    }
}

pub spec fn could_follow(head: Head, link: Link) -> Bool {
  link.is_intact and link.seq == head.seq + 1 and link.prev_hash == head.hash
}

// Whether `rival` could have had the place in the chain that `winner` has.
pub spec fn is_rival(winner: Link, rival: Link) -> Bool {
  rival.is_intact and rival.seq == winner.seq and rival.prev_hash == winner.prev_hash
}

pub spec fn is_judged(outcome: Outcome, link: Link) -> Bool {
  outcome.verified.has(link) or outcome.rejected.has(link) or outcome.dropped.has(link)
}

spec fn times_listed(links: [Link], id: Int) -> Int { links.count(link => link.id == id) }

// Moves the head as far as the waiting entries allow.
pub fn advance(head: Head, waiting: [Link]) -> Outcome {
  require waiting.is_sorted_by(link => (link.seq, link.id))

  // The head stands on an unbroken chain of entries that were received, and can go no higher.
  claim is_unbroken(head, result.verified, result.head)
  claim every link in result.verified { waiting.has(link) }
  claim every link in waiting { not could_follow(result.head, link) }

  // It never passes a number for which no intact entry has come.
  claim every missing: Int {
    if missing > head.seq and not waiting.any(link => link.seq == missing and link.is_intact) {
      result.head.seq < missing
    }
  }

  // Of the entries that could take one place, the first to arrive does.
  claim every winner in result.verified {
    every rival in waiting {
      if is_rival(winner, rival) { winner.id <= rival.id }
    }
  }

  // An entry that's in the batch once is at most one of verified, rejected and dropped.
  claim every id: Int {
    times_listed(result.verified, id)
        + times_listed(result.rejected, id)
        + times_listed(result.dropped, id)
      <= times_listed(waiting, id)
  }

  // What's dropped is damaged and above the head, and nothing damaged is left above the new head.
  claim every link in result.dropped {
    waiting.has(link) and not link.is_intact and link.seq > head.seq
  }

  claim every link in waiting {
    if not link.is_intact and link.seq > result.head.seq { result.dropped.has(link) }
  }

  // An entry that might yet join the chain is never rejected, and no other is left waiting.
  claim every link in result.rejected { waiting.has(link) and link.seq <= result.head.seq + 1 }
  claim every link in waiting {
    if link.seq <= result.head.seq + 1 { is_judged(result, link) }
  }

  var outcome = Outcome { head }
  for link in waiting {
    match judge(outcome.head, link) {
      :verify => {
        outcome.head = Head { seq: link.seq, hash: link.hash }
        outcome.verified.push(link)
      }
      :reject => outcome.rejected.push(link)
      :drop => outcome.dropped.push(link)
      :wait => {}
    }
  }

  outcome
}

// Whether entry `seq` is there and intact, and is the one that the head or the next entry names.
// Number 0 stands for the start of the chain.
spec fn is_in_place(head: Head, verified: Map<Int, Link>, seq: Int) -> Bool {
  if seq == 0 and head.seq == 0 { return head.hash == zero_hash }
  if seq == 0 {
    return verified.get(1) is some(first) and first.prev_hash == zero_hash
  }

  link = verified.get(seq) else return false
  if seq == head.seq { return link.is_intact and link.hash == head.hash }
  link.is_intact and verified.get(seq + 1) is some(next) and next.prev_hash == link.hash
}

// Follows the chain back from the head to `oldest`, and returns the number at which it breaks.
pub fn find_break(head: Head, oldest: Size, verified: Map<Int, Link>) -> Int? {
  claim if result is some(seq) {
    oldest <= seq <= head.seq and not is_in_place(head, verified, seq)
  }

  claim if result is none {
    every seq in oldest..head.seq + 1 { is_in_place(head, verified, seq) }
  }

  var expected: Str = head.hash
  for seq in reverse oldest..head.seq + 1 {
    if seq == 0 {
      return if expected == zero_hash { none } else { 0 }
    }

    link = verified.get(seq) else return seq
    if not link.is_intact or link.hash != expected { return seq }
    expected = link.prev_hash
  }

  none
}
