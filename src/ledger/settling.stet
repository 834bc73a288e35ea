// Judges the waiting entries a batch at a time, and saves what becomes of each.
part of ledger

// There may be any number of entries, so they're read this many at a time.
pub const batch_size = 256

// A place in the order in which entries are judged, which is by number and then by arrival.
data Cursor { seq: Int, id: Int }

fn Cursor.is_before(self, link: Link) -> Bool { (@seq, @id) < (link.seq, link.id) }

fn read_batch(edit tx: Tx, cursor: Cursor) -> List<Link> {
  claim if succeeds {
    every link in result { cursor.is_before(link) }
  }

  stored = tx.all<ReadableEntry>("""
    select * from {readable()} as stored
    where status = 'waiting' and (seq, id) > ({cursor.seq}, {cursor.id})
    order by seq, id limit {batch_size}
    """)

  links = stored.map(found => found.link())
  if not links.all(link => cursor.is_before(link)) { panic("a batch starts after its cursor") }
  links
}

// What the claims below take a waiting entry to be, since a proof can't see into SQL. Its id is
// positive, and each batch that began before it either had it, or was full before getting to it.
spec fn is_waiting(link: Link) -> Bool {
  link.id > 0 and every read_batch(_, cursor) returned links {
    if cursor.is_before(link) and not links.has(link) {
      links.size >= batch_size
        and every other in links { (other.seq, other.id) < (link.seq, link.id) }
    }
  }
}

spec fn was_judged(link: Link) -> Bool {
  any save(_, outcome) returned _ { chain.is_judged(outcome, link) }
}

type Until = first_gap | end

// Judges the waiting entries from `first_seq` on, and returns the new head.
fn settle(edit tx: Tx, start: Head, first_seq: Size, until: Until) -> Head {
  proved require first_seq <= start.seq + 1

  // The entries that are saved as verified lead, batch after batch, from `start` to the result.
  claim before save(_, outcome) {
    if save never called {
      chain.is_unbroken(start, outcome.verified, outcome.head)
    } else {
      last save(_, earlier) returned _
        and chain.is_unbroken(earlier.head, outcome.verified, outcome.head)
    }
  }

  claim if succeeds { last save(_, outcome) returned _ and result == outcome.head }

  // No waiting entry, in any batch or beyond the last, could take the head further.
  claim every link: Link {
    if succeeds and is_waiting(link) { not chain.could_follow(result, link) }
  }

  // Of the entries that could take one place, the first to arrive does.
  claim before save(_, outcome) {
    every winner in outcome.verified {
      every rival: Link {
        if is_waiting(rival) and chain.is_rival(winner, rival) { winner.id <= rival.id }
      }
    }
  }

  // No entry is judged in two batches.
  claim before save(_, outcome) {
    every link: Link {
      if chain.is_judged(outcome, link) { not was_judged(link) }
    }
  }

  // Each that the head has reached is judged, and with `:end`, so is each that's damaged.
  claim every link: Link {
    if succeeds and is_waiting(link) and link.seq >= first_seq {
      if link.seq <= result.seq + 1 or (until is :end and not link.is_intact) { was_judged(link) }
    }
  }

  var current = copy start, cursor = Cursor { seq: first_seq, id: 0 }
  loop {
    invariant current.seq >= start.seq
    invariant if save never called {
      current == start
    } else {
      last save(_, earlier) returned _ and current == earlier.head
    }

    invariant every link: Link {
      if is_waiting(link) and not cursor.is_before(link) { not chain.could_follow(current, link) }
    }

    invariant every link: Link {
      if was_judged(link) { not cursor.is_before(link) }
    }

    invariant every link: Link {
      if is_waiting(link) and link.seq >= first_seq and not cursor.is_before(link) {
        if link.seq <= current.seq + 1 or not link.is_intact { was_judged(link) }
      }
    }

    links = read_batch(edit tx, cursor)
    outcome = chain.advance(current, links)
    save(edit tx, outcome)
    current = outcome.head

    last = links.last() else break
    if links.size < batch_size or (until is :first_gap and current.is_short_of(last.seq)) { break }
    cursor = Cursor { seq: last.seq, id: last.id }
  }

  current
}

fn save(edit tx: Tx, outcome: Outcome) {
  claim before set_status(_, links, status) {
    (status is :verified and links == outcome.verified)
      or (status is :rejected and links == outcome.rejected)
  }

  claim set_status(status: :verified) called and set_status(status: :rejected) called
  claim every link in outcome.dropped { drop(link: link) called }

  set_status(edit tx, outcome.verified, :verified)
  set_status(edit tx, outcome.rejected, :rejected)
  for link in outcome.dropped { drop(edit tx, link) }
}

fn drop(edit tx: Tx, link: Link) {
  tx.execute("delete from {Entries.rows()} where id = {link.id}")
  tx.log_after_commit("dropped entry {link.seq}, whose contents don't match its hash")
}

fn set_status(edit tx: Tx, links: [Link], status: Status) {
  if links.is_empty() { return }
  ids = links.map(link => link.id)
  tx.execute("update {Entries.rows()} set status = {status} where id = any({ids})")
}
