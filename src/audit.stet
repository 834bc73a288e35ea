// Works out what's wrong with a stored chain, from its verified entries in order. It does no input
// or output, and its memory doesn't grow with the chain.
import json { Json }
import sql { Row }
import ./chain { Head, Link, zero_hash }

// Findings at one number are listed in this order.
pub type Kind = missing | altered | unlinked | stray | wrong_head | differs
pub Kind is Json

// Only a run of missing numbers has a `last`.
pub data Finding is Json { seq: Int, kind: Kind, last: Int? = none }

pub type Verdict = unbroken | broken
pub Verdict is Json
pub Verdict is Row

pub data Conclusion { verdict: Verdict, finding_count: Int, findings: List<Finding> }

// Counts all of the findings that it's given, and keeps the first `limit`.
data Findings { limit: Size, count: Int = 0, first: List<Finding> = [] }

fn Findings.add(edit self, finding: Finding) {
  @count += 1
  if @first.size < @limit { @first.push(finding) }
}

// Whether these are entries 1, 2, 3 and so on, each intact and holding the hash of the one before.
spec fn is_chain(entries: [Link]) -> Bool {
  every i in 0..entries.size {
    entries[i].is_intact
      and entries[i].seq == i + 1
      and entries[i].prev_hash == (if i == 0 { zero_hash } else { entries[i - 1].hash })
  }
}

// Whether a chain of these entries had this head at some time.
spec fn had_head(entries: [Link], head: Head) -> Bool {
  head.seq <= entries.size
    and head.hash == (if head.seq == 0 { zero_hash } else { entries[head.seq - 1].hash })
}

// A check that's under way.
pub type Audit {
  pub readonly head: Head,
  pub readonly noted: ProofOnly<List<Head>>,
  pub readonly seen: ProofOnly<List<Link>> = proof_only([]),
  reached: Head,            // the highest entry so far that isn't stray
  unconfirmed: List<Head>,  // the noted heads that the chain hasn't agreed with yet
  findings: Findings,
  last_seq: Int? = none,
  last_was_stray: Bool = false,
}
  // While nothing has been found, the other fields sum up the entries that were seen.
  claim @findings.count >= 0
  claim (@findings.count == 0) == (is_chain(@seen) and @seen.size <= @head.seq)
  claim if @last_was_stray { @findings.count > 0 }
  claim if @findings.count == 0 {
    @reached.seq == @seen.size
      and had_head(@seen, @reached)
      and (if @seen.size == 0 { @last_seq is none } else { @last_seq == @reached.seq })
      and (every noted in @noted { had_head(@seen, noted) or @unconfirmed.has(noted) })
      and every noted in @unconfirmed { @noted.has(noted) and not had_head(@seen, noted) }
  }

pub fn Audit.new(head: Head, noted: [Head], most_findings: Size) -> Audit {
  claim result.head == head and result.noted == noted and result.seen.size == 0

  start = Head { seq: 0, hash: zero_hash }
  Audit {
    head,
    noted: proof_only(noted),
    reached: start,
    unconfirmed: noted.filter(each_head => each_head != start),
    findings: Findings { limit: most_findings },
  }
}

// Takes the next entry, in order of number and then of arrival.
pub fn Audit.add(edit self, entry: Link) {
  require @last_seq is none or (@last_seq is some(last) and last <= entry.seq)
  claim @seen == old @seen + [entry] and @head == old @head and @noted == old @noted

  @seen = proof_only(@seen + [entry])
  seq = entry.seq
  is_repeat = @last_seq == seq
  is_stray = is_repeat or seq > @head.seq
  is_reported = is_repeat and @last_was_stray
  (@last_seq, @last_was_stray) = (seq, is_stray)
  if is_stray {
    if not is_reported { @findings.add(Finding { seq, kind: :stray }) }
    return
  }

  next = @reached.seq + 1
  if seq > next {
    @findings.add(Finding { seq: next, kind: :missing, last: seq - 1 })
  }

  if not entry.is_intact { @findings.add(Finding { seq, kind: :altered }) }
  if seq < 1 or (seq == next and entry.prev_hash != @reached.hash) {
    @findings.add(Finding { seq, kind: :unlinked })
  }

  if seq >= 1 {
    @reached = Head { seq, hash: entry.hash }
    @unconfirmed.retain(noted => noted != @reached)
  }
}

// Call this once every entry has been added.
pub fn Audit.finish(self) -> Conclusion {
  // It's unbroken just if the entries are one chain that ends at the head, and had each noted head.
  claim (result.verdict is :unbroken)
    == (is_chain(@seen)
      and @seen.size == @head.seq
      and had_head(@seen, @head)
      and every noted in @noted { had_head(@seen, noted) })

  // An auditor is never reassured if an entry is damaged, or one that they noted is gone or
  // changed.
  claim if result.verdict is :unbroken {
    every entry in @seen {
      entry.is_intact and every noted in @noted {
        noted.seq <= @head.seq and if noted.seq == entry.seq { noted.hash == entry.hash }
      }
    }
  }

  claim (result.verdict is :unbroken) == (result.finding_count == 0)

  var late = List<Finding>()
  if @reached.seq < @head.seq {
    late.push(Finding { seq: @reached.seq + 1, kind: :missing, last: @head.seq })
  }

  if @reached != @head { late.push(Finding { seq: @head.seq, kind: :wrong_head }) }

  for noted in @unconfirmed {
    _ = late.push_unique(Finding { seq: noted.seq, kind: :differs })
  }

  // The others were found in order, so none that was left out belongs among the first.
  findings = (@findings.first + late).sorted_by(finding => (finding.seq, Int(finding.kind)))
  finding_count = @findings.count + late.size
  Conclusion {
    verdict: if finding_count == 0 { :unbroken } else { :broken },
    finding_count,
    findings: copy findings.first_items(@findings.limit),
  }
}
