// Works out what's wrong with a stored chain, from its verified entries in order. It does no input
// or output, and its memory doesn't grow with the chain.
import json { Json }
import sql { Row }
import ./chain { Head, zero_hash }

// What a check needs to know of a verified entry. Damage may have given it any number.
pub data Seen { seq: Int, prev_hash: Text, hash: Text, is_intact: Bool }

// Findings at one number are listed in this order.
pub type Kind = missing | altered | unlinked | stray | wrong_head | differs
pub Kind is Json

// Only a run of missing numbers has a `last`.
pub data Finding is Json { seq: Int, kind: Kind, last: Int? = none }

pub type Verdict = unbroken | broken
pub Verdict is Json
pub Verdict is Row

pub data Conclusion { verdict: Verdict, finding_count: Int, findings: List<Finding> }

// Counts all of the findings that it's given, and keeps the first `limit`.
data Findings { limit: Size, count: Int = 0, first: List<Finding> = [] }

fn Findings.add(edit self, finding: Finding) {
  @count += 1
  if @first.size < @limit { @first.push(finding) }
}

// A check that's under way.
pub type Audit {
  head: Head,
  reached: Head,            // the highest entry so far that isn't stray
  unconfirmed: List<Head>,  // the noted heads that the chain hasn't agreed with yet
  findings: Findings,
  last_seq: Int? = none,
  last_was_stray: Bool = false,
}

pub fn Audit.new(head: Head, noted: [Head], most_findings: Size) -> Audit {
  start = Head { seq: 0, hash: zero_hash }
  Audit {
    head,
    reached: start,
    unconfirmed: noted.filter(each_head => each_head != start),
    findings: Findings { limit: most_findings },
  }
}

// Takes the next entry, in order of number and then of arrival.
pub fn Audit.add(edit self, entry: Seen) {
  require @last_seq is none or (@last_seq is some(last) and last <= entry.seq)

  seq = entry.seq
  is_repeat = @last_seq == seq
  is_stray = is_repeat or seq > @head.seq
  is_reported = is_repeat and @last_was_stray
  (@last_seq, @last_was_stray) = (seq, is_stray)
  if is_stray {
    if not is_reported { @findings.add(Finding { seq, kind: :stray }) }
    return
  }

  next = @reached.seq + 1
  if seq > next {
    @findings.add(Finding { seq: next, kind: :missing, last: seq - 1 })
  }

  if not entry.is_intact { @findings.add(Finding { seq, kind: :altered }) }
  if seq < 1 or (seq == next and entry.prev_hash != @reached.hash) {
    @findings.add(Finding { seq, kind: :unlinked })
  }

  if seq >= 1 {
    @reached = Head { seq, hash: entry.hash }
    @unconfirmed.retain(noted => noted != @reached)
  }
}

// Call this once every entry has been added.
pub fn Audit.finish(self) -> Conclusion {
  var late = List<Finding>()
  if @reached.seq < @head.seq {
    late.push(Finding { seq: @reached.seq + 1, kind: :missing, last: @head.seq })
  }

  if @reached != @head { late.push(Finding { seq: @head.seq, kind: :wrong_head }) }

  for noted in @unconfirmed {
    _ = late.push_unique(Finding { seq: noted.seq, kind: :differs })
  }

  // The others were found in order, so none that was left out belongs among the first.
  findings = (@findings.first + late).sorted_by(finding => (finding.seq, Int(finding.kind)))
  finding_count = @findings.count + late.size
  Conclusion {
    verdict: if finding_count == 0 { :unbroken } else { :broken },
    finding_count,
    findings: copy findings.first_items(@findings.limit),
  }
}
