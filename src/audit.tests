import random
import ./testing/reports { describe }

fn hash_of(seq: Int) -> Text {
  if seq == 0 { zero_hash } else { "h{seq}" }
}

fn head_at(seq: Size) -> Head { Head { seq, hash: hash_of(seq) } }

// A check takes entries in the order that it's given them, and doesn't look at their ids.
fn honest(seq: Int) -> Link {
  Link { id: 0, seq, prev_hash: hash_of(seq - 1), hash: hash_of(seq), is_intact: true }
}

// `entries` are in order of arrival.
fn conclude(head: Head, entries: [Link], noted: [Head], most_findings: Size) -> Conclusion {
  var audit = Audit(head, noted, most_findings)
  for entry in entries.sorted_by(entry => entry.seq) { audit.add(entry) }
  audit.finish()
}

fn found(head: Head, entries: [Link], noted: [Head] = []) -> Text {
  describe(conclude(head, entries, noted, 1_000).findings)
}

expect found(head_at(0), [], [head_at(0)]) == ""
expect found(head_at(2), [honest(1), honest(2)], [head_at(2), head_at(0), head_at(1)]) == ""

expect found(Head { seq: 0, hash: "f" }, [], [Head { seq: 0, hash: "f" }])
  == "wrong_head 0, differs 0"

expect found(head_at(4), [honest(3), honest(4)]) == "missing 1-2"
expect found(head_at(1), [Link { ..honest(1), prev_hash: "f" }]) == "unlinked 1"
expect found(head_at(1), [honest(0), honest(1)]) == "unlinked 0"

test "a missing tail is one finding, however long it is" {
  expect found(head_at(1 << 53), [honest(1)], [head_at(2)])
    == "missing 2-{1 << 53}, differs 2, wrong_head {1 << 53}"
}

test "the first to arrive holds a number, and the other kinds ignore a stray" {
  bad = Link { ..honest(1), prev_hash: "f", hash: "f", is_intact: false }
  expect found(head_at(2), [honest(1), copy bad, copy bad, honest(2)]) == "stray 1"
  expect found(head_at(0), [copy bad, copy bad]) == "stray 1"
  expect found(head_at(2), [bad, honest(1), honest(2)], [head_at(1)])
    == "altered 1, unlinked 1, stray 1, differs 1, unlinked 2"
}

test "the lowest and highest numbers that a column can hold are reported" {
  (lowest, highest) = (Int.min_value(), Int.max_value())
  entries = [lowest, 1, highest].map(seq => Link { ..honest(1), seq, is_intact: seq == 1 })
  expect found(head_at(1), entries) == "altered {lowest}, unlinked {lowest}, stray {highest}"
}

// README.md's table of findings, worked out slowly for one number at a time.
data Model { head: Head, entries: List<Link>, noted: List<Head> }

fn Model.entry_at(self, seq: Int) -> Link? {
  if seq > @head.seq { none } else { copy @entries.first_where(entry => entry.seq == seq) }
}

fn Model.is_missing(self, seq: Int) -> Bool { 1 <= seq <= @head.seq and @entry_at(seq) is none }

fn Model.has_hash(self, seq: Int, hash: Str) -> Bool {
  if seq == 0 { return hash == "0".repeat(64) }
  seq > 0 and @entry_at(seq) is some(entry) and entry.hash == hash
}

const highest_tried = 9

fn Model.findings(self) -> List<Finding> {
  var findings = List<Finding>()
  for seq in -1..=highest_tried {
    if @is_missing(seq) and not @is_missing(seq - 1) {
      var last = seq
      while @is_missing(last + 1) { last += 1 }
      findings.push(Finding { seq, kind: :missing, last })
    }

    if @entry_at(seq) is some(entry) {
      if not entry.is_intact { findings.push(Finding { seq, kind: :altered }) }
      if not @has_hash(seq - 1, entry.prev_hash) and not @is_missing(seq - 1) {
        findings.push(Finding { seq, kind: :unlinked })
      }
    }

    copies = @entries.count(entry => entry.seq == seq)
    if copies > 1 or (copies == 1 and seq > @head.seq) {
      findings.push(Finding { seq, kind: :stray })
    }

    if seq == @head.seq and not @has_hash(seq, @head.hash) {
      findings.push(Finding { seq, kind: :wrong_head })
    }

    if @noted.any(noted => noted.seq == seq and not @has_hash(seq, noted.hash)) {
      findings.push(Finding { seq, kind: :differs })
    }
  }

  findings
}

// Changes the model in one way that damage or an auditor could.
fn Model.disturb(edit self, edit rng: random.Rng) {
  (seq, other_hash) = (rng.below(highest_tried + 1), hash_of(rng.below(highest_tried + 1)))
  at = rng.below(@entries.size + 1)
  has_entry = at < @entries.size
  match rng.below(10) {
    0 | 1 => if has_entry { _ = @entries.remove(at) }
    2 => if has_entry { @entries[at].is_intact = false }
    3 => if has_entry { @entries[at].hash = other_hash }
    4 => if has_entry { @entries[at].prev_hash = other_hash }
    5 => @entries.insert(at, honest(seq - 1))
    6 => @head = head_at(seq)
    7 => @head.hash = other_hash
    8 => @noted.push(head_at(seq))
    else => @noted.push(Head { seq, hash: other_hash })
  }
}

test "the findings match a slow model, whatever is damaged and however few are listed" {
  var rng = random.new(1), kinds = Set<Kind>(), unbroken = 0
  for _ in 0..20_000 {
    size = rng.below(highest_tried)
    var model = Model {
      head: head_at(size),
      entries: List.filled_by(size, at => honest(at + 1)),
      noted: [],
    }

    for _ in 0..rng.below(10) { model.disturb(edit rng) }

    (expected, most_findings) = (model.findings(), rng.below(12))
    expect conclude(model.head, model.entries, model.noted, most_findings) == Conclusion {
      verdict: if expected.is_empty() { :unbroken } else { :broken },
      finding_count: expected.size,
      findings: copy expected.first_items(most_findings),
    }

    kinds.extend(expected.map(finding => finding.kind))
    if expected.is_empty() { unbroken += 1 }
  }

  expect kinds.size == Kind.all.size and unbroken > 1_000
}
