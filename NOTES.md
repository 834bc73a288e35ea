# Notes

## Rules that must always hold
1. The head points at the highest entry whose whole chain back to the first is present and verified,
   so an entry beyond a gap never moves it until the gap is filled.
2. Every entry in the chain, up to the head, holds the hash of its predecessor.
3. Once an entry is verified, nothing changes or replaces it, and the head never moves back.
4. Recovery never removes an entry at or below the head, however it's damaged, and drops only entries
   that fail its check.
5. A wrong entry never keeps the right one out, unless it was first to link to the chain.
6. Damage to a waiting entry's contents never keeps the service from starting, or a true entry out
   of the chain.
7. Only a node with a live key adds entries, and only under its own name. Only the admin and the
   auditors read them, run checks and read reports.
8. A report says `unbroken` only if every entry up to its head is present, intact and linked, and
   the chain agrees with every noted head. An undamaged chain, checked against heads that it really
   had, is never called `broken`, whatever posts or checks run meanwhile.
9. A check never changes an entry, the head or the gaps. Its report is saved whole or not at all, and
   is then kept for good and never changes, even when its author is removed.
10. Only the admin withdraws an entry, and only one that's waiting. Nothing removes it, so auditors
    can still see it. A gap that only it caused is gone, and stays gone after a restart.
11. Until a rival takes its number, a withdrawn entry is verified if it's posted again when it's next
    and links to the head.
12. A search never fails over a damaged entry, and a spreadsheet shows one moment.

## Other rules
These are the rules that neither SPEC.md nor README.md gives.

### Entries and gaps
- There's one chain for all nodes. They agree among themselves who takes the next number.
- If two entries claim one number, and both link to the entry before it, the first to arrive is
  verified. The other is kept as rejected, even if a longer run of entries builds on it.
- A number is at most 2^53 - 1. `actor` and `subject` have 1 to 2,000 bytes, `details` up to 16,000,
  and none may hold a NUL. A malformed entry gets 400, and isn't stored.
- `occurred_at` may be any time that's in the years 0 to 9999 at some offset, and needn't rise with
  `seq`. Digits finer than a microsecond are dropped, and a leap second counts as the one after it.
  If it's outside those years in UTC, no search with both dates finds it.
- A gap is a run of numbers above the head, up to the highest that was received and not withdrawn,
  for which no entry is waiting. A rejected or dropped entry still counts as received, at the number
  that it was posted with. Withdrawing an entry also cancels an earlier copy that was dropped.
- A withdrawn entry isn't judged or dropped, and stays `withdrawn` if another takes its number. If
  it's verified after all, it keeps its `received_at`, and what was posted replaces any damage to its
  contents.
- A withdrawal takes its turn among the posts. Behind a backlog it gets 503 within 30 s.

### Damage
- A waiting entry is damaged if its contents can't be read, or no longer give its stored hash. It's
  dropped and logged at startup, or sooner if a post comes across it, but it's kept as rejected if its
  number has been taken by then. Until that happens it can be withdrawn. Posting it again replaces
  it, and counts as a new arrival. A verified or rejected copy is never replaced.
- A waiting entry whose number is damaged to 0 or less, or to null, is never dropped and can't be
  withdrawn. Reports go on counting it as waiting, and it doesn't keep the true entry out. A verified
  entry whose number is below 1 is `unlinked`.
- A status that's damaged to another of the four is taken at its word, so a waiting entry that's
  changed to `rejected` is out for good. Searches show and filter by that status, however far above
  the head the entry is. But if the head passes such a rejected entry during a download, that
  download may call it `waiting`.
- A search shows a time that's before 1000 BC or after the year 11000 as that bound. It leaves out a
  text that's null, and a spreadsheet leaves that cell empty. A null number is shown as 0, after all
  the others.
- If the head's hash is damaged while the service runs, posts get 500 and store nothing. If its row is
  missing, or its number can't be read, a check gets 500 and leaves no report.
- Damage that raises the stored highest number leaves a gap until the next withdrawal. At the
  largest bigint, it gives 400 to `GET /gaps` and to checks.
- If the sequence of the entries' ids is set back, a true post can get 409.

### Searches and checks
- A filter or an `after` that's empty is ignored, but an empty `limit` gets 400. A spreadsheet ignores
  `limit` and `after`. Of several unknown parameters, the 400 names the first.
- A download that has begun may go on for up to 30 s after its auditor is removed.
- A check sees one moment, which is its `checked_at`. It doesn't hold up posts or wait for a backlog.
  A `broken` report stops nothing.
- A check's 503 `busy` comes at once if its copy of the service is running another, or at its end if
  another copy has saved a report meanwhile. So each report has taken in all those before it.
- A check goes on if its caller hangs up. If they're logged out or removed before it ends, it gets
  401 and leaves no report.
- A noted head's `seq` is at most 2^53 - 1, and its `hash` is in lower case.

### Nodes
- A node's name has up to 100 lower-case letters, digits, dots, dashes and underscores, and starts
  with a letter or a digit. A node is never renamed or removed.
- Revoking a key leaves the entries that it posted.
