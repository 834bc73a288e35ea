# Notes

## Rules that must always hold
1. The head points at the highest entry whose whole chain back to the first is present and verified.
2. Every entry in the chain, up to the head, holds the hash of its predecessor.
3. An entry beyond a gap never moves the head until the gap is filled.
4. Recovery never removes an entry at or below the head, however it's damaged, and drops only entries
   that fail its check.
5. Once an entry is verified, nothing changes or replaces it, and the head never moves back.
6. A wrong entry never keeps the right one out, unless it was first to link to the chain.
7. Only a node with a live key adds entries, and only under its own name. Only the admin and the
   auditors read them, run checks and read reports.
8. A report says `unbroken` only if every entry up to its head is present, intact and linked, and
   the chain agrees with every noted head.
9. An undamaged chain, checked against heads that it really had, is never called `broken`, whatever
   posts or checks run meanwhile.
10. A check never changes an entry, the head or the gaps.
11. A report is saved whole or not at all. It's then kept for good and never changes, even when its
    author is removed.
12. Only the admin withdraws an entry, and only one that's waiting. Auditors can still see it, since
    nothing removes it.
13. A gap that only a withdrawn entry caused is gone, and stays gone after a restart.
14. A withdrawal never keeps a true entry out of the chain for good. If it's posted again when it's
    next and links to the head, it's verified. This holds until a rival takes its number.
15. Damage to a waiting entry's contents never keeps the service from starting, or a true entry out
    of the chain.
16. A search never fails over a damaged entry, and a spreadsheet shows one moment.

## Other rules
- There's one chain for all nodes. They agree among themselves who takes the next number.
- If two entries claim one number, and both link to the entry before it, the first to arrive is
  verified. The other is kept as rejected, even if a longer run of entries builds on it.
- A number is at most 2^53 - 1. `actor` and `subject` have 1 to 2,000 bytes, `details` up to 16,000,
  and none may hold a NUL. A malformed entry gets 400, and isn't stored.
- `occurred_at` may be any time that's in the years 0 to 9999 at some offset, and needn't rise with
  `seq`. Digits finer than a microsecond are dropped, and a leap second counts as the one after it.
  If it's outside those years in UTC, no search with both dates finds it.
- What one node stores isn't limited, and rejected entries are kept for good.
- A gap is a run of numbers above the head, up to the highest ever received, for which no entry is
  waiting. So the number of a dropped or rejected entry is listed until it's filled. A withdrawn
  entry counts as never received, even if an earlier copy of it was dropped.
- A dropped entry counts at the number that it was posted with. It isn't stored, so withdrawing it
  gets 404 until it has been posted again.
- Damage that raises the stored highest number leaves a gap until the next withdrawal. At the
  largest bigint, it gives 400 to `GET /gaps` and to checks.
- If the sequence of the entries' ids is set back, a true post can get 409.
- Each page of gaps goes through all of the waiting entries. Listing 500,000 gaps took 3 minutes.
- A waiting entry can be withdrawn even if it's damaged. Asking again gets 409 once it's verified.
- A withdrawn entry isn't counted as waiting, judged or dropped, and stays `withdrawn` if another
  takes its number. If it's verified after all, it keeps its `received_at`, and what was posted
  replaces any damage to its contents.
- A withdrawal takes its turn among the posts. Behind a backlog it gets 503 within 30 s.
- An entry that was told `waiting` may be rejected or dropped later. A node should keep each entry
  until the head has passed it, and can post it again to learn its status.
- A waiting entry is damaged if its contents can't be read, or no longer give its stored hash. It's
  dropped and logged at startup, or sooner if a post comes across it. But if its number has been
  taken by then, it's kept as rejected.
- Posting an entry again replaces a damaged copy that's waiting, and counts as a new arrival. It
  never changes a verified or rejected copy.
- A waiting entry whose number is damaged to 0 or less, or to null, is never dropped and can't be
  withdrawn. Reports go on counting it as waiting. It doesn't keep the true entry out.
- A waiting entry whose status is damaged to `rejected` is taken at its word, and is out for good.
- Startup rechecks the waiting entries, and the 1,000 verified entries that end at the head. It only
  counts the older ones, so one of those that's damaged stays `verified`, with `intact` false.
- If startup finds the head, or an entry at or below it, damaged or missing, the service refuses to
  start, changes nothing and logs why. An operator has to restore the database.
- If the head's hash is damaged while the service runs, posts get 500 and store nothing.
- The post that fills a gap verifies everything behind it in one transaction, which may take up to
  30 minutes. Meanwhile reads go on, and other posts wait or get 503. If it takes longer it's
  undone. The largest backlog that has been seen to close had 10,000,000 entries, and took 227 s on
  four cores. Three million took 63 to 100 s.
- Revoking a key waits for that key's posts, which may be waiting for a backlog. After 30 s the
  admin gets 503, and the key stays live until they try again.
- A search's dates are days of `occurred_at` in UTC, and include both ends. Results are in order of
  number and then of arrival, and include entries of every status unless `status` is given.
  A filter or an `after` that's empty is ignored, but an empty `limit` gets 400. A spreadsheet ignores
  `limit` and `after`. Of several unknown parameters, the 400 names the first.
- A spreadsheet has a ' before any cell that could run as a formula or be changed as a number, and
  may have one inside a cell, as in `ann,'@team`. So check hashes against `GET /entries`, which is
  exact.
- Searches show and filter an entry by its stored status, even if damage has left it verified or
  rejected far above the head. But if the head passes such a rejected entry during a download, that
  download may call it `waiting`.
- A download's time grows with the square of how many entries share one number. With 300,000 it took
  up to 2 minutes, and 2 s when it was filtered by their node.
- A download that has begun may go on for up to 30 s after its auditor is removed.
- Searches still show an entry that's damaged. If one of its times is before 1000 BC or after the
  year 11000, which only damage can cause, it's shown as that bound. A text that's null is left out.
  A number that's null is shown as 0, after all the others.
- An entry is `intact` if its contents give its stored hash as it's read, whatever its status and
  whether or not a check has run. That says nothing of its link.
- A check sees one moment, which is its `checked_at`. It doesn't hold up posts or wait for a backlog,
  and may take up to 30 minutes. A `broken` report stops nothing.
- Every check also notes the highest head of any earlier `unbroken` report. That can't be set aside,
  even if the head was forged and the true entries have been put back.
- If the head's row is missing, or its number can't be read, a check gets 500 and leaves no report.
- A check gets 503 `busy` at once if its copy of the service is running another, or at its end if
  another copy has saved a report meanwhile. So each report has taken in all those before it.
- A check goes on if its caller hangs up. If they're logged out or removed before it ends, it gets
  401 and leaves no report.
- A noted head's `seq` is at most 2^53 - 1, and its `hash` is in lower case.
- A verified entry whose number is below 1, which only damage can cause, is `unlinked`.
- Revoking a key leaves the entries that it posted. A node is never renamed or removed.
- A node's name has up to 100 lower-case letters, digits, dots, dashes and underscores, and starts
  with a letter or a digit.
- ADMIN_NAME adds an admin once. Changing ADMIN_PASSWORD later doesn't reset their password.
- An admin can't be removed through the service. A new ADMIN_NAME adds a second, and the first keeps
  their rights until the database is changed.
