# Notes

## Open questions about the spec
- **What if two entries claim one number, and both link to the entry before it?** The first to
  arrive is verified, and the other is kept as rejected, even if a longer run of entries builds on
  it. Choosing the longer run would let a node rewrite history.
- **What if the head, or an entry at or below it, is found damaged or missing at startup?** Recovery
  may not remove that entry, and the head may not stand on it. So the service refuses to start,
  changes nothing and logs why. An operator has to restore the database.
- **How many are "the newest entries"?** Every entry that's waiting, and the 1,000 verified entries
  that end at the head. Older ones are only counted, so one that's damaged or changed is still shown
  as verified. Rechecking them all would find it, and add some seconds to startup for each million.
- **Can a gap be written off?** No. An entry with a mistaken, far too high number leaves a gap that
  stays listed until the chain gets there, even once its key is revoked. So does damage that raises
  the stored highest number. The alternative is a route by which the admin withdraws it.
- **How long may a gap stay open?** All that waits behind it is verified in one transaction, which
  is undone if it takes over 30 minutes. So a gap with about ten million entries behind it could
  never close. Verifying in several would let the head lag for a while, against rule 1.
- **Must a key be revoked at once, even while a long backlog is verified?** Revoking waits for that
  key's posts, and they wait for the backlog. After 30 s the admin gets 503, and the key stays live
  until they try again. The alternative is to cut those posts off.
- **Should one node's share be limited?** It isn't, and rejected entries are kept for good. So a
  faulty node can fill the disk unless its key is revoked.
- **Should a time that's outside the years 0 to 9999 only in UTC be refused?** It's accepted, since
  refusing it would stall a chain that's built on it. No search with both dates finds it.

## Rules that must always hold
1. The head points at the highest entry whose whole chain back to the first is present and verified.
2. Every entry in the chain, up to the head, holds the hash of its predecessor.
3. An entry beyond a gap never moves the head until the gap is filled.
4. Recovery never removes an entry at or below the head, and drops only entries that fail its check.
5. Once an entry is verified, nothing changes or replaces it, and the head never moves back.
6. A wrong entry never keeps the right one out, unless it was first to link to the chain.
7. Only a node with a live key adds entries, and only under its own name. Only the admin and the
   auditors read them.

## Other rules
- There's one chain for all nodes. They agree among themselves who takes the next number.
- A number is at most 2^53 - 1. `actor` and `subject` have 1 to 2,000 bytes, `details` up to 16,000,
  and none may hold a NUL. A malformed entry gets 400, and isn't stored.
- `occurred_at` may be any time that's in the years 0 to 9999 at some offset, and needn't rise with
  `seq`. Digits finer than a microsecond are dropped, and a leap second counts as the one after it.
- A gap is a run of numbers above the head, up to the highest ever received, for which no entry is
  waiting. So the number of a dropped or rejected entry is listed until it's filled.
- An entry that was told `waiting` may be rejected or dropped later. A node should keep each entry
  until the head has passed it, and can post it again to learn its status.
- A waiting entry is damaged if its contents no longer give its stored hash. It's dropped and logged
  at startup, or sooner if a post comes across it. But if its number has been taken by then, it's
  kept as rejected.
- Posting an entry again replaces a damaged copy that's waiting, and counts as a new arrival. It
  never changes a verified or rejected copy.
- If the head's hash is damaged while the service runs, posts get 500 and store nothing.
- The post that fills a gap verifies everything behind it in one transaction, which may take up to
  30 minutes. Meanwhile reads go on, and other posts wait or get 503.
- A search's dates are days of `occurred_at` in UTC, and include both ends. Results are in order of
  number and then of arrival, and include waiting and rejected entries unless `status` is given.
  A filter that's empty, or whose name is misspelled, is ignored.
- A spreadsheet shows one moment. It has a ' before any cell that could run as a formula or be
  changed as a number, and may have one inside a cell, as in `ann,'@team`. So check hashes against
  `GET /entries`, which is exact.
- A download that has begun may go on for up to 30 s after its auditor is removed.
- Searches still show an entry that's damaged. If one of its times is before 1000 BC or after the
  year 11000, which only damage can cause, it's shown as that bound.
- Revoking a key leaves the entries that it posted. A node is never renamed or removed.
- A node's name has up to 100 lower-case letters, digits, dots, dashes and underscores, and starts
  with a letter or a digit.
- ADMIN_NAME adds an admin once. Changing ADMIN_PASSWORD later doesn't reset their password.
