# Reviews

## 2027-01-07, of commit 102fa76
I ran the built program on Postgres 15, and tried:
- Odd times, texts, bodies and filters, and changing the admin's password with keys issued.
- 7,200 random posts and withdrawals, with forks, damage and kills, against a model of my own.
- Ten callers on two copies that post, withdraw, check and download at once.
- A kill, a hang-up and a second copy's start while 400,000 entries were being verified.
- Damage to entries and the head, truncating the tables, and an upgrade from before withdrawals.

None of that lost an entry or moved the head wrongly. It found three bugs. The first two need the
database to be damaged, and the third needs very many gaps.

### Bugs, worst first
**1. A waiting entry that can't be read stops the chain, and then the service won't start.**
- Input: entries 1 to 10 are verified, and 15 is waiting. Damage it, as the tests of checks do:

      alter table entry drop constraint entry_action_check;
      update entry set action = 'pusx' where seq = 15;

  Post the true 11, post the true 15 again, and restart. A null `details` has the same effect.
- Right answer: 11 gets 200, 15 gets 202 and replaces its damaged copy, and the service starts.
  SPEC.md has startup drop the entries that fail its check. NOTES.md says that a damaged waiting
  entry is dropped at startup or by a post, and only refuses to start for damage up to the head.
- What it did: both posts got 500. The restart exited with "column action doesn't match its
  field", which names no entry. Before the restart, a search showed 15 with `intact` false, and
  withdrawing it let 11 in. After it, there's no service to ask.

**2. Searches and spreadsheets call a verified entry `waiting` if it's more than one above the head.**
- Input: entries 1 to 10 are verified. With the triggers off, change entry 5's `seq` to 500. Or
  leave the entries alone, and set the head back to entry 5. Then search.
- Right answer: they're still `verified`. README.md says "A `verified` entry that's changed later
  keeps its status", and a check reports them as `stray`, which it defines as verified.
- What it did: it showed 500 as `waiting`, and left it out of `status=verified`. With the head set
  back, it did the same for 7 to 10, with `intact` true, while the report's `waiting` didn't count
  them. So an auditor who follows up a `stray` finding sees what look like ordinary late entries.

**3. Listing all the gaps takes minutes when there are very many.**
- Input: the even entries from 2 to 1,000,000 are waiting, as when two nodes take turns and one
  can't reach the service. (I loaded them as test/backlog.py does.) Follow `GET /gaps` to its end.
- Right answer: the 500,000 gaps in seconds. On the same data a check counted them in 0.4 s, and
  downloading every waiting entry took 7 s.
- What it did: the 500 pages took 174 s, with one caller and nothing else running.

### For the owner to decide
README.md or NOTES.md gives each of these. I tried them, and they could hurt a user.
- **A slip in withdrawing can keep a true entry out for good.** With 12 and 13 waiting, I withdrew
  12, and posted 11 and a rival 12. The true 12 then got 409 `withdrawn`, the true 13 was rejected,
  and a check said `unbroken`. This is NOTES.md's open question.
- **Some false gaps can't be cleared.** A mistaken 12,000 that was dropped before the upgrade left
  the gap 11 to 12,000, even once it was posted again and withdrawn with 200. One that's dropped
  after the upgrade can be cleared, but only if its node still has the exact entry to post again.
- **One check of a forged chain makes every later report `broken`.** It stayed so with the true
  entries back and 1,190 more verified. Later damage then changes the findings, but not the verdict.
- **A misspelled filter is ignored.** `?nod=us` gave every node's entries with 200, where `?node=us`
  gave none. An auditor could file that as one node's record. A misspelled name in a body gets 400.
- **The service starts with an old entry altered.** With the head at 1,200 and entry 5 changed, it
  started as usual. Only `intact` and a check show it, and nothing runs a check unasked.

## 2027-01-07, a second review, of commit 0337afa
The code is as above, so those bugs stand. I ran the built program on Postgres 15, and tried:
- Revoking a key while up to eight callers post with it, and while its post is held up.
- Four rivals queued behind a locked head, twelve times. The first to arrive always won.
- Cutting the database's connections several times a second during 4,000 posts out of order, freezing
  one of two copies in a backlog, and making the database fail during a download.
- A dump and restore, a database with another time zone, date style, client encoding and isolation
  level, and stale statistics.
- Odd paths, page cursors, labels and auditors' names, and a second admin.
- Forty reads of the largest entries at once, 3,000 withdrawals, 300,000 entries with one number, and
  a backlog of three million.
- Damage to an entry's status or number, to the head's highest number and to the ids' sequence.

None of that lost an entry or moved the head wrongly. It found four more bugs, numbered on from
those above. The first two need no damage, but very many entries.

### Bugs, worst first
**4. A gap with three million entries behind it doesn't close.**
- Input: the true entries 2 to 3,000,000 are waiting. (I loaded them directly, from `chain` in
  test/service.py.) Post the true 1.
- Right answer: 200, with the head at 3,000,000. SPEC.md has the head advance as gaps close. NOTES.md
  only gives up after 30 minutes, at "about ten million entries".
- What it did: after 8 minutes it got 503 "it may have been done, so check before you try again". The
  head was still 0, and the gap still 1 to 1. After a restart, the same post failed in the same way
  after 6 minutes. Each time, the log said that Postgres had rejected the `commit` with 54000.
- A way round, which no page gives: I withdrew the true 1,500,000, posted 1, and posted 1,500,000
  again. Each post got 200 in about 4 minutes, and a check said `unbroken`. So the limit is between
  1.5 and 3 million.

**5. A download takes minutes when many entries share one number.**
- Input: eu's entries 1 to 1,000 are verified. Node us is stuck at one number, and has sent 300,000
  different entries with it, which are kept as rejected. That's one a second for three and a half
  days. (I posted three, loaded the rest directly, and ran `analyze`.) Download `/entries.csv`.
- Right answer: the 301,000 rows in seconds. With `?node=us`, 300,000 of them took 2 s.
- What it did: it took 76 s, and 98 s with `from` and `to` set to that month. In another run, 100,000
  such entries took 14 s and 300,000 took 119 s, so it grows with the square. Rejected entries are
  kept for good, so the cost stays once the node is mended.

**6. One entry with an unknown status fails every search that reaches it, and can stop the chain.**
- Input: entries 1 to 10 are verified, and 12 and 13 are waiting. With the triggers off:

      alter table entry drop constraint entry_status_check;
      update entry set status = 'verifiec' where seq = 5;

  Then search. Or instead set 12's status to `waitinf`, restart, and post the true 11 and 12.
- Right answer: searches give the entries. NOTES.md says "Searches still show an entry that's
  damaged". In the second case the true 12 is verified, since a wrong entry never keeps the right
  one out (rule 6).
- What it did: `/entries`, `/entries.csv` and `/entries?node=eu` all got 500, while a check said that
  5 was `missing`. In the second case the service started, and 11 got 200. Then posting 12, withdrawing
  it and searching all got 500. After another restart, 12 still got 500, the head stayed at 11, and a
  check said `unbroken`. Unlike in bug 1, the entry's contents are whole, and withdrawing doesn't help.

**7. A waiting entry whose number is damaged to 0 or less is never dropped.**
- Input: as in bug 6, but drop `entry_seq_check`, and set 12's `seq` to 0. Restart, and post the true
  11 and 12.
- Right answer: nothing is left waiting. NOTES.md says that startup rechecks every waiting entry, and
  drops or rejects one that's damaged.
- What it did: the head reached 13, but a check had `waiting` 1 with `gaps` 0, even after another
  restart. Withdrawing the entry by the number that a search shows got 400. With -12 it also stayed.

### For the owner to decide
- **An admin can never be removed.** Starting with a new ADMIN_NAME adds a second admin, and the first
  keeps their rights. `GET /auditors` lists neither, and removing the first got 403 `outranked`, both
  for the second and for themselves. So only a change to the database shuts out an admin who has left.
  Neither README.md nor NOTES.md says so.
- **A waiting entry whose status is damaged to `rejected` is out for good.** With the head at 11, the
  true 12 got 409 `rejected` though it linked, and so did withdrawing it. A check said `unbroken`.
  NOTES.md says that posting again never changes a rejected copy.
