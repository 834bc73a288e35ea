# Reviews

## 2027-01-07, of commit 102fa76
I ran the built program on Postgres 15, and tried:
- Odd times, texts, bodies and filters, and changing the admin's password with keys issued.
- 7,200 random posts and withdrawals, with forks, damage and kills, against a model of my own.
- Ten callers on two copies that post, withdraw, check and download at once.
- A kill, a hang-up and a second copy's start while 400,000 entries were being verified.
- Damage to entries and the head, truncating the tables, and an upgrade from before withdrawals.

None of that lost an entry or moved the head wrongly. It found three bugs. The first two need the
database to be damaged, and the third needs very many gaps.

### Bugs, worst first
**1. A waiting entry that can't be read stops the chain, and then the service won't start.**
- Input: entries 1 to 10 are verified, and 15 is waiting. Damage it, as the tests of checks do:

      alter table entry drop constraint entry_action_check;
      update entry set action = 'pusx' where seq = 15;

  Post the true 11, post the true 15 again, and restart. A null `details` has the same effect.
- Right answer: 11 gets 200, 15 gets 202 and replaces its damaged copy, and the service starts.
  SPEC.md has startup drop the entries that fail its check. NOTES.md says that a damaged waiting
  entry is dropped at startup or by a post, and only refuses to start for damage up to the head.
- What it did: both posts got 500. The restart exited with "column action doesn't match its
  field", which names no entry. Before the restart, a search showed 15 with `intact` false, and
  withdrawing it let 11 in. After it, there's no service to ask.

**2. Searches and spreadsheets call a verified entry `waiting` if it's more than one above the head.**
- Input: entries 1 to 10 are verified. With the triggers off, change entry 5's `seq` to 500. Or
  leave the entries alone, and set the head back to entry 5. Then search.
- Right answer: they're still `verified`. README.md says "A `verified` entry that's changed later
  keeps its status", and a check reports them as `stray`, which it defines as verified.
- What it did: it showed 500 as `waiting`, and left it out of `status=verified`. With the head set
  back, it did the same for 7 to 10, with `intact` true, while the report's `waiting` didn't count
  them. So an auditor who follows up a `stray` finding sees what look like ordinary late entries.

**3. Listing all the gaps takes minutes when there are very many.**
- Input: the even entries from 2 to 1,000,000 are waiting, as when two nodes take turns and one
  can't reach the service. (I loaded them as test/backlog.py does.) Follow `GET /gaps` to its end.
- Right answer: the 500,000 gaps in seconds. On the same data a check counted them in 0.4 s, and
  downloading every waiting entry took 7 s.
- What it did: the 500 pages took 174 s, with one caller and nothing else running.

### For the owner to decide
README.md or NOTES.md gives each of these. I tried them, and they could hurt a user.
- **A slip in withdrawing can keep a true entry out for good.** With 12 and 13 waiting, I withdrew
  12, and posted 11 and a rival 12. The true 12 then got 409 `withdrawn`, the true 13 was rejected,
  and a check said `unbroken`. This is NOTES.md's open question.
- **Some false gaps can't be cleared.** A mistaken 12,000 that was dropped before the upgrade left
  the gap 11 to 12,000, even once it was posted again and withdrawn with 200. One that's dropped
  after the upgrade can be cleared, but only if its node still has the exact entry to post again.
- **One check of a forged chain makes every later report `broken`.** It stayed so with the true
  entries back and 1,190 more verified. Later damage then changes the findings, but not the verdict.
- **A misspelled filter is ignored.** `?nod=us` gave every node's entries with 200, where `?node=us`
  gave none. An auditor could file that as one node's record. A misspelled name in a body gets 400.
- **The service starts with an old entry altered.** With the head at 1,200 and entry 5 changed, it
  started as usual. Only `intact` and a check show it, and nothing runs a check unasked.
