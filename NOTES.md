# Notes

## Open questions about the spec
- **What if two entries claim one number, and both link to the entry before it?** The first to
  arrive is verified, and the other is kept as rejected, even if a longer run of entries builds on
  it. Choosing the longer run would let a node rewrite history.
- **What if an entry at or below the head is found damaged or missing at startup?** Recovery may not
  remove it, and the head may not stand on it. So the service refuses to start, changes nothing and
  logs why. An operator has to restore the database.
- **How many are "the newest entries"?** Every entry that's waiting, and the 1,000 verified entries
  that end at the head. Older ones are only counted.
- **Can a gap be written off?** No. An entry with a mistaken, far too high number leaves a gap that
  stays listed until the chain gets there.

## Rules that must always hold
1. The head points at the highest entry whose whole chain back to the first is present and verified.
2. Every entry in the chain, up to the head, holds the hash of its predecessor.
3. An entry beyond a gap never moves the head until the gap is filled.
4. Recovery never removes an entry at or below the head, and drops only entries that fail its check.
5. Once an entry is verified, nothing changes or replaces it, and the head never moves back.
6. A wrong entry never keeps the right one out, unless it was first to link to the chain.
7. Only a node with a live key adds entries, and only under its own name. Only the admin and the
   auditors read them.
