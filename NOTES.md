# Notes

## Open questions about the spec
- **Can a node lose its disk?** The spec doesn't say. Here a failed node goes silent, and keeps its
  entries and its fence. A node that came back empty would deny entries that it once stored, so it
  would have to rejoin as a new node.
- **How many copies make "no holes"?** Here it's as many as an acknowledgment takes. Nothing makes
  sure that an entry reaches its full number of copies afterward.
- **Can the metadata store fail?** Here it's one reliable record with compare-and-set. Only the
  messages to and from it are lost, repeated and delayed.
- **Should the counts have caps?** The spec gives no sizes, so any 32-bit count is accepted, and one
  in the hundreds of millions can use up the memory. A cap would refuse it with exit code 2.
- **Must a reader fence every stripe?** Here it must, so with `--acks 1`, one dead node in the last
  group holds up the seal until it's back. Reads fence their nodes too, so a reader could safely
  search sooner, and wait only for the nodes of the entries that it reads.

## Rules that must always hold
1. An entry that the writer acknowledged is in the sealed log, even if it was acknowledged after the
   seal.
2. The sealed log has no holes: each of its entries is on enough of the nodes that the record names
   for it, exactly as it was written.
3. A timeout never counts as proof that an entry is absent. If too few nodes answer, the log stays
   unsealed.
4. All readers agree on the last entry, however many recover at once, and a sealed record never
   changes.
5. A node that has answered a reader never takes another write from the writer.
6. A copy that a node has stored is never lost or changed.

## Other rules that a user would notice
- An entry that was never acknowledged may end up in the sealed log or not. Copies past the end stay
  on their nodes, and are no part of the log.
- The writer never seals its own log, and stops for good at the first sign of a reader.
- The writer takes an entry every 5 ms, with at most 8 unacknowledged.
- Readers start when the writer crashes or stalls, or has acknowledged nothing for a second. So under
  heavy faults, a run can write fewer entries than `--entries`.
- Clients repeat unanswered requests every 25 ms. A node is swapped out at its third timeout with no
  answer in between, and goes to the back of the spares. With no spare, the client keeps asking.
- That goes for a node whose entries were acknowledged without it too. The writer repeats just the
  latest of those, until the node answers anything.
- A reader may swap nodes to restore an entry. Only the winning reader's swaps reach the record.
- A range in the placement can have no entries, if the log ends where a swap began.
- A packet takes 1 to 10 ms. Whatever `--loss` is, 3% of those that aren't lost are slow and take 10
  to 100 ms, and 2% arrive again.
- About half of the requests that a client has on their way when it crashes are lost.
- `--failures` is an upper bound: none happens after the run is over, or while the whole group is down.
- For `--patience`, progress is an entry acknowledged, or a reader starting to fence, starting on an
  entry, or finding the end.
- A crashed reader doesn't come back, so at least one reader has to be left.
