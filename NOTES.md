# Notes

## Rules that must always hold
1. An entry that the writer acknowledged is in the sealed log, even if it was acknowledged after the
   seal.
2. The sealed log has no holes: each of its entries is on at least `--acks` of the nodes that the
   record names for it, exactly as it was written. That holds wherever a repair stops.
3. A timeout never counts as proof that an entry is absent. If too few nodes answer, the log stays
   unsealed.
4. All readers agree on the last entry, however many recover at once.
5. Only the repairer changes a sealed record, and never its length, its sealer or where a range starts.
   It puts a node in a range's group only once that node holds every entry that it's named for there,
   even those before `--repair-from`.
6. The repairer reads an entry only from a node that the record names for it, and never copies one
   that's past the end.
7. A node that has answered a reader or the repairer never takes another write from the writer.
8. A copy that a node has stored is never lost or changed. A failed node only goes silent, and keeps
   its entries and its fence.
9. A run that's over a cap is refused before anything is simulated, and no run is refused for a size
   within the caps. README.md lists them.
10. Every run ends, and tells the truth wherever it stops. That covers the reason for an unsealed log,
    and a repair's report and exit code for the entries from `--repair-from` on.
11. While a live spare is left, dead ones, however many, never stop a seal if `--patience` is a second
    or more, or a move if it's at least a second over `--lost-after`. They do cost time, in which
    `--failures` may take down more of the last group. A dead node that the writer swapped into that
    group is no longer a spare, so there rule 3 wins.

## Other rules that a user would notice

### Faults
- A packet takes 1 to 10 ms. Whatever `--loss` is, 3% of those that aren't lost are slow and take 10
  to 100 ms, and 2% arrive again. That goes for the store's packets too.
- About half of the requests that a client has on their way when it crashes are lost.
- A crashed reader doesn't come back, so at least one reader has to be left.
- `--failures` is an upper bound: none happens after the run is over, or while the whole group is down.

### Writing and sealing
- A node is swapped out at its third timeout with no answer in between, even if it's healthy and only
  its packets were lost. It goes to the back of the spares. With no spare, the client keeps asking.
- That goes for a node whose entries were acknowledged without it too. The writer repeats just the
  latest of those, until the node answers anything.
- Readers start when the writer crashes or stalls, or has acknowledged nothing for a second. So under
  heavy faults, a run can write fewer entries than `--entries`.
- A reader tries the lowest-numbered spares first. After eight, it skips to those above the last
  group's highest node, and comes back to the rest once those have run out. Only the winning reader's
  swaps reach the record.
- An entry that was never acknowledged may end up in the sealed log or not. Copies past the end stay
  on their nodes, and are no part of the log.
- A range in the placement can have no entries, if the log ends where a swap began.
- For `--patience`, progress is an entry acknowledged, or a reader starting to fence, starting on an
  entry, or finding the end. It's also the writer or a reader swapping in a spare that's down, if
  another of its spares is up. That doesn't put off the readers' start.

### Repairing
- If `--patience` ends a sealed run, the repair starts at that moment. The writer and the readers do
  nothing more, and their packets that were on their way never arrive.
- The repairer takes no copy on trust. It needs each node that's named for an entry from
  `--repair-from` on, even a silent one that holds them all. It also needs a lost node that's named for
  an earlier entry that a planned move takes to a spare, or that a range would take as a spare if it
  answered. While it needs a lost node, only `--patience` ends the repair.
- It sends a node only a fence until that node answers, and again while it's lost. Any other node is
  asked about at most 64 entries at a time, or fewer while it's asking over 512 nodes.
- While over 64 nodes are lost, one that has been lost for a second is only asked about once a second
  from then on, until it answers. It doesn't count toward the 512.
- The repairer finds nodes lost, picks spares and proposes a move at its 25 ms timeouts, one range at a
  time. So a node is lost up to 50 ms after `--lost-after`, and never sooner.
- A spare isn't asked until it's picked, unless some range has passed over a lost one. Then the repairer
  asks the lowest-numbered nodes, over twice as many at each timeout, until `--group` of them answer.
  So dead spares, however many, hold up a move for about twice `--lost-after` at most.
- A lost node that answers keeps its place, unless the move has been proposed already.
- A spare is given the entries that can be read, even if their range can't move. Copies stay on a
  spare that's never used, and the map shows them.
- A range can move more than once. If it ends on its group at the seal, it gets no "moved from" line.

### Options and output
- A `--lost-after` or `--repair-from` that's out of range is refused even without `--repair`.
  `--repair-from` has no cap, but a number from 2^63 on is too long to read, and so is out of range.
- The timed lines, which include a trace's, are the story. An empty line parts it from the rest, and a
  run with no story starts with the map or the placement.
