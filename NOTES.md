# Notes

## Rules that must always hold
1. An entry that the writer acknowledged is in the sealed log, even if it was acknowledged after the
   seal.
2. The sealed log has no holes: each of its entries is on at least `--acks` of the nodes that the
   record names for it, exactly as it was written. That holds wherever a repair stops. Without
   a repair, it may never reach all `--copies` of them.
3. A timeout never counts as proof that an entry is absent. If too few nodes answer, the log stays
   unsealed.
4. All readers agree on the last entry, however many recover at once. Only the repairer changes a
   sealed record, and only the groups of its ranges: never its length, its sealer or where a range
   starts.
5. A node that has answered a reader or the repairer never takes another write from the writer.
6. A copy that a node has stored is never lost or changed. A failed node only goes silent, and keeps
   its entries and its fence.
7. A run that's over a cap is refused before anything is simulated, and no run is refused for a size
   within the caps. README.md lists them.
8. The repairer puts a node in the record only once that node holds every entry that it's named for
   there. So a range that starts before `--repair-from` moves once its spare holds the earlier
   entries that its place is for, and stays if one of those can't be read.
9. The repairer reads an entry only from a node that the record names for it, and never copies one
   that's past the end.
10. A repair's report and exit code tell the truth about the entries from `--repair-from` on,
    wherever it stops.
11. A run with `--repair-from 0` prints what it does without that option.
12. Every run ends, and the reason that's given for an unsealed log is true.
13. At a `--patience` of a second or more, dead spares, however many, never stop a seal while a live
    spare is left. They do cost time, in which `--failures` may take down more of the last group. A
    node in the record's last group is no longer a spare, even if it was dead when the writer swapped
    it in. If too many of those share a stripe, rule 3 wins, and the log stays unsealed.
14. If `--lost-after` is at least a second under `--patience`, dead spares, however many, never keep a
    range from moving to a live one.

## Other rules that a user would notice
- The metadata store is one reliable record with compare-and-set. Only the messages to and from it
  are lost, repeated and delayed.
- A reader fences every stripe of the last group before it searches, even where that holds up the
  seal.
- An entry that was never acknowledged may end up in the sealed log or not. Copies past the end stay
  on their nodes, and are no part of the log.
- The writer never seals its own log, and stops for good at the first sign of a reader.
- The writer takes an entry every 5 ms, with at most 8 unacknowledged.
- Readers start when the writer crashes or stalls, or has acknowledged nothing for a second. So under
  heavy faults, a run can write fewer entries than `--entries`.
- Clients repeat unanswered requests every 25 ms. A node is swapped out at its third timeout with no
  answer in between, and goes to the back of the spares. With no spare, the client keeps asking.
- That goes for a node whose entries were acknowledged without it too. The writer repeats just the
  latest of those, until the node answers anything.
- Packet loss may swap out a healthy node in the same way, at its third timeout.
- A reader may swap nodes to restore an entry. Only the winning reader's swaps reach the record.
- The spares that a reader skips to after eight are those above the last group's highest node. It comes
  back to the rest once those have run out.
- A range in the placement can have no entries, if the log ends where a swap began.
- A packet takes 1 to 10 ms. Whatever `--loss` is, 3% of those that aren't lost are slow and take 10
  to 100 ms, and 2% arrive again.
- About half of the requests that a client has on their way when it crashes are lost.
- `--failures` is an upper bound: none happens after the run is over, or while the whole group is down.
- For `--patience`, progress is an entry acknowledged, or a reader starting to fence, starting on an
  entry, or finding the end. It's also the writer or a reader swapping in a spare that's down, if
  another of its spares is up. That doesn't put off the readers' start.
- A crashed reader doesn't come back, so at least one reader has to be left.
- An empty line parts the story from the rest. A run with no story starts with the map or the
  placement. Trace lines count as story.
- If `--patience` ends a sealed run, the repair starts at that moment. The writer and the readers do
  nothing more, and their packets that were on their way never arrive.
- The repairer takes no copy on trust, so it waits for a silent node that holds all its entries, too,
  if any of them is from `--repair-from` on.
- It sends a node only a fence until that node answers, and again while it's lost. Any other node is
  asked about at most 64 entries at a time, or fewer while it's asking over 512 nodes.
- While over 64 nodes are lost, one that has been lost for a second is only asked about once a second
  from then on, until it answers. It doesn't count toward the 512.
- The repairer finds nodes lost, picks spares and proposes a move at its 25 ms timeouts, one range at a
  time. So a node is lost up to 50 ms after `--lost-after`, and never sooner.
- A spare isn't asked until it's picked, unless some range has passed over a lost one. Then the repairer
  asks the lowest-numbered nodes, over twice as many at each timeout, until `--group` of them answer.
  So dead spares, however many, hold up a move for about twice `--lost-after` at most.
- The repairer still needs a lost node that's named for an entry from `--repair-from` on, or for an
  earlier one that a planned move takes to a spare, or that a range would take as a spare if it
  answered. While there is one, only `--patience` ends the repair.
- A lost node that answers keeps its place, unless the move has been proposed already.
- A spare is given the entries that can be read, even if their range can't move. Copies stay on a
  spare that's never used, and the map shows them.
- A range can move more than once. If it ends on its group at the seal, it gets no "moved from" line.
- A `--lost-after` or `--repair-from` that's out of range is refused even without `--repair`.
- `--repair-from` has no cap, but a number that's too long to read, from 2^63 on, is out of range.
