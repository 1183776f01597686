# Reviews

## 2027-01-07, at 9e80272

Two bugs, both in the repair. Neither loses an entry or prints anything false.

### What I tried
- 30,000 random runs, each without a repair and with one from a drawn entry. They had groups of 1 to 9,
  any quorums, up to 75% loss, stalls, crashed readers, and short and long times. A checker of my own
  read the output, and found no hole, lost acknowledgment, disagreement, changed copy, needless move,
  or false report or exit code.
- 1,500 traced repairs with `--repair-from 0` print just what the build before the ticket does. In
  1,000 repairs from a range's first entry, no earlier entry was read or copied.
- Tail repairs against whole repairs of the same run, with many dead nodes or a long `--lost-after`.
- Odd, repeated and huge option values, and about 50 large runs, with up to a million entries, nodes or
  failures.

### Bugs
**1. `--repair-from` leaves a tail short that the whole repair restores.**

    sealog --seed 5 --outage 1h --lost-after 30s --repair --repair-from 33

- Right answer: entries 33-59 move to nodes 5 1 4 3, with 0 short after and exit code 0. The ticket says
  that from N on it "moves ranges off lost nodes as it does today", and without `--repair-from` this
  run makes that move and exits with 0. Entry 33 starts its range, every entry can be read, and spares
  5, 6 and 7 are up, so README.md's one exception doesn't apply.
- What it did: it moved nothing, printed `Repair from entry 33: 21 short before, 20 short after`, and
  exited with 3. With `--patience 5m` it succeeds.
- Of seeds 1 to 400 with these options, the whole repair restored the last range in 312. A repair from
  that range's first entry failed in 78 of those.
- It happens at the default `--lost-after` and `--patience` too. `--seed 2 --nodes 60 --group 10
  --copies 5 --acks 3 --entries 1000 --failures 35 --outage 1h --repair` restores entries 966-999, and
  with `--repair-from 966` it leaves 17 of them short.
- NOTES.md says that a dead spare "can take another `--lost-after` to be lost". Nothing says that
  asking for less of a repair can make it fail.

**2. A repair after thousands of failures takes minutes.**

    sealog --entries 100000 --nodes 20000 --failures 10000 --outage 1h --repair

- Right answer: the same report in seconds. It's well within the caps, and takes 0.7 s and 47 MB without
  `--repair`. README.md gives 8 seconds for repairing ten times as many entries. It warns of many lost
  nodes only with a long patience, and this has the default.
- What it did: it took 455 s and 2.3 GB, to move 6 ranges. With `--patience 3s` it still took 174 s.
  With 2500 failures it takes 5 s, and with 5000 it takes 75 s.
- `--entries 1000000 --nodes 100000 --failures 20000 --outage 24h --repair` had passed 5 GB after 30 s,
  when I stopped it.

### For the owner to decide
I tried each of these, and don't count them as bugs.
- **An old entry that can't be read can still fail a tail's repair,** which is what the ticket set out
  to end. `--seed 12 --entries 30 --readers 1 --outage 1h --repair --repair-from 26` exits with 3 because
  of entry 3. Its report says "1 short, 0 unreadable", with no hint of why. This is the open question in
  NOTES.md.
- **A sealed log can have an entry that no running node holds, with no warning.** `--seed 12 --entries
  30 --readers 1 --outage 1h` exits with 0, though acknowledged entry 3 is only on dead nodes 0 and 1.
  Only `--repair` reports it.
- **A `--lost-after` that's well over `--patience` is accepted, and then nothing moves.** `--seed 5
  --outage 1h --repair --lost-after 2m` exits with 3, and doesn't say that its patience ran out.
- **With `--acks 1`, one dead node of the last group stops the seal,** as README.md says. `--acks 1
  --failures 1 --outage 1h` exits with 1.
- **Some runs within the caps are very costly.** README.md's `--nodes 20000 --group 10000 --entries
  100000 --loss 30` does take 2.4 GB. It doesn't list `--nodes 10000 --group 10000 --failures 1000000`,
  which takes 70 to 90 s to write 17 entries.
