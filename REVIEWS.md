# Reviews

## 2027-01-07, at 9e80272

Two bugs, both in the repair. Neither loses an entry or prints anything false.

### What I tried
- 30,000 random runs, each without a repair and with one from a drawn entry. They had groups of 1 to 9,
  any quorums, up to 75% loss, stalls, crashed readers, and short and long times. A checker of my own
  read the output, and found no hole, lost acknowledgment, disagreement, changed copy, needless move,
  or false report or exit code.
- 1,500 traced repairs with `--repair-from 0` print just what the build before the ticket does. In
  1,000 repairs from a range's first entry, no earlier entry was read or copied.
- Tail repairs against whole repairs of the same run, with many dead nodes or a long `--lost-after`.
- Odd, repeated and huge option values, and about 50 large runs, with up to a million entries, nodes or
  failures.

### Bugs
**1. `--repair-from` leaves a tail short that the whole repair restores.**

    sealog --seed 5 --outage 1h --lost-after 30s --repair --repair-from 33

- Right answer: entries 33-59 move to nodes 5 1 4 3, with 0 short after and exit code 0. The ticket says
  that from N on it "moves ranges off lost nodes as it does today", and without `--repair-from` this
  run makes that move and exits with 0. Entry 33 starts its range, every entry can be read, and spares
  5, 6 and 7 are up, so README.md's one exception doesn't apply.
- What it did: it moved nothing, printed `Repair from entry 33: 21 short before, 20 short after`, and
  exited with 3. With `--patience 5m` it succeeds.
- Of seeds 1 to 400 with these options, the whole repair restored the last range in 312. A repair from
  that range's first entry failed in 78 of those.
- It happens at the default `--lost-after` and `--patience` too. `--seed 2 --nodes 60 --group 10
  --copies 5 --acks 3 --entries 1000 --failures 35 --outage 1h --repair` restores entries 966-999, and
  with `--repair-from 966` it leaves 17 of them short.
- NOTES.md says that a dead spare "can take another `--lost-after` to be lost". Nothing says that
  asking for less of a repair can make it fail.

**2. A repair after thousands of failures takes minutes.**

    sealog --entries 100000 --nodes 20000 --failures 10000 --outage 1h --repair

- Right answer: the same report in seconds. It's well within the caps, and takes 0.7 s and 47 MB without
  `--repair`. README.md gives 8 seconds for repairing ten times as many entries. It warns of many lost
  nodes only with a long patience, and this has the default.
- What it did: it took 455 s and 2.3 GB, to move 6 ranges. With `--patience 3s` it still took 174 s.
  With 2500 failures it takes 5 s, and with 5000 it takes 75 s.
- `--entries 1000000 --nodes 100000 --failures 20000 --outage 24h --repair` had passed 5 GB after 30 s,
  when I stopped it.

### For the owner to decide
I tried each of these, and don't count them as bugs.
- **An old entry that can't be read can still fail a tail's repair,** which is what the ticket set out
  to end. `--seed 12 --entries 30 --readers 1 --outage 1h --repair --repair-from 26` exits with 3 because
  of entry 3. Its report says "1 short, 0 unreadable", with no hint of why. This is the open question in
  NOTES.md.
- **A sealed log can have an entry that no running node holds, with no warning.** `--seed 12 --entries
  30 --readers 1 --outage 1h` exits with 0, though acknowledged entry 3 is only on dead nodes 0 and 1.
  Only `--repair` reports it.
- **A `--lost-after` that's well over `--patience` is accepted, and then nothing moves.** `--seed 5
  --outage 1h --repair --lost-after 2m` exits with 3, and doesn't say that its patience ran out.
- **With `--acks 1`, one dead node of the last group stops the seal,** as README.md says. `--acks 1
  --failures 1 --outage 1h` exits with 1.
- **Some runs within the caps are very costly.** README.md's `--nodes 20000 --group 10000 --entries
  100000 --loss 30` does take 2.4 GB. It doesn't list `--nodes 10000 --group 10000 --failures 1000000`,
  which takes 70 to 90 s to write 17 entries.

## 2027-01-07, a second review, at b802394

Two more bugs, both outside the repair. Neither loses an entry or gives a wrong length. The code is
the same as in the review above, so its two bugs are still open.

### What I tried
- 8,000 random traced runs, read packet by packet by a checker of my own. The map always matched the
  disks that the trace implies, and `--trace` never changed a run. Nothing reached a dead node or a
  crashed client, no earlier packet arrived during a repair, and the repairer sent a node only fences
  until it answered. Every log was sealed if each stripe had enough nodes up to fence, deny and restore,
  and no repair left an entry short with every node up.
- About 1,400 runs with tens to over a thousand failures, to see whether recovery gets past them.
- About 50 large runs, mostly with few failures but many swaps, from packet loss or a lack of spares.
- The longest and shortest times that can be given, and a full, closed or cut-off output.

### Bugs
**1. After many failures, a log stays unsealed though enough nodes answer.**

    sealog --seed 14 --nodes 20000 --group 10000 --copies 5 --acks 5 --entries 10000 \
      --failures 1400 --outage 1h --loss 0

- Right answer: sealed, with exit code 0. README.md says that "the log does get sealed when enough nodes
  answer". No packet is lost, the readers finish fencing, and four nodes return entry 9995. Its fifth
  is dead, but over 9,000 spares are up.
- What it did: it exited with 1, and printed `Not sealed: the readers heard too little to tell where the
  log ends`. The trace shows reader 0 offering entry 9995 to 800 dead spares, one after another, until
  `--patience` ran out. They're nodes that the writer had already swapped out, though NOTES.md says that
  such a node "goes to the back of the spares". With `--patience 10m` it seals, after 65 s of searching.
- Seed 15 does the same. It takes about 800 such nodes at the default patience, and fewer at a shorter
  one: `--seed 5 --nodes 3000 --group 1500 --copies 5 --acks 5 --entries 1500 --failures 250 --outage 1h
  --loss 0 --patience 10s` isn't sealed either. I saw it only in large groups, with `--acks` equal to
  `--copies`, and no loss.

**2. A long run on a small, lossy cluster takes minutes, even without `--repair`.**

    sealog --entries 1000000 --nodes 20 --group 10 --loss 30 --failures 5 --outage 24h

- Right answer: the same output in seconds. README.md gives about 3 seconds for a million entries, and
  a plain million took 4.5 s here. Its warning about heavy loss is for a group of 10000, and about memory.
- What it did: it took 154 s. With `--repair` I stopped it at 450 s, with two other runs beside it.
- The time grows with the square of the entries. Without the last two options, 250,000 entries take 3 s,
  500,000 take 12 s, and a million take 54 s, or 82 s with `--repair`. Memory stays under 750 MB.
- Unlike bug 2 of the review above, it needs no repair, and only a handful of failures.

### For the owner to decide
I tried each of these, and don't count them as bugs.
- **A log that can't be sealed for lack of a spare is blamed on what the readers heard.** `--nodes 4
  --acks 3 --failures 1 --outage 1h` says that they "heard too little to tell where the log ends". They
  found the next entry, but have nowhere to put its third copy. Only `--trace` shows that.
- **A stuck repair of a log with many ranges is costly with a long patience.** `--entries 1000000
  --nodes 5 --outage 1000h --repair` has two lost nodes and takes 15 s. With `--patience 24h` it takes
  259 s to print the same report. That's 10 s for each hour, where README.md gives 0.1 s for a stuck
  run, and 7 s with 200 lost nodes.
- **A repair at the cap can take three times as long as README.md's 30 seconds.** `--entries 100000
  --nodes 200 --group 100 --copies 100 --acks 51 --failures 1 --outage 1h --repair` took 91 s and 1.9 GB.
  This machine took about 1.6 times README.md's figures for a plain million entries and their repair.
- **Many readers with a long patience are as costly as README.md says.** `--loss 100 --readers 1000
  --patience 1h` took 43 s, so the 24h that's allowed would take about 17 minutes.

## 2027-01-07, after the ticket "Get past dead spares"

All four bugs above are fixed, and so is the reason for a log that has no spare. README.md now warns of a
`--lost-after` that's over `--patience`, and NOTES.md has the old entry that can't be read as a rule. The
stuck repair with `--patience 24h` takes 10 s. The other points for the owner stand.
