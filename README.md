# sealog

A messaging system can write its log quickly by spreading each entry over a few of many storage nodes.
If the writer then seems to have crashed, several readers may race to find where the log ends. They
have to agree, and they mustn't drop an entry that the writer has acknowledged as safe.

sealog simulates that race, on a network that loses, repeats, delays and reorders packets. It prints
what happened, where the entries are and how long the log is. It can also simulate a repair of the
copies that the log is left short of. The rules that keep the log safe are [proved](#whats-proved), and
the rest of the program is [tested](#whats-only-tested).

## How it works

The writer uses only some of the nodes at a time. Those are its **group**, and the others are
**spares**. It sends each entry to `--copies` nodes of the group, which are that entry's **stripe**.
Each stripe starts one place further round the group, so with nodes 0 1 2 3 and three copies, entry 0
goes to nodes 0 1 2 and entry 1 goes to nodes 1 2 3. The writer takes an entry every 5 ms, and
acknowledges entries in order, once `--acks` nodes of the stripe have them.

An unanswered request is repeated at a timeout every 25 ms. If a node stays silent for three timeouts,
the writer **swaps** a spare into its place. That starts a new **range**, which is a run of entries that
share one group. The list of ranges and their groups is the **placement**. It's kept in a versioned
**record**, in a store that only takes a change if it follows the current version. The writer saves a
swap there before it acknowledges anything more.

When the writer seems dead, each reader does four things:

1. It marks the record as recovering, so that the writer can't swap any more.
2. It **fences** the nodes of the last group, which tells them to refuse the writer from then on. It
   waits until no stripe has enough unfenced nodes to acknowledge an entry.
3. It reads forward, and restores each entry that it finds to `--acks` nodes, swapping in a spare for
   one that stays silent. It stops at the first entry that more than `copies - acks` nodes deny having.
   A read fences its node too.
4. It proposes to **seal** the log, which fixes its length in the record. The store takes only the first
   seal, and every reader accepts that one.

## Running it

Build the program, and run it with a seed:

    stet build -o tmp/sealog
    tmp/sealog --seed 25

In this run, two readers find different ends, and all three accept the one that was saved first:

       136 ms  node 0 goes down
       210 ms  writer saves version 1: entries from 32 go to nodes 4 1 2 3
       315 ms  writer crashes
       315 ms  the writer seems dead
       345 ms  reader 0 saves version 2: recovering
       347 ms  reader 0 fences the last group
       354 ms  reader 1 fences the last group
       361 ms  reader 0 searches from entry 58
       364 ms  reader 1 searches from entry 58
       365 ms  reader 2 fences the last group
       374 ms  reader 2 searches from entry 56
       395 ms  reader 1 restored 1 entry, and proposes length 59
       399 ms  reader 1 saves version 3: sealed at length 59
       402 ms  node 4 goes down
       402 ms  reader 1 accepts length 59
       413 ms  reader 2 accepts length 59
       416 ms  reader 0 restored 2 entries, and proposes length 60
       421 ms  reader 0 accepts length 59

    Placement, from version 3 of the record:
      entries 0-31   nodes 0 1 2 3
      entries 32-58  nodes 4 1 2 3

    Writer: 60 written, 58 acknowledged
    Reader 0: the last entry is 58
    Reader 1: the last entry is 58
    Reader 2: the last entry is 58
    Final length: 59, sealed by reader 1

The same options always give the same run, and `--help` lists them all. Here are some more to try:

    tmp/sealog --seed 3 --writer stall            # The writer wasn't dead, and is fenced out.
    tmp/sealog --seed 7 --entries 6 --map         # A map shows which nodes hold each entry.
    tmp/sealog --entries 1 --readers 1 --trace    # A trace shows every packet.
    tmp/sealog --seed 2 --failures 4 --outage 1h  # Too few nodes answer, so nobody seals.

The program exits with 0 if the log was sealed, 1 if it wasn't, 2 if an option is wrong, and 3 if a
repair left an entry short. The runtime exits with 101 for a panic or lost output, 102 if it's refused
memory, and 141 for a closed pipe.

A run ends once everyone has finished, or nobody has made progress for `--patience`. If the log isn't
sealed by then, the last line gives the first of these reasons that's true:

1. No reader marked the record as recovering.
2. A reader found the end, but no seal reached the store.
3. A reader that hasn't crashed found an entry, but too few nodes confirmed a copy of it. If several
   did, the line names the highest entry.
4. The readers heard too little to tell where the log ends.

## Repairing the sealed log

A seal only needs `--acks` copies of each entry, and some of those may be on dead nodes. With
`--repair`, the run is the same up to where it would have ended, and then one repairer restores the
missing copies and moves ranges off the dead nodes. An unsealed run prints and exits as it does without
`--repair`. In this run, nodes 0 and 1 stay down:

    tmp/sealog --seed 12 --entries 30 --readers 1 --outage 1h --repair

Its output ends like this:

    Placement, from version 3 of the record:
      entries 0-26   nodes 0 1 2 3
      entries 27-28  nodes 4 5 2 3

    Writer: 30 written, 25 acknowledged
    Reader 0: the last entry is 28
    Final length: 29, sealed by reader 0
    Repair: 29 short before, 27 short after
      entries 0-26: 27 short, 1 unreadable
      entries 27-28: moved from nodes 4 1 2 3

An entry is **short** if fewer than `--copies` of the nodes that the record names for it are up and hold
it, and **unreadable** if none is. The counts are from the repair's start and end. A range that moved
gets a line with its group at the seal, and one that's still short gets a line of counts. The run exits
with 3 if any entry is short afterwards, and else with 0.

The placement and the map show the state after the repair, and the map marks the repairer's copies
`c`. The timed lines gain only nodes coming back. With `--trace`, they also show the packets and saves
of "repairer".

Like a reader, the repairer learns only by messages over the faulty network, and fences the nodes that
it reaches. No new failure starts, but nodes come back as usual. It follows these rules:

- It gives each sealed entry to each of its `--copies` nodes that lacks it, reading from a node that
  the record names for that entry. Entries past the end are never copied.
- A node is **lost** once it has been asked for `--lost-after` without answering, and until it answers.
  The repairer keeps asking those that it still needs.
- In each range, a lost node that's named for any of its entries gives its place to the
  lowest-numbered spare that isn't lost. Places are filled from the left. If the spares run out, the
  other lost nodes stay.
- A range moves whole, in one new version of the record, once each of its entries is on all of its new
  nodes, apart from lost ones that stay. Ranges are never merged, and empty ones never move.
- An entry that can't be read keeps its own range from moving, and holds up no other work.
- It goes on until nothing is left to do, or `--patience`, counted afresh, runs out. Progress is
  learning of another copy, picking a spare that has never answered, or moving a range.

`--lost-after` is 2s by default, has to be more than 0s, and has no effect without `--repair`. If it's
at least a second under `--patience`, dead spares don't keep a range from moving to a live one. If it's
over `--patience`, the repair may end before any node is lost, and then nothing moves.

### Repairing only the tail

`--repair-from N` starts the repair at entry N. It's 0 by default, can't be negative, and has no effect
without `--repair`. With `--repair-from 27`, the run above exits with 0, and its report says where it
began:

    Repair from entry 27: 2 short before, 0 short after
      entries 27-28: moved from nodes 4 1 2 3

- The repairer doesn't read, copy or wait for the entries before N, with the one exception below.
- A lost node gives up its place in a range only if it's named there for an entry from N on. So a
  range that ends before N stays where it is.
- The report counts only the entries from N on, and the run exits with 3 only if one of those is short
  afterwards. If N is past the last entry, both counts are 0.
- The placement and the map still show the whole log, and the report names ranges as the placement
  does.

The exception is a range that starts before N and has to move. It moves whole, and the log could get a
hole if the record named a spare for entries that it lacks. So the repairer first reads the earlier
entries that the spare's place is for, and gives them to the spare alone. That can take about as long
as repairing the whole range. If one of them can't be read, the range stays, and its entries from N on
that name the lost node stay short. The run above does that with `--repair-from 26`.

## Limits

### When the log stays unsealed

A reader never takes silence as proof, so it can't seal the log while too many nodes of one stripe of
the last group are down. Dead spares don't use up a `--patience` of a second or more while a live one is
left, but a spare can only take a copy. It can't stand in for a dead node when a reader fences or reads.

With `--acks 1`, any one node could acknowledge an entry, so a reader has to fence every node of the
last group. One node that's down holds up the seal until it's back, or `--patience` runs out:

    tmp/sealog --acks 1 --failures 1 --outage 1h

The writer doesn't check that a spare is up before it saves the swap. If that leaves too many dead nodes
in one stripe of the last group, the log stays unsealed, even though a live spare is left:

    tmp/sealog --seed 1040 --nodes 6 --entries 120 --readers 1 --failures 2 --outage 1h --loss 25 --patience 5s

### How large a run can be

| What | At most |
|-|-|
| `--nodes`, `--entries`, `--failures` | 1000000 each |
| `--group` | 10000 |
| `--readers` | 1000 |
| `--copies` | 100 |
| `--patience`, `--lost-after` | 24h each |
| `--entries` times `--copies` | 10000000 |
| `--entries` times `--nodes`, only with `--map` | 10000000 |

A run that's over a cap is refused before it starts, with exit code 2 and a line that names the cap.
The caps are on the options as given, so a stalled writer may still write past `--entries`.

### What a run costs

Everything is in memory. A million entries take about 3 seconds and 400 MB, or 9 seconds and 700 MB
with a repair of one lost node. Repairing just the last thousand entries adds next to nothing, unless a
long range has to move for them. A run that's stuck simulates every retry, at 0.1 to 0.3 seconds for
each hour of `--patience`.

At the cap on `--entries` times `--copies`, a run takes about 10 seconds and 1.1 GB with 10 copies, and
20 to 25 seconds and 1.5 GB with 100. With a repair of one lost node, it takes about 40 seconds and
1.7 GB with 10 copies. With 100, as in `--entries 100000 --nodes 200 --group 100 --copies 100 --acks 51
--failures 1 --outage 1h --repair`, it takes 60 to 70 seconds and 1.9 GB.

In a small group, many ranges or failures add little. With `--nodes 20 --group 10 --loss 30`, a million
entries make over 100,000 ranges, and take about 6 seconds, or 20 with `--repair`. Repairing 100,000
entries after 10,000 failures takes about 2 seconds.

Some mixes are costly though they're within the caps:

- Many failures in a large group are slow, however few the entries. `--nodes 10000 --group 10000
  --failures 1000000` takes 80 to 90 seconds and 40 MB to write 17 entries.
- So are many readers of a large group. `--nodes 10000 --group 10000 --readers 1000` takes about 50
  seconds and 1.2 GB.
- Many readers make a stuck run slow. `--loss 100 --readers 1000` takes about 40 seconds for each hour
  of `--patience`.
- Heavy loss in a large group takes memory. `--nodes 20000 --group 10000 --entries 100000 --loss 30`
  takes about 10 seconds and 2.4 GB, and a million entries can use up the machine's memory.
- A repair of many copies in a large group is slow. `--nodes 12000 --group 10000 --entries 1000000
  --copies 10 --repair` takes about a minute and 2 GB.
- A stuck repair with 10,000 lost nodes takes about 10 seconds for each hour of `--patience`, and one
  with 60 takes about 2.
- A dead node is asked every 25 ms until it's lost, so 10,000 of them take about 7 seconds for each
  minute of `--lost-after`.

## What's proved

These hold for any number of nodes and readers, any `--copies` and `--acks`, and any order of
deliveries, losses, repeats and timeouts. Most are stated in src/guarantees.stet, and the rest in
src/cluster.stet and src/writer.stet.

- The sealed log includes every acknowledged entry, even one that's acknowledged after the seal.
- It has no holes, wherever a repair stops. Each of its entries is stored, exactly as it was written,
  on at least `--acks` of the nodes that the record names for it. Before the seal, the same goes for
  each acknowledged entry.
- A timeout never counts as proof that an entry is absent. The log only ends at an entry that the
  writer can never get acknowledged: of the nodes that the writer's last saved placement names for
  it, more than `copies - acks` are fenced and never took it from the writer.
- Every reader that learns of a seal learns the one in the record.
- Only the repairer changes a sealed record, and never its length, its sealer or where a range starts.
  It names a new node for an entry only once that node holds the entry, whatever `--repair-from` is.
- A node is fenced by the time that it sends any answer to a reader or the repairer, and no later
  event unfences it. Whatever the writer then sends it is refused, and changes no disk.
- No event loses or changes a copy that a node has stored.
- The writer never proposes a seal. Once it hears a refusal, or sees a record that isn't open, it
  sends and acknowledges nothing more.

Two rules of the simulator are proved too, in src/simulation.stet:

- The writer never has more than 8 entries unacknowledged.
- No run starts with options that are over a cap. That doesn't limit its time or memory, or how far a
  stalled writer goes past `--entries`.

### Where the proofs stop

- They count the copies on nodes that are down. So a sealed log with no holes can still have an entry
  that can't be read until a node comes back.
- They're about the simulated cluster. It has no event in which a disk or the store fails, or a
  packet is altered, so they say nothing of those.
- They say that nothing wrong happens, and not that anything gets done. A cluster that never sealed
  its log, or never repaired it, would keep them all.
- They don't rule out a panic, which would end the run.
- They end at the cluster's state, and don't cover how options are read or what's printed.

## What's only tested

The tests check the following, on fixed runs and on runs with drawn options.

- The log does get sealed when enough nodes answer, and nothing panics. After every event of these
  runs, an independent audit of the disks and packets also checks each rule about them that NOTES.md
  says must always hold.
- Dead spares don't stop a seal or a move, and a run with no live spare ends. Drawn runs have up to 200
  dead spares and the least patience that's promised to be enough. Fixed ones have more.
- Fencing waits for every stripe, and a silent node is swapped out at its third timeout, under any
  `--copies` and `--acks`. The proved rules don't depend on either, and allow a writer that never swaps.
- What's printed is true. Tests read back the placement, the map, the totals, the saves, the accepted
  lengths and the reason for an unsealed log, and compare them with the record, the disks and the
  readers. They include runs that are picked for rare endings, such as a reader's swap or an empty
  range. The other lines and the trace's words are checked on fixed cases, or as part of the faults
  below. An empty line only ever parts two blocks.
- A repair restores every copy if the nodes come back, even where it takes slow ones for lost. With
  nodes dead for good, its placement, its count of versions and its working copies match a plain
  model's. The audit checks that it reads only from named nodes, copies nothing past the end, and moves
  one range in each version, never an empty one.
- A repair leaves the run before it as it was, and finds a node lost at the right time. Its lines, its
  map and its exit code are true, wherever `--patience` stops it.
- The same holds for a repair from any entry. With nodes dead for good, its trace shows that an earlier
  entry is only touched for a spare, and it ends by itself once the tail is whole.
- No run is refused for a size within the caps, and a refusal and `--help` name the right cap. Tests
  draw sizes at, below and just over each cap, and run the built program at each one.
- The faults are as promised. That covers the shares of packets that are lost, slow and repeated, the
  length of an outage, that a crashed or stalled client does nothing, and that readers crash in every
  step of a recovery. The shares are measured on fixed seeds, to within four standard deviations.
- The writer takes its entries, requests are repeated, the readers start, and `--patience` ends a run or
  a repair, each at the right time.
- A million entries are repaired in seconds, hundreds of swaps in a large group add little time, and a
  reader needs no memory for the spares that it doesn't use. Eight times the entries or failures take
  about eight times as long, with tens of thousands of ranges or lost nodes.

## What's checked at run time

- The options are checked before the run starts, and those that are wrong or over a cap exit with 2.
- A few conditions inside the program are left as guards, such as that a spare isn't already in the
  group that it joins. If one failed, the run would stop with a panic.

## Finding your way in the code

The rules for each role are in src/storage.stet, src/metadata.stet, src/writer.stet, src/reader.stet
and src/repairer.stet. src/cluster.stet connects them, src/simulation.stet chooses what happens when,
and src/patience.stet says what counts as progress. NOTES.md has the finer rules.

A module's own tests are beside it. Those in src/runs try whole simulations, those in src/command check
what the command prints, and the scripts in test/ run and time the built program. These two commands
check everything:

    stet prove --thorough
    stet test --thorough --scripts
