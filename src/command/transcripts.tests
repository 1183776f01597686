// Whole runs of the command, each with all that it prints.
import server/scenarios { CommandResult, run_command }
import ../main { with_tool }

fn expect_transcript(arguments: Str, exit_code: u8, transcript: Str) {
  expect run_command(arguments) == CommandResult { exit_code, stdout: "{transcript}\n" }
}

test "a stalled writer goes on until it's fenced out, and a reader's swap is sealed"
    with scenarios {
  arguments = "--seed 3 --writer stall --entries 12 --readers 1"
  transcript = """
        55 ms  writer stalls
        55 ms  the writer seems dead
        79 ms  writer wakes
       116 ms  reader 0 saves version 1: recovering
       121 ms  reader 0 fences the last group
       124 ms  writer is fenced out, with 18 acknowledged
       135 ms  node 3 goes down
       135 ms  reader 0 searches from entry 18
       145 ms  node 1 goes down
       257 ms  reader 0 restored 2 entries, and proposes length 20
       259 ms  reader 0 saves version 2: sealed at length 20
       262 ms  reader 0 accepts length 20

    Placement, from version 2 of the record:
      entries 0-18  nodes 0 1 2 3
      entry 19      nodes 0 1 2 4

    Writer: 21 written, 18 acknowledged
    Reader 0: the last entry is 19
    Final length: 20, sealed by reader 0
    """
  with_tool(() => expect_transcript(arguments, 0, transcript))
}

test "a reader that crashes sees no seal, and the other seals the log" with scenarios {
  arguments = "--seed 132 --entries 12 --readers 2 --reader-crashes 1"
  transcript = """
        14 ms  node 2 goes down
        55 ms  writer crashes
        55 ms  the writer seems dead
       108 ms  reader 0 saves version 1: recovering
       110 ms  reader 1 fences the last group
       114 ms  reader 0 fences the last group
       125 ms  reader 1 searches from entry 9
       131 ms  reader 0 searches from entry 9
       138 ms  reader 0 crashes
       162 ms  reader 1 restored 1 entry, and proposes length 10
       166 ms  reader 1 saves version 2: sealed at length 10
       170 ms  reader 1 accepts length 10
       178 ms  node 1 goes down

    Placement, from version 2 of the record:
      entries 0-9  nodes 0 1 2 3

    Writer: 12 written, 9 acknowledged
    Reader 0: saw no seal
    Reader 1: the last entry is 9
    Final length: 10, sealed by reader 1
    """
  with_tool(() => expect_transcript(arguments, 0, transcript))
}

test "an empty log is fenced, searched and sealed like any other" with scenarios {
  arguments = "--entries 0 --readers 1"
  transcript = """
         0 ms  writer crashes
         0 ms  the writer seems dead
        53 ms  reader 0 saves version 1: recovering
        54 ms  reader 0 fences the last group
        67 ms  reader 0 searches from entry 0
        74 ms  reader 0 restored 0 entries, and proposes length 0
        78 ms  node 1 goes down
        81 ms  reader 0 saves version 2: sealed at length 0
        88 ms  reader 0 accepts length 0
       106 ms  node 0 goes down

    Placement, from version 2 of the record:
      no entries  nodes 0 1 2 3

    Writer: 0 written, 0 acknowledged
    Reader 0: the log is empty
    Final length: 0, sealed by reader 0
    """
  with_tool(() => expect_transcript(arguments, 0, transcript))
}

test "with --acks 1, the seal waits for a node of the last group to come back" with scenarios {
  arguments = "--acks 1 --failures 1 --outage 2s --readers 1"
  transcript = """
       295 ms  writer crashes
       295 ms  the writer seems dead
       317 ms  node 1 goes down
       372 ms  reader 0 saves version 1: recovering
       378 ms  reader 0 fences the last group
      2317 ms  node 1 comes back
      2346 ms  reader 0 searches from entry 58
      2433 ms  reader 0 restored 2 entries, and proposes length 60
      2437 ms  reader 0 saves version 2: sealed at length 60
      2440 ms  reader 0 accepts length 60

    Placement, from version 2 of the record:
      entries 0-59  nodes 0 1 2 3

    Writer: 60 written, 58 acknowledged
    Reader 0: the last entry is 59
    Final length: 60, sealed by reader 0
    """
  with_tool(() => expect_transcript(arguments, 0, transcript))
}

test "--patience can run out between a reader's proposal and its save" with scenarios {
  arguments = "--seed 198 --loss 20 --entries 0 --readers 1 --patience 50ms"
  transcript = """
         0 ms  writer crashes
         0 ms  the writer seems dead
        38 ms  reader 0 saves version 1: recovering
        40 ms  reader 0 fences the last group
        47 ms  reader 0 searches from entry 0
        81 ms  reader 0 restored 0 entries, and proposes length 0
        88 ms  node 0 goes down
       122 ms  node 3 goes down

    Placement, from version 1 of the record:
      entries from 0  nodes 0 1 2 3

    Writer: 0 written, 0 acknowledged
    Reader 0: saw no seal
    Not sealed: a reader found the end, but the run ended before a seal reached the store
    """
  with_tool(() => expect_transcript(arguments, 1, transcript))
}

test "a reader's swap of a dead spare is progress, even at a short --patience" with scenarios {
  arguments = "--seed 741 --entries 30 --readers 1 --acks 3 --failures 3 --outage 1h --loss 0"
    + " --patience 150ms"
  transcript = """
       115 ms  node 2 goes down
       175 ms  node 3 goes down
       183 ms  writer saves version 1: entries from 21 go to nodes 0 1 4 3
       195 ms  writer crashes
       195 ms  the writer seems dead
       240 ms  reader 0 saves version 2: recovering
       245 ms  reader 0 fences the last group
       254 ms  reader 0 searches from entry 21
       283 ms  node 0 goes down
       447 ms  reader 0 restored 1 entry, and proposes length 22
       450 ms  reader 0 saves version 3: sealed at length 22
       454 ms  reader 0 accepts length 22

    Placement, from version 3 of the record:
      entries 0-20  nodes 0 1 2 3
      entry 21      nodes 0 1 4 5

    Writer: 30 written, 22 acknowledged
    Reader 0: the last entry is 21
    Final length: 22, sealed by reader 0
    """
  with_tool(() => expect_transcript(arguments, 0, transcript))
}

test "the log stays unsealed if the writer swaps too many dead nodes into one stripe"
    with scenarios {
  arguments = "--seed 1040 --nodes 6 --entries 120 --readers 1 --failures 2 --outage 1h"
    + " --loss 25 --patience 5s"
  transcript = """
       319 ms  node 2 goes down
       376 ms  writer saves version 1: entries from 58 go to nodes 0 1 4 3
       733 ms  node 1 goes down
       807 ms  writer saves version 2: entries from 108 go to nodes 0 5 4 3
       881 ms  writer saves version 3: entries from 108 go to nodes 0 5 2 3
       927 ms  writer saves version 4: entries from 116 go to nodes 1 5 2 3
       930 ms  writer crashes
       930 ms  the writer seems dead
       975 ms  reader 0 saves version 5: recovering
       992 ms  reader 0 fences the last group

    Placement, from version 5 of the record:
      entries 0-57      nodes 0 1 2 3
      entries 58-107    nodes 0 1 4 3
      entries 108-115   nodes 0 5 2 3
      entries from 116  nodes 1 5 2 3

    Writer: 120 written, 116 acknowledged
    Reader 0: saw no seal
    Not sealed: the readers heard too little to tell where the log ends
    """
  with_tool(() => expect_transcript(arguments, 1, transcript))
}

test "a trace shows every packet of a seal and of a move" with scenarios {
  arguments = "--seed 36 --nodes 4 --group 2 --copies 2 --acks 1 --entries 2 --readers 1"
    + " --failures 1 --outage 1h --loss 0 --lost-after 60ms --repair --trace"
  transcript = """
         5 ms  writer crashes
         5 ms  the writer seems dead
         6 ms    writer -> node 0: append 0, with 0 acknowledged (lost)
         9 ms    writer -> node 0: append 1, with 0 acknowledged (lost)
        12 ms    writer -> node 1: append 1, with 0 acknowledged (lost)
        31 ms    reader 0 -> store: fetch
        38 ms    store -> reader 0: version 0: entries from 0 go to nodes 0 1
        39 ms    writer -> node 1: append 0, with 0 acknowledged
        40 ms    node 1 -> writer: appended 0 (lost)
        48 ms    reader 0 -> store: save version 1: recovering
        48 ms  reader 0 saves version 1: recovering
        54 ms    store -> reader 0: version 1: recovering
        54 ms  reader 0 fences the last group
        56 ms    reader 0 -> node 0: fence
        60 ms    reader 0 -> node 1: fence
        60 ms    node 0 -> reader 0: fenced, with 0 acknowledged
        62 ms    reader 0 -> store: fetch
        64 ms    store -> reader 0: version 1: recovering
        68 ms    store -> reader 0: version 1: recovering
        69 ms    node 1 -> reader 0: fenced, with 0 acknowledged
        69 ms  reader 0 searches from entry 0
        75 ms    reader 0 -> node 1: read 0
        77 ms    reader 0 -> node 0: read 0
        79 ms    node 1 -> reader 0: found 0
        80 ms    reader 0 -> store: fetch
        81 ms    reader 0 -> node 1: restore 0
        82 ms    node 0 -> reader 0: absent 0
        82 ms    node 1 -> reader 0: restored 0
        84 ms    reader 0 -> node 0: restore 0
        85 ms    store -> reader 0: version 1: recovering
        88 ms    reader 0 -> node 1: read 0
        88 ms    reader 0 -> node 1: read 1
        88 ms    node 0 -> reader 0: restored 0
        89 ms    reader 0 -> node 0: read 0
        90 ms    node 1 -> reader 0: absent 1
        92 ms    reader 0 -> node 0: read 1
        93 ms    node 1 -> reader 0: found 0
        96 ms    node 0 -> reader 0: absent 1
        96 ms  reader 0 restored 1 entry, and proposes length 1
        98 ms    node 0 -> reader 0: found 0
       101 ms    reader 0 -> store: save version 2: sealed at length 1
       101 ms  reader 0 saves version 2: sealed at length 1
       107 ms    store -> reader 0: version 2: sealed at length 1
       107 ms  reader 0 accepts length 1
       109 ms  node 1 goes down
       112 ms    reader 0 -> store: save version 2: sealed at length 1
       120 ms    store -> reader 0: version 2: sealed at length 1
       121 ms    repairer -> store: fetch
       126 ms    store -> repairer: version 2: sealed at length 1
       128 ms    repairer -> node 0: fence
       130 ms    node 0 -> repairer: fenced, with 0 acknowledged
       134 ms    repairer -> node 1: fence (lost)
       138 ms    repairer -> node 0: read 0
       140 ms    node 0 -> repairer: found 0
       146 ms    repairer -> node 1: fence (lost)
       176 ms    repairer -> node 1: fence (lost)
       199 ms    repairer -> node 1: fence (lost)
       221 ms    repairer -> node 1: fence (lost)
       223 ms    repairer -> node 2: fence
       226 ms    node 2 -> repairer: fenced, with 0 acknowledged
       234 ms    repairer -> node 2: copy 0
       243 ms    node 2 -> repairer: copied 0
       255 ms    repairer -> store: save version 3: sealed at length 1
       255 ms  repairer saves version 3: entry 0 moved to nodes 0 2
       261 ms    store -> repairer: version 3: sealed at length 1

    Placement, from version 3 of the record:
      entry 0  nodes 0 2

    Writer: 2 written, 0 acknowledged
    Reader 0: the last entry is 0
    Final length: 1, sealed by reader 0
    Repair: 1 short before, 0 short after
      entry 0: moved from nodes 0 1
    """
  with_tool(() => expect_transcript(arguments, 0, transcript))
}
