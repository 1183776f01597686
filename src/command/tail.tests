// What fixed runs print with --repair-from.
import server/scenarios { CommandResult, run_command }
import ../main { with_tool }
import ./helpers { expect_repair }

// A repair of the tail that moves one range, and leaves nothing short.
data TailMove {
  arguments: Text,
  repair_from: Int,
  sealed_version: Int,
  entries: Text,
  old_group: Text,
  new_group: Text,
  short_before: Int,
}

test "a repair of the tail moves its range, and leaves an unreadable entry before it alone"
    with scenarios {
  arguments = "--seed 12 --entries 30 --readers 1 --outage 1h --repair-from 27"
  ending = """
    Placement, from version 3 of the record:
      entries 0-26   nodes 0 1 2 3
      entries 27-28  nodes 4 5 2 3

    Writer: 30 written, 25 acknowledged
    Reader 0: the last entry is 28
    Final length: 29, sealed by reader 0
    Repair from entry 27: 2 short before, 0 short after
      entries 27-28: moved from nodes 4 1 2 3
    """
  with_tool(() => expect_repair(arguments, 0, ending))
}

test "a repair that starts inside a range restores just the copies from there on" with scenarios {
  arguments = "--seed 38 --entries 12 --readers 1 --failures 0 --loss 20 --repair-from 6 --map"
  ending = """
    Copies on each node (w from the writer, r restored by a reader, c copied by the repairer):
      entry  0 1 2 3 4 5 6 7
          0  w w w . . . . .
          1  . . w w . . . .
          2  w . w w . . . .
          3  w w . w . . . .
          4  w w w . . . . .
          5  . . w w . . . .
          6  w . w w . . . .
          7  w c . w . . . .
          8  c w w . . . . .
          9  . w w r . . . .  not acknowledged
         10  w . w r . . . .  not acknowledged
         11  w w . r . . . .  not acknowledged

    Placement, from version 2 of the record:
      entries 0-11  nodes 0 1 2 3

    Writer: 12 written, 9 acknowledged
    Reader 0: the last entry is 11
    Final length: 12, sealed by reader 0
    Repair from entry 6: 2 short before, 0 short after
    """
  with_tool(() => expect_repair(arguments, 0, ending))
}

test "a tail that has no spare stays short, and the range before it isn't counted" with scenarios {
  arguments = "--seed 7 --entries 24 --readers 1 --outage 1h --nodes 5 --repair-from 18"
  ending = """
    Placement, from version 3 of the record:
      entries 0-17   nodes 0 1 2 3
      entries 18-23  nodes 4 1 2 3

    Writer: 24 written, 20 acknowledged
    Reader 0: the last entry is 23
    Final length: 24, sealed by reader 0
    Repair from entry 18: 5 short before, 5 short after
      entries 18-23: 5 short, 0 unreadable
    """
  with_tool(() => expect_repair(arguments, 3, ending))
}

test "a dead node that's only named before --repair-from keeps its place" with scenarios {
  arguments =
    "--seed 133 --entries 16 --readers 1 --failures 1 --outage 1h --loss 10 --repair-from 10 --map"
  ending = """
    Copies on each node (w from the writer, r restored by a reader, c copied by the repairer):
      entry  0 1 2 3 4 5 6 7
          0  w w w . . . . .
          1  . . w w . . . .
          2  w . w w . . . .
          3  w . . w . . . .
          4  w . w . . . . .
          5  . . w w . . . .
          6  w . w w . . . .
          7  w . . w . . . .
          8  w . w . . . . .
          9  . . w w . . . .
         10  w . w c . . . .
         11  w . . r r . . .  not acknowledged
         12  w . r . r . . .  not acknowledged
         13  . . w . . . . .  past the end
         14  w . . w . . . .  past the end
         15  . . . . . . . .  past the end

    Placement, from version 3 of the record:
      entries 0-10   nodes 0 1 2 3
      entries 11-12  nodes 0 4 2 3

    Writer: 16 written, 11 acknowledged
    Reader 0: the last entry is 12
    Final length: 13, sealed by reader 0
    Repair from entry 10: 1 short before, 0 short after
    """
  with_tool(() => expect_repair(arguments, 0, ending))
}

test "past the last entry, there's nothing to repair" with scenarios {
  repair_from = each("16", "100", "9223372036854775807")
  arguments = "--seed 136 --entries 20 --readers 1 --outage 1h --repair-from {repair_from}"
  ending = """
    Placement, from version 3 of the record:
      entries 0-15  nodes 0 1 2 3
      no entries    nodes 4 1 2 3

    Writer: 20 written, 16 acknowledged
    Reader 0: the last entry is 15
    Final length: 16, sealed by reader 0
    Repair from entry {repair_from}: 0 short before, 0 short after
    """
  with_tool(() => expect_repair(arguments, 0, ending))
}

test "a range that starts before --repair-from moves, once its spare has the earlier entries too"
    with scenarios {
  arguments = "--seed 133 --entries 16 --readers 1 --failures 1 --outage 1h --loss 10 --map"
  with_tool(() => {
    // All that a whole repair copies before entry 9 goes to the spare.
    whole = run_command("{arguments} --repair").stdout
    stdout = whole.replace("Repair: 9 short", "Repair from entry 9: 2 short")
    expect run_command("{arguments} --repair --repair-from 9") == CommandResult { stdout }
  })
}

test "a range stays if its spare can't be given an earlier entry, and its tail is short"
    with scenarios {
  // Entry 3 is only on nodes 0 and 1, which are dead. Node 0 is named for entry 26 too.
  arguments = "--seed 12 --entries 30 --readers 1 --outage 1h --repair-from 26"
  ending = """
    Placement, from version 3 of the record:
      entries 0-26   nodes 0 1 2 3
      entries 27-28  nodes 4 5 2 3

    Writer: 30 written, 25 acknowledged
    Reader 0: the last entry is 28
    Final length: 29, sealed by reader 0
    Repair from entry 26: 3 short before, 1 short after
      entries 0-26: 1 short, 0 unreadable
      entries 27-28: moved from nodes 4 1 2 3
    """
  with_tool(() => expect_repair(arguments, 3, ending))
}

test "a tail's range moves past dead spares" with scenarios {
  move = each(
    TailMove {
      arguments: "--seed 5 --outage 1h --lost-after 30s",
      repair_from: 33,
      sealed_version: 3,
      entries: "33-59",
      old_group: "0 1 4 3",
      new_group: "5 1 4 3",
      short_before: 21,
    },
    TailMove {
      arguments: "--seed 2 --nodes 60 --group 10 --copies 5 --acks 3 --entries 1000 --failures 35"
        + " --outage 1h",
      repair_from: 966,
      sealed_version: 36,
      entries: "966-999",
      old_group: "38 24 25 40 17 32 41 7 43 31",
      new_group: "38 24 44 40 17 32 41 7 43 31",
      short_before: 18,
    },
    TailMove {
      arguments: "--seed 1 --nodes 12 --readers 1 --failures 6 --outage 1h --lost-after 59s",
      repair_from: 55,
      sealed_version: 7,
      entries: "55-57",
      old_group: "8 7 2 3",
      new_group: "8 7 2 9",
      short_before: 2,
    },
  )

  arguments = "{move.arguments} --repair-from {move.repair_from}"
  with_tool(() => {
    plain = run_command(arguments).stdout
    stdout = plain
        .replace(
          "from version {move.sealed_version} of",
          "from version {move.sealed_version + 1} of",
        )
        .replace(
          "{move.entries}  nodes {move.old_group}\n",
          "{move.entries}  nodes {move.new_group}\n",
        )
      + "Repair from entry {move.repair_from}: {move.short_before} short before, 0 short after\n"
      + "  entries {move.entries}: moved from nodes {move.old_group}\n"
    expect run_command("{arguments} --repair") == CommandResult { stdout }
  })
}

test "a repair whose spares are all dead still ends" with scenarios {
  arguments = "--seed 2 --nodes 6 --entries 40 --readers 1 --failures 3 --outage 1h"
    + " --lost-after 30s --repair-from 17"
  ending = """
    Placement, from version 4 of the record:
      entries 0-14   nodes 0 1 2 3
      entries 15-16  nodes 4 1 2 3
      entries 17-39  nodes 4 5 2 3

    Writer: 40 written, 37 acknowledged
    Reader 0: the last entry is 39
    Final length: 40, sealed by reader 0
    Repair from entry 17: 18 short before, 17 short after
      entries 17-39: 17 short, 0 unreadable
    """
  with_tool(() => expect_repair(arguments, 3, ending))
}

test "--repair-from does nothing if it's 0 or there's no --repair, and --help has it"
    with scenarios {
  (arguments, repair_from) = each(
    ("--seed 136 --entries 20 --readers 1 --outage 1h --repair", 0),
    ("--seed 38 --entries 12 --readers 1 --failures 0 --loss 20", 6),
  )

  extra = each("", " --map --trace")
  with_tool(() => {
    expect run_command("{arguments}{extra} --repair-from {repair_from}")
      == run_command(arguments + extra)
    expect run_command("--help").stdout.contains("\n  --repair-from N  ")
  })
}
