// What fixed runs print with --repair.
import server/scenarios { CommandResult, run_command }
import ../main { with_tool }
import ./helpers { expect_repair, race }

test "a repair waits for the nodes that are down, and adds only their return to the story"
    with scenarios {
  returns = "  1136 ms  node 0 comes back\n  1402 ms  node 4 comes back\n"
  stdout = race.utf8_lossy().replace("\nPlacement", "{returns}\nPlacement")
    + "Repair: 44 short before, 0 short after\n"
  with_tool(() => {
    expect run_command("--seed 25 --repair") == CommandResult { stdout }
  })
}

test "a repair that runs out of patience says what's still short, and exits with 3" with scenarios {
  with_tool(() => {
    result = run_command("--seed 12 --entries 30 --readers 1 --outage 1h --patience 1s --repair")
    expect result.exit_code == 3 and result.stdout.ends_with("""
      Final length: 29, sealed by reader 0
      Repair: 29 short before, 29 short after
        entries 0-26: 27 short, 1 unreadable
        entries 27-28: 2 short, 0 unreadable

      """)
  })
}

test "an unsealed run prints and exits as it does without --repair" with scenarios {
  arguments = "--seed 2 --failures 4 --outage 1h" + each("", " --map --trace --patience 1s")
  with_tool(() => {
    result = run_command("{arguments} --repair")
    expect result.exit_code == 1 and result == run_command(arguments)
  })
}

test "a range moves off a dead node, and the map shows the repairer's copies" with scenarios {
  arguments = "--seed 133 --entries 16 --readers 1 --failures 1 --outage 1h --loss 10 --map"
  ending = """
    Copies on each node (w from the writer, r restored by a reader, c copied by the repairer):
      entry  0 1 2 3 4 5 6 7
          0  w w w . c . . .
          1  . . w w c . . .
          2  w . w w . . . .
          3  w . . w c . . .
          4  w . w . c . . .
          5  . . w w c . . .
          6  w . w w . . . .
          7  w . . w c . . .
          8  w . w . c . . .
          9  . . w w c . . .
         10  w . w c . . . .
         11  w . . r r . . .  not acknowledged
         12  w . r . r . . .  not acknowledged
         13  . . w . . . . .  past the end
         14  w . . w . . . .  past the end
         15  . . . . . . . .  past the end

    Placement, from version 4 of the record:
      entries 0-10   nodes 0 4 2 3
      entries 11-12  nodes 0 4 2 3

    Writer: 16 written, 11 acknowledged
    Reader 0: the last entry is 12
    Final length: 13, sealed by reader 0
    Repair: 9 short before, 0 short after
      entries 0-10: moved from nodes 0 1 2 3
    """
  with_tool(() => expect_repair(arguments, 0, ending))
}

test "two lost nodes leave a range in one version, and an empty range stays" with scenarios {
  arguments = "--seed 136 --entries 20 --readers 1 --outage 1h"
  ending = """
    Placement, from version 4 of the record:
      entries 0-15  nodes 4 1 5 3
      no entries    nodes 4 1 2 3

    Writer: 20 written, 16 acknowledged
    Reader 0: the last entry is 15
    Final length: 16, sealed by reader 0
    Repair: 16 short before, 0 short after
      entries 0-15: moved from nodes 0 1 2 3
    """
  with_tool(() => expect_repair(arguments, 0, ending))
}

test "nodes that are back within --lost-after keep their places" with scenarios {
  arguments = "--seed 136 --entries 20 --readers 1 --outage 30s --lost-after 40s"
  returns = " 30033 ms  node 0 comes back\n 30213 ms  node 2 comes back\n"
  ending = """
    Placement, from version 3 of the record:
      entries 0-15  nodes 0 1 2 3
      no entries    nodes 4 1 2 3

    Writer: 20 written, 16 acknowledged
    Reader 0: the last entry is 15
    Final length: 16, sealed by reader 0
    Repair: 16 short before, 0 short after
    """
  with_tool(() => expect_repair(arguments, 0, ending, returns))
}

test "an entry that can't be read keeps only its own range from moving" with scenarios {
  arguments = "--seed 12 --entries 30 --readers 1 --outage 1h"
  ending = """
    Placement, from version 3 of the record:
      entries 0-26   nodes 0 1 2 3
      entries 27-28  nodes 4 5 2 3

    Writer: 30 written, 25 acknowledged
    Reader 0: the last entry is 28
    Final length: 29, sealed by reader 0
    Repair: 29 short before, 27 short after
      entries 0-26: 27 short, 1 unreadable
      entries 27-28: moved from nodes 4 1 2 3
    """
  with_tool(() => expect_repair(arguments, 3, ending))
}

test "the one spare takes the leftmost place, and the other lost node stays" with scenarios {
  arguments = "--seed 7 --entries 24 --readers 1 --outage 1h --nodes 5"
  ending = """
    Placement, from version 4 of the record:
      entries 0-17   nodes 4 1 2 3
      entries 18-23  nodes 4 1 2 3

    Writer: 24 written, 20 acknowledged
    Reader 0: the last entry is 23
    Final length: 24, sealed by reader 0
    Repair: 23 short before, 18 short after
      entries 0-17: moved from nodes 0 1 2 3
      entries 0-17: 13 short, 0 unreadable
      entries 18-23: 5 short, 0 unreadable
    """
  with_tool(() => expect_repair(arguments, 3, ending))
}

test "a trace adds the repairer's packets and saves, and changes nothing else" with scenarios {
  arguments = "--seed 136 --entries 20 --readers 1 --outage 1h --repair"
  with_tool(() => {
    lines = run_command("{arguments} --trace").stdout.lines().map(line => "{line}")
    rest = lines.filter(line => not line.contains(" -> ") and not line.contains("repairer saves"))
    expect rest.join("\n") + "\n" == run_command(arguments).stdout
    for words in [
      "repairer -> store: fetch",
      "repairer -> node 0: fence (lost)",
      "repairer -> node 1: read 0",
      "repairer -> node 4: copy 0",
      "node 4 -> repairer: copied 0",
      " ms  repairer saves version 4: entries 0-15 moved to nodes 4 1 5 3",
    ] {
      expect lines.any(line => line.ends_with(words))
    }
  })
}

test "with --lost-after over --patience, the repair ends before any node is lost" with scenarios {
  ending = """
    Placement, from version 3 of the record:
      entries 0-32   nodes 0 1 2 3
      entries 33-59  nodes 0 1 4 3

    Writer: 60 written, 58 acknowledged
    Reader 0: the last entry is 59
    Reader 1: the last entry is 59
    Reader 2: the last entry is 59
    Final length: 60, sealed by reader 2
    Repair: 54 short before, 53 short after
      entries 0-32: 33 short, 0 unreadable
      entries 33-59: 20 short, 0 unreadable
    """
  with_tool(() => expect_repair("--seed 5 --outage 1h --lost-after 2m", 3, ending))
}

test "--lost-after does nothing without --repair, and --help has both" with scenarios {
  with_tool(() => {
    expect run_command("--seed 25 --lost-after 1ms") == CommandResult { stdout: race.utf8_lossy() }
    help = run_command("--help").stdout
    expect help.contains("\n  --repair  ") and help.contains("\n  --lost-after TIME  ")
  })
}
