// What fixed runs print without --repair, whether they seal the log or not.
import server/scenarios { CommandResult, run_command }
import ../main { with_tool }
import ./helpers { race }

test "a swap, a crash, and readers that propose different lengths" with scenarios {
  with_tool(() => {
    expect run_command("--seed 25") == CommandResult { stdout: race.utf8_lossy() }
  })
}

test "the map shows who stored each copy" with scenarios {
  with_tool(() => {
    expect run_command("--seed 7 --entries 6 --map").stdout.contains("""
        entry  0 1 2 3 4 5 6 7
            0  w w w . . . . .  not acknowledged
            1  . w w w . . . .  not acknowledged
            2  w . w w . . . .  not acknowledged
            3  w w . r r . . .  not acknowledged
            4  w w w . r . . .  not acknowledged
            5  . . . w r r . .  not acknowledged
      """)
    expect run_command("--seed 25 --map").stdout
        .lines()
        .count(line => line.ends_with("past the end"))
      == 1
  })
}

test "a trace adds the packets, and changes nothing else" with scenarios {
  with_tool(() => {
    lines = run_command("--seed 25 --trace").stdout.lines().map(line => "{line}")
    expect lines.filter(line => not line.contains(" -> ")).join("\n") + "\n" == race.utf8_lossy()
    expect lines.any(line => line.ends_with("writer -> node 0: append 0, with 0 acknowledged"))
    expect lines.any(line => line.ends_with("-> reader 1: absent 59"))
    expect lines.any(line => line.ends_with("(lost)"))
  })
}

test "with nothing to write, the log is sealed empty" with scenarios {
  with_tool(() => {
    ending = """
      Placement, from version 2 of the record:
        no entries  nodes 0 1 2 3

      Writer: 0 written, 0 acknowledged
      Reader 0: the log is empty
      Final length: 0, sealed by reader 0

      """
    result = run_command("--entries 0 --readers 1")
    expect result.exit_code == 0 and result.stderr == "" and result.stdout.ends_with(ending)
  })
}

test "a log that can't be sealed exits with 1" with scenarios {
  with_tool(() => {
    result = run_command("--loss 100 --patience 2s --readers 1 --nodes 4")
    expect result.exit_code == 1
    expect result.stdout.ends_with("""
      Placement, from version 0 of the record:
        entries from 0  nodes 0 1 2 3

      Writer: 8 written, 0 acknowledged
      Reader 0: saw no seal
      Not sealed: the run ended before any reader marked the record as recovering

      """)
  })
}

test "a log that isn't sealed for another reason doesn't blame the search" with scenarios {
  (arguments, reason) = each(
    ("--loss 0 --patience 10ms", "the run ended before any reader marked the record as recovering"),
    (
      "--seed 198 --loss 20 --entries 0 --readers 1 --patience 50ms",
      "a reader found the end, but the run ended before a seal reached the store",
    ),
  )

  with_tool(() => {
    result = run_command(arguments)
    expect result.exit_code == 1
    expect result.stdout.lines().last() == "Not sealed: {reason}"
  })
}

test "a reader that has nowhere to put a copy isn't said to have heard too little" with scenarios {
  stdout = """
       315 ms  writer crashes
       315 ms  the writer seems dead
       317 ms  node 3 goes down
       354 ms  reader 2 saves version 1: recovering
       361 ms  reader 0 fences the last group
       363 ms  reader 2 fences the last group
       365 ms  reader 1 fences the last group
       372 ms  reader 2 searches from entry 57
       376 ms  reader 0 searches from entry 51
       376 ms  reader 1 searches from entry 51

    Placement, from version 1 of the record:
      entries from 0  nodes 0 1 2 3

    Writer: 60 written, 57 acknowledged
    Reader 0: saw no seal
    Reader 1: saw no seal
    Reader 2: saw no seal
    Not sealed: a reader found entry 57, but too few nodes confirmed a copy of it

    """
  with_tool(() => {
    expect run_command("--nodes 4 --acks 3 --failures 1 --outage 1h")
      == CommandResult { exit_code: 1, stdout }
  })
}

test "an entry that only a crashed reader was restoring isn't the reason" with scenarios {
  with_tool(() => {
    result = run_command(
      "--seed 13 --failures 3 --outage 1h --entries 12 --readers 2 --reader-crashes 1"
        + " --patience 2s --loss 20"
    )
    expect result.exit_code == 1 and result.stdout.contains("   193 ms  reader 0 crashes\n")
    expect result.stdout.lines().last()
      == "Not sealed: the readers heard too little to tell where the log ends"
  })
}

test "a run with no story starts with the map or the placement, even at its caps" with scenarios {
  map = """
    Copies on each node (w from the writer, r restored by a reader):
      entry  0 1 2 3 4 5 6 7 8 9
          0  . . . . . . . . . .  not acknowledged
          1  . . . . . . . . . .  not acknowledged
          2  . . . . . . . . . .  not acknowledged
          3  . . . . . . . . . .  not acknowledged
          4  . . . . . . . . . .  not acknowledged
          5  . . . . . . . . . .  not acknowledged
          6  . . . . . . . . . .  not acknowledged
          7  . . . . . . . . . .  not acknowledged
    """
  summary = """
    Placement, from version 0 of the record:
      entries from 0  nodes 0 1 2 3

    Writer: 8 written, 0 acknowledged
    Reader 0: saw no seal
    Not sealed: the run ended before any reader marked the record as recovering
    """
  quiet = "--entries 1000000 --loss 100 --failures 0 --patience 500ms --readers 1"
  with_tool(() => {
    expect run_command("{quiet} --nodes 1000000")
      == CommandResult { exit_code: 1, stdout: "{summary}\n" }
    expect run_command("{quiet} --nodes 10 --map")
      == CommandResult { exit_code: 1, stdout: "{map}\n\n{summary}\n" }
  })
}
