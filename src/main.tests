// These tests run the real main on a simulated machine.
import server/scenarios { CommandResult, run_command }
import ./cluster { Cluster }
import ./drawn { random_scenario, random_start }
import ./printout { Printout }
import ./simulation { finished_run }

pub fn with_tool(scene: fn()) { scenarios.run(main, autostart: false, scene) }

const race: [u8] = embed "../test/race.out"

test "a swap, a crash, and readers that propose different lengths" with scenarios {
  with_tool(() => {
    expect run_command("--seed 25") == CommandResult { stdout: race.utf8_lossy() }
  })
}

test "the map shows who stored each copy" with scenarios {
  with_tool(() => {
    expect run_command("--seed 7 --entries 6 --map").stdout.contains("""
        entry  0 1 2 3 4 5 6 7
            0  w w w . . . . .  not acknowledged
            1  . w w w . . . .  not acknowledged
            2  w . w w . . . .  not acknowledged
            3  w w . r r . . .  not acknowledged
            4  w w w . r . . .  not acknowledged
            5  . . . w r r . .  not acknowledged
      """)
    expect run_command("--seed 25 --map").stdout
        .lines()
        .count(line => line.ends_with("past the end"))
      == 1
  })
}

test "a trace adds the packets, and changes nothing else" with scenarios {
  with_tool(() => {
    lines = run_command("--seed 25 --trace").stdout.lines().map(line => "{line}")
    expect lines.filter(line => not line.contains(" -> ")).join("\n") + "\n" == race.utf8_lossy()
    expect lines.any(line => line.ends_with("writer -> node 0: append 0, with 0 acknowledged"))
    expect lines.any(line => line.ends_with("-> reader 1: absent 59"))
    expect lines.any(line => line.ends_with("(lost)"))
  })
}

test "with nothing to write, the log is sealed empty" with scenarios {
  with_tool(() => {
    ending = """
      Placement, from version 2 of the record:
        no entries  nodes 0 1 2 3

      Writer: 0 written, 0 acknowledged
      Reader 0: the log is empty
      Final length: 0, sealed by reader 0

      """
    result = run_command("--entries 0 --readers 1")
    expect result.exit_code == 0 and result.stderr == "" and result.stdout.ends_with(ending)
  })
}

test "a log that can't be sealed exits with 1" with scenarios {
  with_tool(() => {
    result = run_command("--loss 100 --patience 2s --readers 1 --nodes 4")
    expect result.exit_code == 1
    expect result.stdout.ends_with("""
      Placement, from version 0 of the record:
        entries from 0  nodes 0 1 2 3

      Writer: 8 written, 0 acknowledged
      Reader 0: saw no seal
      Not sealed: the run ended before any reader marked the record as recovering

      """)
  })
}

test "a log that isn't sealed for another reason doesn't blame the search" with scenarios {
  (arguments, reason) = each(
    ("--loss 0 --patience 10ms", "the run ended before any reader marked the record as recovering"),
    (
      "--seed 198 --loss 20 --entries 0 --readers 1 --patience 50ms",
      "a reader found the end, but the run ended before a seal reached the store",
    ),
  )

  with_tool(() => {
    result = run_command(arguments)
    expect result.exit_code == 1
    expect result.stdout.lines().last() == "Not sealed: {reason}"
  })
}

test "a reader that has nowhere to put a copy isn't said to have heard too little" with scenarios {
  stdout = """
       315 ms  writer crashes
       315 ms  the writer seems dead
       317 ms  node 3 goes down
       354 ms  reader 2 saves version 1: recovering
       361 ms  reader 0 fences the last group
       363 ms  reader 2 fences the last group
       365 ms  reader 1 fences the last group
       372 ms  reader 2 searches from entry 57
       376 ms  reader 0 searches from entry 51
       376 ms  reader 1 searches from entry 51

    Placement, from version 1 of the record:
      entries from 0  nodes 0 1 2 3

    Writer: 60 written, 57 acknowledged
    Reader 0: saw no seal
    Reader 1: saw no seal
    Reader 2: saw no seal
    Not sealed: a reader found entry 57, but too few nodes confirmed a copy of it

    """
  with_tool(() => {
    expect run_command("--nodes 4 --acks 3 --failures 1 --outage 1h")
      == CommandResult { exit_code: 1, stdout }
  })
}

test "an entry that only a crashed reader was restoring isn't the reason" with scenarios {
  with_tool(() => {
    result = run_command(
      "--seed 13 --failures 3 --outage 1h --entries 12 --readers 2 --reader-crashes 1"
        + " --patience 2s --loss 20"
    )
    expect result.exit_code == 1 and result.stdout.contains("   193 ms  reader 0 crashes\n")
    expect result.stdout.lines().last()
      == "Not sealed: the readers heard too little to tell where the log ends"
  })
}

test "options that make no sense are refused" with scenarios {
  (arguments, message) = each(
    ("--acks 4", "--acks can't be more than --copies"),
    ("--copies 5", "--copies can't be more than --group"),
    ("--nodes 3", "--group can't be more than --nodes"),
    ("--acks 0", "must be at least 1"),
    ("--readers 0", "must be 1 to 1000"),
    ("--reader-crashes 3", "--reader-crashes must be less than --readers"),
    ("--loss 101", "must be 0 to 100"),
    ("--patience 0s", "must be more than 0s"),
    ("--patience soon", "--patience has to be a length of time, such as 250ms"),
    ("--repair --repair-from -1", "--repair-from must be at least 0"),
    ("--repair-from -1", "--repair-from must be at least 0"),
    ("--repair --repair-from 1.5", "--repair-from has to be an integer"),
    ("--nodes many", "--nodes has to be an integer"),
  )

  with_tool(() => {
    result = run_command(arguments)
    expect result.exit_code == 2 and result.stdout == ""
    expect result.stderr.contains(message)
  })
}

test "a run that's over a cap is refused in one line, which names the cap" with scenarios {
  (arguments, message) = each(
    ("--failures 4294967295", "--failures must be 0 to 1000000"),
    ("--nodes 1000001", "--nodes must be 1 to 1000000"),
    ("--nodes 4294967296", "--nodes must be 1 to 1000000"),
    ("--entries 1000001", "--entries must be 0 to 1000000"),
    ("--nodes 20000 --group 10001", "--group must be 1 to 10000"),
    ("--readers 1001", "--readers must be 1 to 1000"),
    ("--nodes 200 --group 200 --copies 101", "--copies must be 1 to 100"),
    ("--loss 100 --patience 10000h", "--patience must be more than 0s and at most 24h"),
    ("--repair --lost-after 25h", "--lost-after must be more than 0s and at most 24h"),
    ("--lost-after 0s", "--lost-after must be more than 0s and at most 24h"),
    ("--patience 24h1us", "--patience must be more than 0s and at most 24h"),
    (
      "--entries 909091 --nodes 11 --group 11 --copies 11",
      "--entries times --copies must be at most 10000000",
    ),
    (
      "--nodes 100000 --entries 100000 --map",
      "with --map, --entries times --nodes must be at most 10000000",
    ),
  )

  with_tool(() => expect_refusal(arguments, message))
}

fn expect_refusal(arguments: Str, message: Str) {
  expect run_command(arguments)
    == CommandResult { exit_code: 2, stderr: "sealog: {message} (see --help)\n" }
}

// These end up past 32, 64 and 128 bits, and past what a Duration holds.
fn long_numbers() -> List<Text> { List.filled_by(40, extra => "9".repeat(7 + extra)) }

test "however far out a size is, the refusal gives the range that --help does" with scenarios {
  option =
    each("nodes", "group", "copies", "entries", "readers", "failures", "patience", "lost-after")
  sign = each("", "-")
  unit = if option is "patience" | "lost-after" { "h" } else { "" }
  with_tool(() => {
    help = run_command("--help").stdout
    line = help.lines().first_where(line => line.starts_with("  --{option} ")) else panic("no help")
    for number in long_numbers() {
      result = run_command("--{option} {sign}{number}{unit}")
      expect result.exit_code == 2 and result.stdout == "" and result.stderr.lines().size == 1
      expect result.stderr.starts_with("sealog: --{option} ")
      expect result.stderr.trim_suffix(" (see --help)\n").cut_text(" must be ").1 is some(range)
        and line.contains("({range})")
    }
  })
}

test "a count that another option limits is never told a false limit" with scenarios {
  (start, message) = each(
    ("--acks ", "--acks can't be more than --copies"),
    ("--acks -", "--acks must be at least 1"),
    ("--reader-crashes ", "--reader-crashes must be less than --readers"),
    ("--reader-crashes -", "--reader-crashes must be at least 0"),
  )

  with_tool(() => {
    for number in long_numbers() {
      expect_refusal(
        start + number,
        if number.to_int() is none { "{start.cut(' ').0} is out of range" } else { message },
      )
    }
  })
}

test "--help gives each option's cap" with scenarios {
  (option, range) = each(
    ("--nodes", "1 to 1000000"),
    ("--group", "1 to 10000"),
    ("--copies", "1 to 100"),
    ("--entries", "0 to 1000000"),
    ("--readers", "1 to 1000"),
    ("--failures", "0 to 1000000"),
    ("--patience", "more than 0s and at most 24h"),
    ("--lost-after", "more than 0s and at most 24h"),
  )

  with_tool(() => {
    help = run_command("--help").stdout
    expect help.lines().any(line => line.words().first() == option and line.contains("({range})"))
  })
}

// The command line that asks for just this scenario.
fn arguments_for(scenario: Scenario) -> Text {
  "--seed {scenario.seed} --nodes {scenario.nodes} --group {scenario.group}"
    + " --copies {scenario.copies} --acks {scenario.acks} --entries {scenario.entries}"
    + " --readers {scenario.readers} --writer {scenario.writer.name}"
    + " --reader-crashes {scenario.reader_crashes} --failures {scenario.failures}"
    + " --outage {scenario.outage.ms()}ms --loss {scenario.loss}"
    + " --patience {scenario.patience.ms()}ms --lost-after {scenario.lost_after.ms()}ms"
    + " --repair-from {scenario.repair_from}"
    + (if scenario.repair { " --repair" } else { "" })
    + (if scenario.trace { " --trace" } else { "" })
    + (if scenario.map { " --map" } else { "" })
}

// Some of these get enough nodes to widen the map, and some too little patience to finish.
fn printed_scenario(seed: u64) -> Scenario {
  drawn = random_scenario(seed)
  Scenario {
    ..drawn,
    nodes: if seed % 3 == 0 { drawn.nodes + 8 } else { drawn.nodes },
    patience: if seed % 4 == 0 { 200ms } else { drawn.patience },
  }
}

// Runs a scenario through the command and also directly, and compares the two.
fn check_printout(scenario: Scenario) {
  cluster = finished_run(scenario).cluster
  result = run_command(arguments_for(Scenario { ..scenario, map: true }))
  expect result.stderr == ""
  expect result.exit_code == if cluster.store.record.state is :sealed(_) { 0 } else { 1 }

  printout = Printout(result.stdout)
  printout.expect_true_of(cluster)
  printout.expect_no_holes(scenario.copies, scenario.acks)
}

test "what's printed is what the record, the disks and the readers hold" (seed: u64)
    with scenarios {
  with_tool(() => check_printout(printed_scenario(seed)))
}

test "what's printed is true wherever --patience cuts a recovery off" (seed: u64) with scenarios {
  patience = Duration.from_ms(Int(30 + seed % 70))
  with_tool(() => check_printout(Scenario { ..random_scenario(seed), patience }))
}

test "the reason is true wherever dead nodes with no spare leave a recovery stuck" (seed: u64)
    with scenarios {
  drawn = Scenario { ..random_scenario(seed), outage: 1h, patience: 2s }
  with_tool(() => check_printout(Scenario { ..drawn, nodes: drawn.group, acks: drawn.copies }))
}

test "a run that ends before anything of note prints no story, and the rest is true"
    with scenarios {
  with_tool(() => {
    scenario = printed_scenario(2794950462343110228)
    expect run_command(arguments_for(scenario)).stdout.starts_with("Placement, ")
    check_printout(scenario)
  })
}

test "a run with no story starts with the map or the placement, even at its caps" with scenarios {
  map = """
    Copies on each node (w from the writer, r restored by a reader):
      entry  0 1 2 3 4 5 6 7 8 9
          0  . . . . . . . . . .  not acknowledged
          1  . . . . . . . . . .  not acknowledged
          2  . . . . . . . . . .  not acknowledged
          3  . . . . . . . . . .  not acknowledged
          4  . . . . . . . . . .  not acknowledged
          5  . . . . . . . . . .  not acknowledged
          6  . . . . . . . . . .  not acknowledged
          7  . . . . . . . . . .  not acknowledged
    """
  summary = """
    Placement, from version 0 of the record:
      entries from 0  nodes 0 1 2 3

    Writer: 8 written, 0 acknowledged
    Reader 0: saw no seal
    Not sealed: the run ended before any reader marked the record as recovering
    """
  quiet = "--entries 1000000 --loss 100 --failures 0 --patience 500ms --readers 1"
  with_tool(() => {
    expect run_command("{quiet} --nodes 1000000")
      == CommandResult { exit_code: 1, stdout: "{summary}\n" }
    expect run_command("{quiet} --nodes 10 --map")
      == CommandResult { exit_code: 1, stdout: "{map}\n\n{summary}\n" }
  })
}

test "an empty line only parts two blocks, and a trace alone is a story" (seed: u64)
    with scenarios {
  patience = Duration.from_ms(Int(1 + seed % 30))
  (trace, map) = (each(false, true), each(false, true))
  scenario = Scenario { ..random_scenario(seed), patience, trace, map }
  with_tool(() => {
    lines = run_command(arguments_for(scenario)).stdout.lines()
    expect not lines[0].is_empty()
    for at in 1..lines.size {
      starts_block = lines[at].words().first() is some("Copies" | "Placement," | "Writer:")
      expect lines[at - 1].is_empty() == starts_block
    }
  })
}

type Ending =
  | swap_by_writer
  | swap_by_reader
  | empty_last_range
  | copies_past_the_end
  | reader_without_seal
  | wide_map
  | left_recovering
  | left_open_after_swap
  | left_restoring_different_entries

fn has_ending(cluster: Cluster, ending: Ending) -> Bool {
  record = cluster.store.record
  writer = cluster.writer
  last_first = record.layout.current().first
  length = record.seal()?.length
  match ending {
    :swap_by_writer => length is not none and writer.record.layout.segments.size > 1
    :swap_by_reader =>
      record.layout != writer.record.layout and record.layout != writer.replication.layout
    :empty_last_range => last_first > 0 and length == last_first
    :copies_past_the_end => length is some(end) and cluster.nodes.any(node => node.entries.has(end))
    :reader_without_seal => length is not none and cluster.readers[0].seal is none
    :wide_map => length is not none and cluster.nodes.size > 10
    :left_recovering => record.state == :recovering
    :left_open_after_swap => record.state == :open and last_first > 0
    :left_restoring_different_entries => {
      entries = cluster.readers.filter_map(reader => {
        :searching(search) = reader.phase else return none
        if search.step is :restoring(_) { some(search.entry()) } else { none }
      })

      length is none and Set.of(entries).size > 1
    }
  }
}

test "what's printed is true of three runs with each ending, however rare" with scenarios {
  ending = each(Ending.all)
  with_tool(() => {
    var found = 0
    for seed in 0..20_000 {
      scenario = printed_scenario(u64(seed))
      if not has_ending(finished_run(scenario).cluster, ending) { continue }
      check_printout(scenario)
      found += 1
      if found == 3 { break }
    }

    expect found == 3
  })
}

test "a repair waits for the nodes that are down, and adds only their return to the story"
    with scenarios {
  returns = "  1136 ms  node 0 comes back\n  1402 ms  node 4 comes back\n"
  stdout = race.utf8_lossy().replace("\nPlacement", "{returns}\nPlacement")
    + "Repair: 44 short before, 0 short after\n"
  with_tool(() => {
    expect run_command("--seed 25 --repair") == CommandResult { stdout }
  })
}

test "a repair that runs out of patience says what's still short, and exits with 3" with scenarios {
  with_tool(() => {
    result = run_command("--seed 12 --entries 30 --readers 1 --outage 1h --patience 1s --repair")
    expect result.exit_code == 3 and result.stdout.ends_with("""
      Final length: 29, sealed by reader 0
      Repair: 29 short before, 29 short after
        entries 0-26: 27 short, 1 unreadable
        entries 27-28: 2 short, 0 unreadable

      """)
  })
}

test "an unsealed run prints and exits as it does without --repair" with scenarios {
  arguments = "--seed 2 --failures 4 --outage 1h" + each("", " --map --trace --patience 1s")
  with_tool(() => {
    result = run_command("{arguments} --repair")
    expect result.exit_code == 1 and result == run_command(arguments)
  })
}

// A repair has to leave the story as it is without one, apart from the nodes that come back.
fn expect_repair(arguments: Str, exit_code: u8, ending: Str, returns: Str = "") {
  (story, _) = run_command(arguments).stdout.cut_text("\n\n")
  expect run_command("{arguments} --repair")
    == CommandResult { exit_code, stdout: "{story}\n{returns}\n{ending}\n" }
}

test "a range moves off a dead node, and the map shows the repairer's copies" with scenarios {
  arguments = "--seed 133 --entries 16 --readers 1 --failures 1 --outage 1h --loss 10 --map"
  ending = """
    Copies on each node (w from the writer, r restored by a reader, c copied by the repairer):
      entry  0 1 2 3 4 5 6 7
          0  w w w . c . . .
          1  . . w w c . . .
          2  w . w w . . . .
          3  w . . w c . . .
          4  w . w . c . . .
          5  . . w w c . . .
          6  w . w w . . . .
          7  w . . w c . . .
          8  w . w . c . . .
          9  . . w w c . . .
         10  w . w c . . . .
         11  w . . r r . . .  not acknowledged
         12  w . r . r . . .  not acknowledged
         13  . . w . . . . .  past the end
         14  w . . w . . . .  past the end
         15  . . . . . . . .  past the end

    Placement, from version 4 of the record:
      entries 0-10   nodes 0 4 2 3
      entries 11-12  nodes 0 4 2 3

    Writer: 16 written, 11 acknowledged
    Reader 0: the last entry is 12
    Final length: 13, sealed by reader 0
    Repair: 9 short before, 0 short after
      entries 0-10: moved from nodes 0 1 2 3
    """
  with_tool(() => expect_repair(arguments, 0, ending))
}

test "two lost nodes leave a range in one version, and an empty range stays" with scenarios {
  arguments = "--seed 136 --entries 20 --readers 1 --outage 1h"
  ending = """
    Placement, from version 4 of the record:
      entries 0-15  nodes 4 1 5 3
      no entries    nodes 4 1 2 3

    Writer: 20 written, 16 acknowledged
    Reader 0: the last entry is 15
    Final length: 16, sealed by reader 0
    Repair: 16 short before, 0 short after
      entries 0-15: moved from nodes 0 1 2 3
    """
  with_tool(() => expect_repair(arguments, 0, ending))
}

test "nodes that are back within --lost-after keep their places" with scenarios {
  arguments = "--seed 136 --entries 20 --readers 1 --outage 30s --lost-after 40s"
  returns = " 30033 ms  node 0 comes back\n 30213 ms  node 2 comes back\n"
  ending = """
    Placement, from version 3 of the record:
      entries 0-15  nodes 0 1 2 3
      no entries    nodes 4 1 2 3

    Writer: 20 written, 16 acknowledged
    Reader 0: the last entry is 15
    Final length: 16, sealed by reader 0
    Repair: 16 short before, 0 short after
    """
  with_tool(() => expect_repair(arguments, 0, ending, returns))
}

test "an entry that can't be read keeps only its own range from moving" with scenarios {
  arguments = "--seed 12 --entries 30 --readers 1 --outage 1h"
  ending = """
    Placement, from version 3 of the record:
      entries 0-26   nodes 0 1 2 3
      entries 27-28  nodes 4 5 2 3

    Writer: 30 written, 25 acknowledged
    Reader 0: the last entry is 28
    Final length: 29, sealed by reader 0
    Repair: 29 short before, 27 short after
      entries 0-26: 27 short, 1 unreadable
      entries 27-28: moved from nodes 4 1 2 3
    """
  with_tool(() => expect_repair(arguments, 3, ending))
}

test "the one spare takes the leftmost place, and the other lost node stays" with scenarios {
  arguments = "--seed 7 --entries 24 --readers 1 --outage 1h --nodes 5"
  ending = """
    Placement, from version 4 of the record:
      entries 0-17   nodes 4 1 2 3
      entries 18-23  nodes 4 1 2 3

    Writer: 24 written, 20 acknowledged
    Reader 0: the last entry is 23
    Final length: 24, sealed by reader 0
    Repair: 23 short before, 18 short after
      entries 0-17: moved from nodes 0 1 2 3
      entries 0-17: 13 short, 0 unreadable
      entries 18-23: 5 short, 0 unreadable
    """
  with_tool(() => expect_repair(arguments, 3, ending))
}

test "a trace adds the repairer's packets and saves, and changes nothing else" with scenarios {
  arguments = "--seed 136 --entries 20 --readers 1 --outage 1h --repair"
  with_tool(() => {
    lines = run_command("{arguments} --trace").stdout.lines().map(line => "{line}")
    rest = lines.filter(line => not line.contains(" -> ") and not line.contains("repairer saves"))
    expect rest.join("\n") + "\n" == run_command(arguments).stdout
    for words in [
      "repairer -> store: fetch",
      "repairer -> node 0: fence (lost)",
      "repairer -> node 1: read 0",
      "repairer -> node 4: copy 0",
      "node 4 -> repairer: copied 0",
      " ms  repairer saves version 4: entries 0-15 moved to nodes 4 1 5 3",
    ] {
      expect lines.any(line => line.ends_with(words))
    }
  })
}

test "--lost-after does nothing without --repair, and --help has both" with scenarios {
  with_tool(() => {
    expect run_command("--seed 25 --lost-after 1ms") == CommandResult { stdout: race.utf8_lossy() }
    help = run_command("--help").stdout
    expect help.contains("\n  --repair  ") and help.contains("\n  --lost-after TIME  ")
  })
}

test "a repair of the tail moves its range, and leaves an unreadable entry before it alone"
    with scenarios {
  arguments = "--seed 12 --entries 30 --readers 1 --outage 1h --repair-from 27"
  ending = """
    Placement, from version 3 of the record:
      entries 0-26   nodes 0 1 2 3
      entries 27-28  nodes 4 5 2 3

    Writer: 30 written, 25 acknowledged
    Reader 0: the last entry is 28
    Final length: 29, sealed by reader 0
    Repair from entry 27: 2 short before, 0 short after
      entries 27-28: moved from nodes 4 1 2 3
    """
  with_tool(() => expect_repair(arguments, 0, ending))
}

test "a repair that starts inside a range restores just the copies from there on" with scenarios {
  arguments = "--seed 38 --entries 12 --readers 1 --failures 0 --loss 20 --repair-from 6 --map"
  ending = """
    Copies on each node (w from the writer, r restored by a reader, c copied by the repairer):
      entry  0 1 2 3 4 5 6 7
          0  w w w . . . . .
          1  . . w w . . . .
          2  w . w w . . . .
          3  w w . w . . . .
          4  w w w . . . . .
          5  . . w w . . . .
          6  w . w w . . . .
          7  w c . w . . . .
          8  c w w . . . . .
          9  . w w r . . . .  not acknowledged
         10  w . w r . . . .  not acknowledged
         11  w w . r . . . .  not acknowledged

    Placement, from version 2 of the record:
      entries 0-11  nodes 0 1 2 3

    Writer: 12 written, 9 acknowledged
    Reader 0: the last entry is 11
    Final length: 12, sealed by reader 0
    Repair from entry 6: 2 short before, 0 short after
    """
  with_tool(() => expect_repair(arguments, 0, ending))
}

test "a tail that has no spare stays short, and the range before it isn't counted" with scenarios {
  arguments = "--seed 7 --entries 24 --readers 1 --outage 1h --nodes 5 --repair-from 18"
  ending = """
    Placement, from version 3 of the record:
      entries 0-17   nodes 0 1 2 3
      entries 18-23  nodes 4 1 2 3

    Writer: 24 written, 20 acknowledged
    Reader 0: the last entry is 23
    Final length: 24, sealed by reader 0
    Repair from entry 18: 5 short before, 5 short after
      entries 18-23: 5 short, 0 unreadable
    """
  with_tool(() => expect_repair(arguments, 3, ending))
}

test "a dead node that's only named before --repair-from keeps its place" with scenarios {
  arguments =
    "--seed 133 --entries 16 --readers 1 --failures 1 --outage 1h --loss 10 --repair-from 10 --map"
  ending = """
    Copies on each node (w from the writer, r restored by a reader, c copied by the repairer):
      entry  0 1 2 3 4 5 6 7
          0  w w w . . . . .
          1  . . w w . . . .
          2  w . w w . . . .
          3  w . . w . . . .
          4  w . w . . . . .
          5  . . w w . . . .
          6  w . w w . . . .
          7  w . . w . . . .
          8  w . w . . . . .
          9  . . w w . . . .
         10  w . w c . . . .
         11  w . . r r . . .  not acknowledged
         12  w . r . r . . .  not acknowledged
         13  . . w . . . . .  past the end
         14  w . . w . . . .  past the end
         15  . . . . . . . .  past the end

    Placement, from version 3 of the record:
      entries 0-10   nodes 0 1 2 3
      entries 11-12  nodes 0 4 2 3

    Writer: 16 written, 11 acknowledged
    Reader 0: the last entry is 12
    Final length: 13, sealed by reader 0
    Repair from entry 10: 1 short before, 0 short after
    """
  with_tool(() => expect_repair(arguments, 0, ending))
}

test "past the last entry, there's nothing to repair" with scenarios {
  start = each("16", "100", "9223372036854775807")
  arguments = "--seed 136 --entries 20 --readers 1 --outage 1h --repair-from {start}"
  ending = """
    Placement, from version 3 of the record:
      entries 0-15  nodes 0 1 2 3
      no entries    nodes 4 1 2 3

    Writer: 20 written, 16 acknowledged
    Reader 0: the last entry is 15
    Final length: 16, sealed by reader 0
    Repair from entry {start}: 0 short before, 0 short after
    """
  with_tool(() => expect_repair(arguments, 0, ending))
}

test "a range that starts before --repair-from moves, once its spare has the earlier entries too"
    with scenarios {
  arguments = "--seed 133 --entries 16 --readers 1 --failures 1 --outage 1h --loss 10 --map"
  with_tool(() => {
    // All that a whole repair copies before entry 9 goes to the spare.
    whole = run_command("{arguments} --repair").stdout
    stdout = whole.replace("Repair: 9 short", "Repair from entry 9: 2 short")
    expect run_command("{arguments} --repair --repair-from 9") == CommandResult { stdout }
  })
}

test "a range stays if its spare can't be given an earlier entry, and its tail is short"
    with scenarios {
  // Entry 3 is only on nodes 0 and 1, which are dead. Node 0 is named for entry 26 too.
  arguments = "--seed 12 --entries 30 --readers 1 --outage 1h --repair-from 26"
  ending = """
    Placement, from version 3 of the record:
      entries 0-26   nodes 0 1 2 3
      entries 27-28  nodes 4 5 2 3

    Writer: 30 written, 25 acknowledged
    Reader 0: the last entry is 28
    Final length: 29, sealed by reader 0
    Repair from entry 26: 3 short before, 1 short after
      entries 0-26: 1 short, 0 unreadable
      entries 27-28: moved from nodes 4 1 2 3
    """
  with_tool(() => expect_repair(arguments, 3, ending))
}

// A repair of the tail that moves one range, and leaves nothing short.
data TailMove {
  arguments: Text,
  repair_from: Int,
  sealed_version: Int,
  entries: Text,
  old_group: Text,
  new_group: Text,
  short_before: Int,
}

test "a tail's range moves past dead spares" with scenarios {
  move = each(
    TailMove {
      arguments: "--seed 5 --outage 1h --lost-after 30s",
      repair_from: 33,
      sealed_version: 3,
      entries: "33-59",
      old_group: "0 1 4 3",
      new_group: "5 1 4 3",
      short_before: 21,
    },
    TailMove {
      arguments: "--seed 2 --nodes 60 --group 10 --copies 5 --acks 3 --entries 1000 --failures 35"
        + " --outage 1h",
      repair_from: 966,
      sealed_version: 36,
      entries: "966-999",
      old_group: "38 24 25 40 17 32 41 7 43 31",
      new_group: "38 24 44 40 17 32 41 7 43 31",
      short_before: 18,
    },
    TailMove {
      arguments: "--seed 1 --nodes 12 --readers 1 --failures 6 --outage 1h --lost-after 59s",
      repair_from: 55,
      sealed_version: 7,
      entries: "55-57",
      old_group: "8 7 2 3",
      new_group: "8 7 2 9",
      short_before: 2,
    },
  )

  arguments = "{move.arguments} --repair-from {move.repair_from}"
  with_tool(() => {
    plain = run_command(arguments).stdout
    stdout = plain
        .replace(
          "from version {move.sealed_version} of",
          "from version {move.sealed_version + 1} of",
        )
        .replace(
          "{move.entries}  nodes {move.old_group}\n",
          "{move.entries}  nodes {move.new_group}\n",
        )
      + "Repair from entry {move.repair_from}: {move.short_before} short before, 0 short after\n"
      + "  entries {move.entries}: moved from nodes {move.old_group}\n"
    expect run_command("{arguments} --repair") == CommandResult { stdout }
  })
}

test "a repair whose spares are all dead still ends" with scenarios {
  arguments = "--seed 2 --nodes 6 --entries 40 --readers 1 --failures 3 --outage 1h"
    + " --lost-after 30s --repair-from 17"
  ending = """
    Placement, from version 4 of the record:
      entries 0-14   nodes 0 1 2 3
      entries 15-16  nodes 4 1 2 3
      entries 17-39  nodes 4 5 2 3

    Writer: 40 written, 37 acknowledged
    Reader 0: the last entry is 39
    Final length: 40, sealed by reader 0
    Repair from entry 17: 18 short before, 17 short after
      entries 17-39: 17 short, 0 unreadable
    """
  with_tool(() => expect_repair(arguments, 3, ending))
}

test "with --lost-after over --patience, the repair ends before any node is lost" with scenarios {
  ending = """
    Placement, from version 3 of the record:
      entries 0-32   nodes 0 1 2 3
      entries 33-59  nodes 0 1 4 3

    Writer: 60 written, 58 acknowledged
    Reader 0: the last entry is 59
    Reader 1: the last entry is 59
    Reader 2: the last entry is 59
    Final length: 60, sealed by reader 2
    Repair: 54 short before, 53 short after
      entries 0-32: 33 short, 0 unreadable
      entries 33-59: 20 short, 0 unreadable
    """
  with_tool(() => expect_repair("--seed 5 --outage 1h --lost-after 2m", 3, ending))
}

test "--repair-from does nothing if it's 0 or there's no --repair, and --help has it"
    with scenarios {
  (arguments, start) = each(
    ("--seed 136 --entries 20 --readers 1 --outage 1h --repair", 0),
    ("--seed 38 --entries 12 --readers 1 --failures 0 --loss 20", 6),
  )

  extra = each("", " --map --trace")
  with_tool(() => {
    expect run_command("{arguments}{extra} --repair-from {start}") == run_command(arguments + extra)
    expect run_command("--help").stdout.contains("\n  --repair-from N  ")
  })
}

// Runs a scenario with and without --repair. Returns the two printouts, if the log was sealed.
fn check_repair(scenario: Scenario) -> (Printout, Printout)? {
  plain = run_command(arguments_for(Scenario { ..scenario, map: true, repair_from: 0 }))
  start = scenario.repair_from
  result = run_command(arguments_for(Scenario { ..scenario, map: true, repair: true }))
  if plain.exit_code == 1 {
    expect result == plain
    return none
  }

  (before, after) = (Printout(plain.stdout), Printout(result.stdout))
  cluster = finished_run(Scenario { ..scenario, repair: true }).cluster
  after.expect_true_repair(before, cluster, scenario.copies, start)
  after.expect_no_holes(scenario.copies, scenario.acks)
  expect result.stderr == ""
  expect result.exit_code == if after.count_short(scenario.copies, start) > 0 { 3 } else { 0 }
  (before, after)
}

test "what a repair prints is true, and there's no hole wherever it stops" (seed: u64)
    with scenarios {
  patience = each(Duration.from_ms(Int(60 + seed % 200)), 1m)
  lost_after = Duration.from_ms(Int(1 + seed % 97))
  repair_from = each(0, random_start(seed))
  with_tool(() => {
    _ = check_repair(Scenario { ..printed_scenario(seed), patience, lost_after, repair_from })
  })
}

// Returns the lines that the repair printed.
fn check_repair_of_dead_nodes(seed: u64, repair_from: Int = 0) -> List<Text> {
  scenario = Scenario { ..random_scenario(seed), outage: 1h, patience: 10s, repair_from }
  (before, after) = check_repair(scenario) else return []
  after.expect_best_repair(before, scenario.copies, scenario.nodes, repair_from)
  if repair_from > 0 {
    traced = run_command(arguments_for(Scenario { ..scenario, repair: true, trace: true }))
    before.expect_skipped(traced.stdout, scenario.copies, repair_from)
  }

  // It doesn't wait for anything once the entries that it's for are whole.
  repairer = finished_run(Scenario { ..scenario, repair: true }).cluster.repairer
  expect repairer.is_finished() == (after.count_short(scenario.copies, repair_from) == 0)
  after.repair
}

test "with nodes dead for good, a repair ends as a plain model says" (seed: u64) with scenarios {
  repair_from = each(0, random_start(seed))
  with_tool(() => { _ = check_repair_of_dead_nodes(seed, repair_from) })
}

test "the model agrees on fixed runs, which have each way that a range can end up" with scenarios {
  set_time_limit(120s)

  // A tail that's short after its move is rare, and these seeds have four.
  (first_seed, is_tail) = each((0, false), (600, true))
  with_tool(() => {
    var endings = Set<Text>()
    for seed in first_seed..first_seed + 400 {
      lines =
        check_repair_of_dead_nodes(u64(seed), if is_tail { random_start(u64(seed)) } else { 0 })
      for at in 1..lines.size {
        is_same_range = lines[at].cut(':').0 == lines[at - 1].cut(':').0
        endings.add(
          if lines[at].contains(" moved ") {
            "moved"
          } else if is_same_range {
            "moved, but short"
          } else if lines[at].ends_with(" 0 unreadable") {
            "no spare"
          } else {
            "unreadable"
          }
        )
      }
    }

    expect endings.size == 4
  })
}
