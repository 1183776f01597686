// Reads back what drawn runs print without --repair, and compares it with the cluster.
import server/scenarios { run_command }
import ../cluster { Cluster }
import ../drawn { random_scenario }
import ../main { with_tool }
import ../scenario { Scenario }
import ../simulation { finished_run }
import ./helpers { arguments_for, printed_scenario }
import ./printout { Printout }

// Runs a scenario through the command and also directly, and compares the two.
fn check_printout(scenario: Scenario) {
  cluster = finished_run(scenario).cluster
  result = run_command(arguments_for(Scenario { ..scenario, map: true }))
  expect result.stderr == ""
  expect result.exit_code == if cluster.store.record.state is :sealed(_) { 0 } else { 1 }

  printout = Printout(result.stdout)
  printout.expect_true_of(cluster)
  printout.expect_no_holes(scenario.copies, scenario.acks)
}

type Ending =
  | swap_by_writer
  | swap_by_reader
  | empty_last_range
  | copies_past_the_end
  | reader_without_seal
  | wide_map
  | left_recovering
  | left_open_after_swap
  | left_restoring_different_entries

fn has_ending(cluster: Cluster, ending: Ending) -> Bool {
  record = cluster.store.record
  writer = cluster.writer
  last_first = record.layout.current().first
  length = record.seal()?.length
  match ending {
    :swap_by_writer => length is not none and writer.record.layout.ranges.size > 1
    :swap_by_reader =>
      record.layout != writer.record.layout and record.layout != writer.replication.layout
    :empty_last_range => last_first > 0 and length == last_first
    :copies_past_the_end => length is some(end) and cluster.nodes.any(node => node.entries.has(end))
    :reader_without_seal => length is not none and cluster.readers[0].seal is none
    :wide_map => length is not none and cluster.nodes.size > 10
    :left_recovering => record.state == :recovering
    :left_open_after_swap => record.state == :open and last_first > 0
    :left_restoring_different_entries => {
      entries = cluster.readers.filter_map(reader => {
        :searching(search) = reader.phase else return none
        if search.step is :restoring(_) { some(search.entry()) } else { none }
      })

      length is none and Set.of(entries).size > 1
    }
  }
}

test "what's printed is what the record, the disks and the readers hold" (seed: u64)
    with scenarios {
  with_tool(() => check_printout(printed_scenario(seed)))
}

test "what's printed is true wherever --patience cuts a recovery off" (seed: u64) with scenarios {
  patience = Duration.from_ms(Int(30 + seed % 70))
  with_tool(() => check_printout(Scenario { ..random_scenario(seed), patience }))
}

test "the reason is true wherever dead nodes with no spare leave a recovery stuck" (seed: u64)
    with scenarios {
  drawn = Scenario { ..random_scenario(seed), outage: 1h, patience: 2s }
  with_tool(() => check_printout(Scenario { ..drawn, nodes: drawn.group, acks: drawn.copies }))
}

test "a run that ends before anything of note prints no story, and the rest is true"
    with scenarios {
  with_tool(() => {
    scenario = printed_scenario(2794950462343110228)
    expect run_command(arguments_for(scenario)).stdout.starts_with("Placement, ")
    check_printout(scenario)
  })
}

test "an empty line only parts two blocks, and a trace alone is a story" (seed: u64)
    with scenarios {
  patience = Duration.from_ms(Int(1 + seed % 30))
  (trace, map) = (each(false, true), each(false, true))
  scenario = Scenario { ..random_scenario(seed), patience, trace, map }
  with_tool(() => {
    lines = run_command(arguments_for(scenario)).stdout.lines()
    expect not lines[0].is_empty()
    for at in 1..lines.size {
      starts_block = lines[at].words().first() is some("Copies" | "Placement," | "Writer:")
      expect lines[at - 1].is_empty() == starts_block
    }
  })
}

test "what's printed is true of three runs with each ending, however rare" with scenarios {
  ending = each(Ending.all)
  with_tool(() => {
    var found = 0
    for seed in 0..20_000 {
      scenario = printed_scenario(u64(seed))
      if not has_ending(finished_run(scenario).cluster, ending) { continue }
      check_printout(scenario)
      found += 1
      if found == 3 { break }
    }

    expect found == 3
  })
}
