// Reads back what drawn repairs print, and compares it with the cluster and a plain model.
import server/scenarios { run_command }
import ../drawn { random_scenario, random_repair_from }
import ../main { with_tool }
import ../scenario { Scenario }
import ../simulation { finished_run }
import ./helpers { arguments_for, printed_scenario }
import ./printout { Printout }

// Runs a scenario with and without --repair. Returns the two printouts, if the log was sealed.
fn check_repair(scenario: Scenario) -> (Printout, Printout)? {
  plain = run_command(arguments_for(Scenario { ..scenario, map: true, repair_from: 0 }))
  result = run_command(arguments_for(Scenario { ..scenario, map: true, repair: true }))
  if plain.exit_code == 1 {
    expect result == plain
    return none
  }

  repair_from = scenario.repair_from
  (before, after) = (Printout(plain.stdout), Printout(result.stdout))
  cluster = finished_run(Scenario { ..scenario, repair: true }).cluster
  after.expect_true_repair(before, cluster, scenario.copies, repair_from)
  after.expect_no_holes(scenario.copies, scenario.acks)
  expect result.stderr == ""
  expect result.exit_code == if after.count_short(scenario.copies, repair_from) > 0 { 3 } else { 0 }
  (before, after)
}

// Returns the lines that the repair printed.
fn check_repair_of_dead_nodes(seed: u64, repair_from: Int = 0) -> List<Text> {
  scenario = Scenario { ..random_scenario(seed), outage: 1h, patience: 10s, repair_from }
  (before, after) = check_repair(scenario) else return []
  after.expect_best_repair(before, scenario.copies, scenario.nodes, repair_from)
  if repair_from > 0 {
    traced = run_command(arguments_for(Scenario { ..scenario, repair: true, trace: true }))
    before.expect_skipped(traced.stdout, scenario.copies, repair_from)
  }

  // It doesn't wait for anything once the entries that it's for are whole.
  repairer = finished_run(Scenario { ..scenario, repair: true }).cluster.repairer
  expect repairer.is_finished() == (after.count_short(scenario.copies, repair_from) == 0)
  after.repair
}

test "what a repair prints is true, and there's no hole wherever it stops" (seed: u64)
    with scenarios {
  patience = each(Duration.from_ms(Int(60 + seed % 200)), 1m)
  lost_after = Duration.from_ms(Int(1 + seed % 97))
  repair_from = each(0, random_repair_from(seed))
  with_tool(() => {
    _ = check_repair(Scenario { ..printed_scenario(seed), patience, lost_after, repair_from })
  })
}

test "with nodes dead for good, a repair ends as a plain model says" (seed: u64) with scenarios {
  repair_from = each(0, random_repair_from(seed))
  with_tool(() => { _ = check_repair_of_dead_nodes(seed, repair_from) })
}

test "the model agrees on fixed runs, which have each way that a range can end up" with scenarios {
  set_time_limit(120s)

  // A tail that's short after its move is rare, and these seeds have four.
  (first_seed, is_tail) = each((0, false), (600, true))
  with_tool(() => {
    var endings = Set<Text>()
    for seed in first_seed..first_seed + 400 {
      lines = check_repair_of_dead_nodes(
        u64(seed),
        if is_tail { random_repair_from(u64(seed)) } else { 0 },
      )
      for at in 1..lines.size {
        is_same_range = lines[at].cut(':').0 == lines[at - 1].cut(':').0
        endings.add(
          if lines[at].contains(" moved ") {
            "moved"
          } else if is_same_range {
            "moved, but short"
          } else if lines[at].ends_with(" 0 unreadable") {
            "no spare"
          } else {
            "unreadable"
          }
        )
      }
    }

    expect endings.size == 4
  })
}
