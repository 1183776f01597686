// What the tests of the command share.
import server/scenarios { CommandResult, run_command }
import ../drawn { random_scenario }
import ../scenario { Scenario }

// What --seed 25 prints.
pub const race: [u8] = embed "../../test/race.out"

// The command line that asks for just this scenario.
pub fn arguments_for(scenario: Scenario) -> Text {
  "--seed {scenario.seed} --nodes {scenario.nodes} --group {scenario.group}"
    + " --copies {scenario.copies} --acks {scenario.acks} --entries {scenario.entries}"
    + " --readers {scenario.readers} --writer {scenario.writer.name}"
    + " --reader-crashes {scenario.reader_crashes} --failures {scenario.failures}"
    + " --outage {scenario.outage.ms()}ms --loss {scenario.loss}"
    + " --patience {scenario.patience.ms()}ms --lost-after {scenario.lost_after.ms()}ms"
    + " --repair-from {scenario.repair_from}"
    + (if scenario.repair { " --repair" } else { "" })
    + (if scenario.trace { " --trace" } else { "" })
    + (if scenario.map { " --map" } else { "" })
}

// Some of these get enough nodes to widen the map, and some too little patience to finish.
pub fn printed_scenario(seed: u64) -> Scenario {
  drawn = random_scenario(seed)
  Scenario {
    ..drawn,
    nodes: if seed % 3 == 0 { drawn.nodes + 8 } else { drawn.nodes },
    patience: if seed % 4 == 0 { 200ms } else { drawn.patience },
  }
}

// A repair has to leave the story as it is without one, apart from the nodes that come back.
pub fn expect_repair(arguments: Str, exit_code: u8, ending: Str, returns: Str = "") {
  (story, _) = run_command(arguments).stdout.cut_text("\n\n")
  expect run_command("{arguments} --repair")
    == CommandResult { exit_code, stdout: "{story}\n{returns}\n{ending}\n" }
}
