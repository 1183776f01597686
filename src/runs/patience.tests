// Checks when --patience ends a run or a repair, and how the repair follows on from the run.
import ../drawn { random_scenario }
import ../layout { NodeId }
import ../scenario { Scenario }
import ../simulation {
  audited_run, down_nodes, finished_run, has_everyone_finished, time_of_last_progress,
}
import ./history { Step, history, time_of }

// Some of these are cut off after the seal, while the writer or a reader is still at work.
fn impatient_scenario(seed: u64) -> Scenario {
  Scenario { ..random_scenario(seed), patience: Duration.from_ms(Int(30 + seed % 300)) }
}

// The copy that a step tells the repairer of, if any.
fn copy_reported(step: Step) -> (NodeId, Size)? {
  arrival = try step.arrival
  :reply(:repairer, :node(node, :found(entry, _) | :copied(entry))) =
    arrival.packet else return none
  if arrival.is_lost { none } else { (node, entry) }
}

test "--patience cuts a run off once nobody has got further for that long, and no sooner" (
  seed: u64,
) {
  scenario = random_scenario(seed)
  patience = Duration.from_ms(Int(1 + seed % 150))
  var expected = List<Step>(), last_progress = 0ms
  var reached = (0, List<Text>.filled(scenario.readers, "opening"))
  for step in history(scenario) {
    if step.at - last_progress > patience { break }
    expected.push(step)
    if step.has_detour or (step.acknowledged, step.stages) != reached { last_progress = step.at }
    reached = (step.acknowledged, step.stages)
  }

  expect history(Scenario { ..scenario, patience }) == expected
}

test "a repair follows the same run, and then only the repairer acts and nodes come back" (
  seed: u64,
) {
  scenario = if each(false, true) { impatient_scenario(seed) } else { random_scenario(seed) }
  plain = history(scenario)
  steps = history(Scenario { ..scenario, repair: true })
  expect steps[..plain.size] == plain

  is_sealed =
    plain.any(step => step.story.any(line => line.contains(" saves ") and line.contains("sealed")))
  expect (steps.size > plain.size) == is_sealed
  for step in steps[plain.size..] {
    expect step.actors.all(client => client == :repairer)
    expect step.story.all(line => line.contains("repairer") or line.ends_with(" comes back"))
  }
}

test "a repair has --patience afresh, and again for each new copy, untried spare and move" (
  seed: u64,
) {
  scenario = Scenario { ..impatient_scenario(seed), lost_after: 50ms }
  plain = history(scenario)
  steps = history(Scenario { ..scenario, repair: true })[plain.size..]
  start = steps.first()?.at else return
  expect 0s <= start - plain[plain.size - 1].at <= scenario.patience

  var known = Set<(NodeId, Size)>(), last_progress = start, untried_spares = 0
  for step in steps {
    expect step.at - last_progress <= scenario.patience
    is_new_copy = copy_reported(step) is some(held) and known.add(held)
    has_picked = step.untried_spares > untried_spares
    untried_spares = step.untried_spares
    if is_new_copy or has_picked or step.story.any(line => line.starts_with("repairer saves")) {
      last_progress = step.at
    }
  }

  // An unfinished repairer has a timeout every 25 ms, and the next one would have been too late.
  has_finished = audited_run(Scenario { ..scenario, repair: true }).repairer.is_finished()
  expect has_finished or steps[steps.size - 1].at + 25ms - last_progress > scenario.patience
}

test "a node that comes back just after --patience ended the run is back for the repair" {
  var found = 0
  for seed in 0..1000 {
    scenario = Scenario { ..impatient_scenario(u64(seed)), failures: 1, outage: 1h }
    simulation = finished_run(scenario)
    if has_everyone_finished(simulation) or simulation.cluster.store.record.seal() is none {
      continue
    }

    [node] = down_nodes(simulation).keys() else continue

    // With this outage, the node's return is the first event that's too late for the run.
    back = time_of_last_progress(simulation) + scenario.patience + 1us
    outage = back - (time_of(history(scenario), "node {node} goes down") else panic("it's down"))
    steps = history(Scenario { ..scenario, outage, repair: true })
    expect time_of(steps, "node {node} comes back") == back
    found += 1
  }

  expect found > 0
}
