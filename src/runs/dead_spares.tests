// Seals and repairs that have to get past spares that are dead for good.
import random
import ../layout { NodeId }
import ../scenario { Scenario }
import ../simulation { Simulation, down_nodes, kill, kill_spares, now, time_of_last_progress }

// A cluster with up to 200 spares, in which nothing fails unless a test says so.
fn with_many_spares(edit rng: random.Rng) -> Scenario {
  group = rng.between(2, 5)
  copies = rng.between(2, group)
  Scenario {
    seed: u64(rng.below(1_000_000)),
    nodes: group + rng.between(1, 200),
    group,
    copies,
    acks: copies,
    entries: 40,
    readers: rng.between(1, 3),
    failures: 0,
    loss: rng.below(25),
    patience: 1s,
  }
}

test "a reader gets past the hundreds of dead nodes that the writer swapped out" {
  faults = Scenario { group: 5, copies: 5, acks: 5, outage: 1h, loss: 0 }
  scenario = each(
    Scenario {
      ..faults,
      seed: 5,
      nodes: 3000,
      group: 1500,
      entries: 1500,
      failures: 250,
      patience: 10s,
    },
    Scenario { ..faults, seed: 14, nodes: 20_000, group: 10_000, entries: 10_000, failures: 1400 },
  )

  var simulation = Simulation(scenario), readers_start = 0s
  while simulation.step() {
    _ = simulation.take_story()
    if simulation.stage is :writing(_) { readers_start = now(simulation) }
  }

  expect simulation.cluster.store.record.seal() is not none
  expect now(simulation) - readers_start < 2s  // Trying each in turn takes over ten.
}

test "dead spares, however many, don't stop a seal while one live spare is left" (seed: u64) {
  var rng = random.new(seed)
  var simulation = Simulation(with_many_spares(edit rng))
  kill_spares(edit simulation, edit rng, live: 1)

  // The writer meets the dead spares too, unless the node fails as it ends.
  (fails_at, failed) = (each(10, 40), NodeId(rng.below(2)))
  while simulation.step() {
    if simulation.cluster.writer.entries.size >= fails_at or simulation.stage is :recovering {
      kill(edit simulation, failed)
    }
  }

  // No spare helps with an entry whose nodes are all dead, since nobody can read it or deny it.
  record = simulation.cluster.store.record
  last = record.layout.current()
  has_dead_stripe = List
    .filled_by(last.group.size, at => record.layout.stripe(last.first + at))
    .any(stripe => stripe.all(node => down_nodes(simulation).has(node)))
  expect record.seal() is not none or has_dead_stripe
}

test "if every spare is dead, they don't put off the end of the run" (seed: u64) {
  var rng = random.new(seed)
  var simulation = Simulation(Scenario { ..with_many_spares(edit rng), entries: 8, loss: 0 })
  kill_spares(edit simulation, edit rng, live: 0)
  kill(edit simulation, 0)
  while simulation.step() { expect now(simulation) < 2s }
}

test "dead spares, however many, don't keep a range from moving to the lowest live one" (
  seed: u64,
) {
  var rng = random.new(seed)
  drawn = with_many_spares(edit rng)

  // The shorter one takes slow nodes for lost, so which spare it ends on is up to chance.
  is_hasty = each(false, true)
  lost_after = Duration.from_ms(if is_hasty { rng.between(1, 50) } else { rng.between(500, 1500) })
  repair_from = rng.below(30)
  var simulation = Simulation(Scenario {
    ..drawn,
    repair: true,
    repair_from,
    lost_after,
    patience: lost_after + 1s,
  })

  while simulation.stage is not :repairing(_) and simulation.step() {}
  length = simulation.cluster.store.record.seal()?.length else return
  if length <= repair_from { return }

  // Every entry has all its copies, so the last range can be read without one of its nodes.
  (last, start) = (length - 1, now(simulation))
  layout = copy simulation.cluster.store.record.layout
  failed = layout.stripe(last)[0]
  kill_spares(
    edit simulation,
    edit rng,
    live: min(rng.between(1, 3), drawn.nodes - drawn.group),
    entry: last,
  )
  kill(edit simulation, failed)
  while simulation.step() {}

  old_group = layout.range_of(last).group
  spare = List
    .filled_by(drawn.nodes, node => NodeId(node))
    .filter(node => not old_group.has(node) and not down_nodes(simulation).has(node))[0]
  after = simulation.survey().ranges[layout.range_id_of(last)]
  expect after.short == 0
  if is_hasty { return }
  expect after.range.group == old_group.map(node => if node == failed { spare } else { node })

  // It waits for the failed node, for its first spare, and then for all the others at once.
  expect time_of_last_progress(simulation) - start < lost_after * 3 + 2s
}

test "a repair whose spares are all dead ends, in a time that doesn't depend on how many" (
  seed: u64,
) {
  var rng = random.new(seed)
  drawn = Scenario { ..with_many_spares(edit rng), loss: 0 }
  var simulation = Simulation(Scenario { ..drawn, repair: true, lost_after: 500ms, patience: 1.5s })
  while simulation.stage is not :repairing(_) { expect simulation.step() }

  start = now(simulation)
  kill_spares(edit simulation, edit rng, live: 0)
  kill(edit simulation, simulation.cluster.store.record.layout.stripe(0)[0])
  while simulation.step() { expect now(simulation) - start < 4s }
}
