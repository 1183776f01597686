import ./audit { broken_rule }

// Runs to the end, and checks the rules after every event.
fn run(scenario: Scenario) -> Cluster {
  var simulation = Simulation(scenario)
  while simulation.step() { expect broken_rule(simulation.cluster) is none }
  simulation.cluster
}

fn pick(edit rng: random.Rng, low: u32, high: u32) -> u32 { u32(rng.between(low, high)) }

fn random_scenario(seed: u64) -> Scenario {
  var rng = random.new(seed)
  group = pick(edit rng, 1, 5)
  copies = pick(edit rng, 1, group)
  Scenario {
    seed,
    nodes: pick(edit rng, group, group + 3),
    group,
    copies,
    acks: pick(edit rng, 1, copies),
    entries: pick(edit rng, 0, 24),
    readers: pick(edit rng, 1, 4),
    loss: rng.below(40),
  }
}

test "every reader learns the seal" (seed: u64) {
  expect run(random_scenario(seed)).readers.all(reader => reader.seal is not none)
}

test "an empty log is sealed with length 0" {
  expect run(Scenario { entries: 0 }).readers[0].seal?.length == 0
}

test "if nothing gets through, the run ends with the log still open" {
  expect run(Scenario { loss: 100, patience: 3s }).store.record.state == :open
}

test "some seeds make readers find different ends" {
  var races = 0
  for seed in 0..40 {
    cluster = run(Scenario { seed: u64(seed), entries: 5 })
    proposed = cluster.readers.filter_map(reader => reader.proposal()?.state)
    lengths =
      proposed.filter_map(state => if state is :sealed(seal) { some(seal.length) } else { none })
    if Set.of(lengths).size > 1 { races += 1 }
  }

  expect races > 0
}
