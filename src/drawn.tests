// Small scenarios with many faults, for the tests that draw their runs.
import random
import ./scenario { Scenario }

fn pick(edit rng: random.Rng, low: u32, high: u32) -> u32 { u32(rng.between(low, high)) }

// A test names one of these by its seed, so keep the draws in this order.
pub fn random_scenario(seed: u64) -> Scenario {
  var rng = random.new(seed)
  group = pick(edit rng, 1, 5)
  copies = pick(edit rng, 1, group)
  readers = pick(edit rng, 1, 4)
  Scenario {
    seed,
    nodes: pick(edit rng, group, group + 3),
    group,
    copies,
    acks: pick(edit rng, 1, copies),
    entries: pick(edit rng, 0, 24),
    readers,
    writer: if rng.chance(0.5) { :crash } else { :stall },
    reader_crashes: pick(edit rng, 0, readers - 1),
    failures: pick(edit rng, 0, 5),
    outage: Duration.from_ms(rng.between(1, 2000)),
    loss: rng.below(40),
  }
}

// A --repair-from for that scenario. It's mostly inside the log, and sometimes past its end.
pub fn random_repair_from(seed: u64) -> Int {
  var rng = random.new(~seed)
  rng.between(1, random_scenario(seed).entries + 1)
}
