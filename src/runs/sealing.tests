// How whole runs end without a repair.
import ../drawn { random_scenario }
import ../scenario { Scenario }
import ../simulation { audited_run, finished_run }

test "every reader that survives learns the seal" (seed: u64) {
  scenario = random_scenario(seed)
  survivors = audited_run(scenario).readers[scenario.reader_crashes..]
  expect survivors.all(reader => reader.seal is not none)
}

test "a reader once hung in this run, after swapping a node out and back in" {
  expect audited_run(random_scenario(6725334241309985545)).readers[0].seal is not none
}

test "the log is sealed though a node never comes back" (seed: u64) {
  cluster = audited_run(Scenario { seed, entries: 20, failures: 1, outage: 1h })
  expect cluster.store.record.seal() is not none
}

test "with its only node down, the log is never sealed" {
  scenario = Scenario { group: 1, nodes: 1, copies: 1, acks: 1, failures: 20, outage: 1h }
  expect audited_run(Scenario { ..scenario, patience: 5s }).store.record.state == :recovering
}

test "the writer swaps out a failed node and carries on" {
  var swaps = 0
  for seed in 0..10 {
    writer =
      audited_run(Scenario { seed: u64(seed), acks: 3, failures: 1, outage: 1h, loss: 0 }).writer
    expect writer.entries.size == 60
    swaps += writer.record.layout.ranges.size - 1
  }

  expect swaps > 0  // A node may fail too late for the writer to notice, but not in every run.
}

test "a node that dies two seconds before the writer doesn't stop the seal" {
  quorums = Scenario { group: 5, acks: 1 }
  scenario = Scenario { ..quorums, seed: 66, entries: 1000, failures: 1, outage: 1h, loss: 0 }
  expect finished_run(scenario).cluster.store.record.seal() is not none
}

test "a stalled writer wakes, and is fenced out" (seed: u64) {
  writer = audited_run(Scenario { seed, entries: 5, writer: :stall }).writer
  expect writer.is_fenced
}

test "an empty log is sealed with length 0" {
  expect audited_run(Scenario { entries: 0 }).readers[0].seal?.length == 0
}

test "if nothing gets through, the run ends with the log still open" {
  expect audited_run(Scenario { loss: 100, patience: 3s }).store.record.state == :open
}

test "some seeds make readers find different ends" {
  var races = 0
  for seed in 0..100 {
    cluster = audited_run(Scenario { seed: u64(seed), entries: 5, failures: 0 })
    proposed = cluster.readers.filter_map(reader => reader.proposal()?.state)
    lengths =
      proposed.filter_map(state => if state is :sealed(seal) { some(seal.length) } else { none })
    if Set.of(lengths).size > 1 { races += 1 }
  }

  expect races > 0
}
