// How whole runs end with a repair, if the nodes come back.
import ../audit { has_every_copy }
import ../drawn { random_scenario, random_repair_from }
import ../scenario { Scenario }
import ../simulation { audited_run }

test "a repair restores every copy, if the nodes come back in time" (seed: u64) {
  expect has_every_copy(audited_run(Scenario { ..random_scenario(seed), repair: true }))
}

test "a repair restores every copy, even if it takes slow nodes for lost" (seed: u64) {
  lost_after = Duration.from_ms(Int(1 + seed % 100))
  expect has_every_copy(audited_run(Scenario { ..random_scenario(seed), repair: true, lost_after }))
}

test "a repair of the tail restores its copies and ends, whoever it takes for lost" (seed: u64) {
  lost_after = each(Duration.from_ms(Int(1 + seed % 100)), 2s)
  repair_from = random_repair_from(seed)
  cluster = audited_run(Scenario { ..random_scenario(seed), repair: true, lost_after, repair_from })
  expect cluster.repairer.is_finished() and has_every_copy(cluster, repair_from)
}

test "the repairer once read from a node in this run, just after the store had saved its move" {
  expect has_every_copy(audited_run(Scenario {
    ..random_scenario(5001),
    repair: true,
    lost_after: 2ms,
  }))
}
