// These only read the options, so a run that's wrongly accepted costs nothing.
import random

fn is_accepted(arguments: Str) -> Bool {
  _ = cli.parse<Scenario>("sealog", arguments.words().list()) catch _ { return false }
  true
}

test "runs that would use up the memory, or look like a hang, are refused" {
  arguments = each(
    "--failures 4294967295",
    "--nodes 4294967295",
    "--readers 4294967295",
    "--nodes 100000 --entries 100000 --map",
    "--loss 100 --patience 10000h",
  )

  expect not is_accepted(arguments)
}

// The limit, one more, or a smaller number with any count of digits.
fn size_near(edit rng: random.Rng, limit: Int) -> Int {
  match rng.below(8) {
    0 => limit + 1
    1..=3 => limit
    else => rng.between(1, min(limit, Int(10).pow(rng.below(9))))
  }
}

test "a run is accepted just when all its sizes are within the caps" (seed: u64) {
  var rng = random.new(seed)
  for _ in 0..50 {
    copies = size_near(edit rng, 100)
    group = max(copies, size_near(edit rng, 10_000))
    nodes = max(group, size_near(edit rng, 1_000_000))
    entry_limits = [1_000_000, 10_000_000 / copies, 10_000_000 / nodes]
    entries = size_near(edit rng, entry_limits[rng.below(3)])
    failures = size_near(edit rng, 1_000_000)
    readers = size_near(edit rng, 1000)
    patience_ms = size_near(edit rng, 86_400_000)
    has_map = rng.chance(0.5)
    arguments = "--nodes {nodes} --group {group} --copies {copies} --entries {entries} --acks 1"
      + " --failures {failures} --readers {readers} --patience {patience_ms}ms"
      + if has_map { " --map" } else { "" }

    is_within_caps = [nodes, entries, failures].all(size => size <= 1_000_000)
      and group <= 10_000
      and readers <= 1000
      and copies <= 100
      and patience_ms <= 86_400_000
      and entries * copies <= 10_000_000
      and (not has_map or entries * nodes <= 10_000_000)
    expect is_accepted(arguments) == is_within_caps
  }
}
