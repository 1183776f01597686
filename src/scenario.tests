// These only read the options, so a run that's wrongly accepted costs nothing.
fn is_accepted(arguments: Str) -> Bool {
  _ = cli.parse<Scenario>("sealog", arguments.words().list()) catch _ { return false }
  true
}

test "runs that would use up the memory, or look like a hang, are refused" {
  arguments = each(
    "--failures 4294967295",
    "--nodes 4294967295",
    "--readers 4294967295",
    "--nodes 100000 --entries 100000 --map",
    "--loss 100 --patience 10000h",
  )

  expect not is_accepted(arguments)
}
