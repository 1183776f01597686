// Options that are over a cap, and what --help says of the caps.
import server/scenarios { CommandResult, run_command }
import ../main { with_tool }

fn expect_refusal(arguments: Str, message: Str) {
  expect run_command(arguments)
    == CommandResult { exit_code: 2, stderr: "sealog: {message} (see --help)\n" }
}

// These end up past 32, 64 and 128 bits, and past what a Duration holds.
fn long_numbers() -> List<Text> { List.filled_by(40, extra => "9".repeat(7 + extra)) }

test "a run that's over a cap is refused in one line, which names the cap" with scenarios {
  (arguments, message) = each(
    ("--failures 4294967295", "--failures must be 0 to 1000000"),
    ("--nodes 1000001", "--nodes must be 1 to 1000000"),
    ("--nodes 4294967296", "--nodes must be 1 to 1000000"),
    ("--entries 1000001", "--entries must be 0 to 1000000"),
    ("--nodes 20000 --group 10001", "--group must be 1 to 10000"),
    ("--readers 1001", "--readers must be 1 to 1000"),
    ("--nodes 200 --group 200 --copies 101", "--copies must be 1 to 100"),
    ("--loss 100 --patience 10000h", "--patience must be more than 0s and at most 24h"),
    ("--repair --lost-after 25h", "--lost-after must be more than 0s and at most 24h"),
    ("--lost-after 0s", "--lost-after must be more than 0s and at most 24h"),
    ("--patience 24h1us", "--patience must be more than 0s and at most 24h"),
    (
      "--entries 909091 --nodes 11 --group 11 --copies 11",
      "--entries times --copies must be at most 10000000",
    ),
    (
      "--nodes 100000 --entries 100000 --map",
      "with --map, --entries times --nodes must be at most 10000000",
    ),
  )

  with_tool(() => expect_refusal(arguments, message))
}

test "however far out a size is, the refusal gives the range that --help does" with scenarios {
  option =
    each("nodes", "group", "copies", "entries", "readers", "failures", "patience", "lost-after")
  sign = each("", "-")
  unit = if option is "patience" | "lost-after" { "h" } else { "" }
  with_tool(() => {
    help = run_command("--help").stdout
    line = help.lines().first_where(line => line.starts_with("  --{option} ")) else panic("no help")
    for number in long_numbers() {
      result = run_command("--{option} {sign}{number}{unit}")
      expect result.exit_code == 2 and result.stdout == "" and result.stderr.lines().size == 1
      expect result.stderr.starts_with("sealog: --{option} ")
      expect result.stderr.trim_suffix(" (see --help)\n").cut_text(" must be ").1 is some(range)
        and line.contains("({range})")
    }
  })
}

test "a count that another option limits is never told a false limit" with scenarios {
  (start, message) = each(
    ("--acks ", "--acks can't be more than --copies"),
    ("--acks -", "--acks must be at least 1"),
    ("--reader-crashes ", "--reader-crashes must be less than --readers"),
    ("--reader-crashes -", "--reader-crashes must be at least 0"),
  )

  with_tool(() => {
    for number in long_numbers() {
      expect_refusal(
        start + number,
        if number.to_int() is none { "{start.cut(' ').0} is out of range" } else { message },
      )
    }
  })
}

test "--help gives each option's cap" with scenarios {
  (option, range) = each(
    ("--nodes", "1 to 1000000"),
    ("--group", "1 to 10000"),
    ("--copies", "1 to 100"),
    ("--entries", "0 to 1000000"),
    ("--readers", "1 to 1000"),
    ("--failures", "0 to 1000000"),
    ("--patience", "more than 0s and at most 24h"),
    ("--lost-after", "more than 0s and at most 24h"),
  )

  with_tool(() => {
    help = run_command("--help").stdout
    expect help.lines().any(line => line.words().first() == option and line.contains("({range})"))
  })
}
