// Options that make no sense, whatever their size.
import server/scenarios { run_command }
import ../main { with_tool }

test "options that make no sense are refused" with scenarios {
  (arguments, message) = each(
    ("--acks 4", "--acks can't be more than --copies"),
    ("--copies 5", "--copies can't be more than --group"),
    ("--nodes 3", "--group can't be more than --nodes"),
    ("--acks 0", "must be at least 1"),
    ("--readers 0", "must be 1 to 1000"),
    ("--reader-crashes 3", "--reader-crashes must be less than --readers"),
    ("--loss 101", "must be 0 to 100"),
    ("--patience 0s", "must be more than 0s"),
    ("--patience soon", "--patience has to be a length of time, such as 250ms"),
    ("--repair --repair-from -1", "--repair-from must be at least 0"),
    ("--repair-from -1", "--repair-from must be at least 0"),
    ("--repair --repair-from 1.5", "--repair-from has to be an integer"),
    ("--nodes many", "--nodes has to be an integer"),
  )

  with_tool(() => {
    result = run_command(arguments)
    expect result.exit_code == 2 and result.stdout == ""
    expect result.stderr.contains(message)
  })
}
