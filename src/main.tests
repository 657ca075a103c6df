// These tests run the real main on a simulated machine.
import server/scenarios { CommandResult, run_command, start_command, write_file }

const accounts_file =
  `[{"name":"ops","floor_cents":10000,"overdraft":{"tiers":[{"fee_cents":3500}]}},`
    + `{"name":"tax","floor_cents":5000001,"overdraft":{"tiers":[{"fee_cents":3500}]}}]`

const two_days = "date,cents\n2026-03-02,-100000\n2026-03-03,+100000\n"
const command = "accounts.json flows --rate 3.65"

const full_report = """
  account  days    floor $   target $  fees $/day  idle $/day  cost $/day  at floor $/day
  ops         2     100.00   1,361.90      0.0026      0.1362      0.1388         17.5100
  tax         2  50,000.01  50,000.01      0.0000      5.0000      5.0000          5.0000

  """

fn with_tool(scene: fn()) {
  files: [(Str, [u8])] = [
    ("accounts.json", accounts_file),
    ("flows/ops.csv", two_days),
    ("flows/tax.csv", two_days),
  ]
  scenarios.run(main, autostart: false, files: files, scene)
}

test "it reports each target, its cost and the cost at the floor" with scenarios {
  with_tool(() => {
    expect run_command(command) == CommandResult { stdout: full_report }
  })
}

test "a history may come from a spreadsheet, in any order" with scenarios {
  with_tool(() => {
    write_file("flows/ops.csv", "\u{feff}Date,Cents\r\n2026-03-03,100000\r\n\r\n2026-03-02,-100000")
    expect run_command(command) == CommandResult { stdout: full_report }
  })
}

table BadLine | bytes: [u8]           | reason: Str {
  prose       | "closed for the day"  | "expected DATE,CENTS"
  no_day      | "2026-02-30,-900000"  | "expected a real date, written as YYYY-MM-DD"
  dollars     | "2026-03-04,-9000.00" | "expected a whole number of cents, from -10^15 to 10^15"
  grouped     | "2026-03-02,-900,000" | "expected a whole number of cents, from -10^15 to 10^15"
  not_utf8    | [0xff, 0xfe]          | "expected DATE,CENTS"
}

test "each bad line is reported by number, and changes no target" (
  before: List<BadLine>,
  after: List<BadLine>,
) with scenarios {
  var file = List<u8>(), stderr = ""
  for index, line in before {
    file.extend(concat([line.bytes, "\n"]))
    stderr += "tuner: flows/ops.csv:{index + 1}: skipped: {line.reason}\n"
  }

  file.extend(two_days)
  for index, line in after {
    file.extend(concat([line.bytes, "\n"]))
    stderr += "tuner: flows/ops.csv:{before.size + index + 4}: skipped: {line.reason}\n"
  }

  exit_code: u8 = if before.is_empty() and after.is_empty() { 0 } else { 1 }
  with_tool(() => {
    write_file("flows/ops.csv", file)
    expect run_command(command) == CommandResult { exit_code, stdout: full_report, stderr }
  })
}

test "an account with no usable history is left out, and the others are tuned" with scenarios {
  stdout = """
    account  days    floor $   target $  fees $/day  idle $/day  cost $/day  at floor $/day
    tax         2  50,000.01  50,000.01      0.0000      5.0000      5.0000          5.0000

    """
  with_tool(() => {
    write_file("flows/ops.csv", "date,cents\n")
    empty = "tuner: no target for ops: flows/ops.csv has no valid flows\n"
    expect run_command(command) == CommandResult { exit_code: 1, stdout, stderr: empty }

    write_file("accounts.json", accounts_file.replace("ops", "new"))
    missing = "tuner: no target for new: flows/new.csv: no such file or folder\n"
    expect run_command(command) == CommandResult { exit_code: 1, stdout, stderr: missing }
  })
}

test "a bad accounts file stops the run, and no target is printed" with scenarios {
  with_tool(() => {
    missing = "tuner: none.json: no such file or folder\n"
    expect run_command("none.json flows --rate 4")
      == CommandResult { exit_code: 2, stderr: missing }

    write_file("accounts.json", accounts_file.replace("5000001", "-1"))
    negative = "tuner: accounts.json: \"[1].floor_cents\": must be 0 to 1000000000000000\n"
    expect run_command(command) == CommandResult { exit_code: 2, stderr: negative }
  })
}

test "the rate is required, and has to be in range" with scenarios {
  rate = each("", " --rate=-0.5", " --rate 10001", " --rate 4%", " --rate NaN")
  with_tool(() => {
    refused = run_command("accounts.json flows{rate}")
    expect refused.exit_code == 2 and refused.stdout == "" and refused.stderr.contains("--rate")
  })
}

test "a reader that goes away ends the tool with 141" with scenarios {
  with_tool(() => {
    process = start_command(command)
    process.close_output()
    expect process.wait_for_exit(1m) == 141
  })
}
