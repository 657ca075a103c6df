// Mistakes in the accounts file or on the command line, which stop the run.
import server/scenarios { CommandResult, run_command, write_file }
import ../main {
  account, accounts_json, ops_and_tax, payroll_days, rent_days, run_at, with_accounts,
}

test "a bad accounts file stops the run, and no target is printed" with scenarios {
  with_accounts(ops_and_tax(), () => {
    missing = "tuner: none.json: no such file or folder\n"
    expect run_command("none.json flows --rate 4")
      == CommandResult { exit_code: 2, stderr: missing }

    write_file("accounts.json", accounts_json(ops_and_tax()).replace("5000001", "-1"))
    negative = "tuner: accounts.json: \"[1].floor_cents\": must be 0 to 1000000000000000\n"
    expect run_at(3.65) == CommandResult { exit_code: 2, stderr: negative }
  })
}

test "a misspelled floor stops the run, though the account before it is good" with scenarios {
  file = `[{"name": "rent", "overdraft": {"tiers": [{"fee_cents": 3500}]}}, `
    + `{"name": "tax", "floor": 5000000, "overdraft": {"tiers": [{"fee_cents": 3500}]}}]`
  stderr = `tuner: accounts.json: "[1]": line 1: `
    + "the name at column 83 isn't allowed here. Did you mean floor_cents?\n"
  with_accounts([account("rent", rent_days), account("tax", rent_days)], () => {
    write_file("accounts.json", file)
    expect run_at(4.5) == CommandResult { exit_code: 2, stderr }
  })
}

test "two accounts with one name stop the run" with scenarios {
  listed = [
    account("rent", rent_days),
    account("ops", rent_days),
    account("rent", rent_days, floor_cents: 100),
  ]
  stderr = "tuner: accounts.json: two accounts are named rent\n"
  with_accounts(listed, () => { expect run_at(4.5) == CommandResult { exit_code: 2, stderr } })
}

test "a limit with three places stops the run" with scenarios {
  stderr = `tuner: accounts.json: "[0].max_overdrafts_per_year": `
    + "must have at most 2 digits after the point\n"
  with_accounts([account("payroll", payroll_days, limit: "1.005")], () => {
    expect run_at(3.65) == CommandResult { exit_code: 2, stderr }
  })
}

test "the rate is required, and has to be in range" with scenarios {
  rate = each("", " --rate=-0.5", " --rate 10001", " --rate 4%", " --rate NaN")
  with_accounts(ops_and_tax(), () => {
    refused = run_command("accounts.json flows{rate}")
    expect refused.exit_code == 2 and refused.stdout == "" and refused.stderr.contains("--rate")
  })
}

test "a negative rate is refused with the range that's allowed" with scenarios {
  stderr = "tuner: --rate must be 0 to 10000 (see --help)\n"
  with_accounts([account("rent", rent_days)], () => {
    expect run_command("accounts.json flows --rate=-0.5") == CommandResult { exit_code: 2, stderr }
  })
}

test "a bad --max-overdrafts is refused, even if no account would use it" with scenarios {
  value = each(" 365.01", " -1", "=-0.01", " 1.005", " NaN", " null", " 1,5", "=", "")
  with_accounts([account("payroll", payroll_days, limit: "1")], () => {
    refused = run_at(4.5, "--max-overdrafts{value}")
    expect refused.exit_code == 2 and refused.stdout == ""
    expect refused.stderr.lines()[0].contains("--max-overdrafts")
  })
}

test "a bad --step-cents is refused" with scenarios {
  value = each(
    " 0",
    " 100000001",
    " -1",
    "=-100",
    " 2.5",
    " 1,000",
    " 1e3",
    " $5",
    " {"9".repeat(20)}",
    "=",
    "",
  )
  with_accounts([account("payroll", payroll_days)], () => {
    refused = run_at(4.5, "--step-cents{value}")
    expect refused.exit_code == 2 and refused.stdout == ""
    expect refused.stderr.lines()[0].contains("--step-cents")
  })
}
