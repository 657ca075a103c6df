// The plain report, a reader that goes away, and the three examples in README.md.
import server/scenarios { CommandResult, start_command }
import ../main {
  account, arguments_at, no_fee_json, ops_and_tax, ops_and_tax_report, payables_days, payroll_days,
  run_at, too_short_notice, with_accounts, with_example,
}

test "it reports each target, its cost and the cost at the floor" with scenarios {
  with_accounts(ops_and_tax(), () => {
    expect run_at(3.65) == CommandResult { stdout: ops_and_tax_report }
  })
}

test "accounts with different flows and fees are each tuned by their own" with scenarios {
  // This is the first example in README.md. Each history leaves out a weekend.
  stdout = """
    account   days    floor $   target $  fees $/day  idle $/day  cost $/day  at floor $/day  overdrafts/yr
    payables    12   5,000.00  25,884.61      0.1282      3.1913      3.3195         29.6981           1.32
    payroll     12       0.00     810.77      2.9189      0.1000      3.0189         11.6667          30.44
    escrow      12  25,000.00  25,000.00      0.0000      3.0822      3.0822          3.0822           0.00

    """
  with_example(() => { expect run_at(4.5) == CommandResult { stdout } })
}

test "the example can be run with a limit" with scenarios {
  // This is the second example in README.md.
  stdout = """
    account   days     floor $    target $  fees $/day  idle $/day  cost $/day  at floor $/day  overdrafts/yr  limit  unlimited $  limit $/yr
    payables    12    5,000.00   25,884.61      0.1282      3.1913      3.3195         29.6981           1.32   2.00    25,884.61        0.00
    payroll     12  212,302.36  212,302.36      0.1923     26.1743     26.3666         26.3666           2.00   2.00       810.77    8,521.91
    escrow      12   25,000.00   25,000.00      0.0000      3.0822      3.0822          3.0822           0.00   2.00    25,000.00        0.00

    Limits hold $211,491.59 more, and cost $8,521.91 a year.

    """
  stderr = ["payables", "payroll", "escrow"].map(name => too_short_notice(name, 12)).join("")
  with_example(() => {
    expect run_at(4.5, "--max-overdrafts 2") == CommandResult { stdout, stderr }
  })
}

test "the example can be run with a step" with scenarios {
  // This is the third example in README.md.
  stdout = """
    account   days    floor $   target $  fees $/day  idle $/day  cost $/day  at floor $/day  overdrafts/yr
    payables    12   5,000.00  25,900.00      0.1263      3.1932      3.3195         29.6981           1.30
    payroll     12       0.00     800.00      2.9206      0.0986      3.0192         11.6667          30.46
    escrow      12  25,000.00  25,000.00      0.0000      3.0822      3.0822          3.0822           0.00

    """
  with_example(() => {
    expect run_at(4.5, "--step-cents 10000") == CommandResult { stdout }
  })
}

test "an overdraft is counted even if it pays no fee" with scenarios {
  deep = `{"tiers":[{"over_cents":5000000,"fee_cents":3500}]}`
  stdout = """
    account  days   floor $  target $  fees $/day  idle $/day  cost $/day  at floor $/day  overdrafts/yr
    payroll    12      0.00    810.77      2.9189      0.1000      3.0189         11.6667          30.44
    nofee       7      0.00      0.00      0.0000      0.0000      0.0000          0.0000         208.57
    deep        7  4,000.00  4,000.00      0.0000      0.4932      0.4932          0.4932         136.59
    inflows     3      0.00      0.00      0.0000      0.0000      0.0000          0.0000           0.00

    """
  listed = [
    account("payroll", payroll_days),
    account("nofee", payables_days, overdraft: no_fee_json),
    account("deep", payables_days, floor_cents: 400_000, overdraft: deep),
    account("inflows", "2026-03-02,5000\n2026-03-03,0\n2026-03-04,70000\n"),
  ]
  with_accounts(listed, () => { expect run_at(4.5) == CommandResult { stdout } })
}

test "a reader that goes away ends the tool with 141" with scenarios {
  with_accounts(ops_and_tax(), () => {
    process = start_command(arguments_at(3.65))
    process.close_output()
    expect process.wait_for_exit(1m) == 141
  })
}
