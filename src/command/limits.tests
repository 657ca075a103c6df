// Limits on overdrafts, and the notice of a history that's too short for one.
import server/scenarios { CommandResult }
import ../main {
  BadLine, account, date_after, dips_days, no_fee_json, ops_and_tax_report, payables, payables_days,
  payroll_days, run_at, skipped, too_short_notice, two_days, uncounted_notice, unreadable,
  with_accounts,
}

test "a limit that isn't met raises the floor, and the report says what it costs" with scenarios {
  stdout = """
    account   days     floor $    target $  fees $/day  idle $/day  cost $/day  at floor $/day  overdrafts/yr  limit  unlimited $  limit $/yr
    payroll     12  218,408.63  218,408.63      0.0964     26.9271     27.0235         27.0235           1.00   1.00       810.77    8,761.68
    payables     7    5,000.00   26,524.16      0.1146      3.2701      3.3847         29.5080           1.18      -            -           -
    slack       12        0.00      810.77      2.9189      0.1000      3.0189         11.6667          30.44  31.00       810.77        0.00
    exact       12        0.00      810.77      2.9189      0.1000      3.0189         11.6667          30.44  30.44       810.77        0.00

    Limits hold $217,597.86 more, and cost $8,761.68 a year.

    """
  listed = [
    account("payroll", payroll_days, limit: "1"),
    payables(),
    account("slack", payroll_days, limit: "31"),
    account("exact", payroll_days, limit: "30.44"),
  ]
  with_accounts(listed, () => {
    stderr = ["payroll", "slack", "exact"].map(name => too_short_notice(name, 12)).join("")
    expect run_at(4.5) == CommandResult { stdout, stderr }
  })
}

test "the target is above the raised floor if that's cheaper" with scenarios {
  lines = dips_days()
  stdout = """
    account  days     floor $    target $  fees $/day  idle $/day  cost $/day  at floor $/day  overdrafts/yr  limit  unlimited $  limit $/yr
    dips       27   29,163.82   34,302.34      1.4927      4.2291      5.7218          6.4727          15.57  30.00       648.82      639.12
    tight      27  210,703.75  210,703.75      0.3840     25.9772     26.3612         26.3612           4.00   4.00       648.82    8,172.50

    Limits hold $243,708.45 more, and cost $8,811.62 a year.

    """
  listed = [account("dips", lines, limit: "30"), account("tight", lines, limit: "4")]
  with_accounts(listed, () => {
    stderr = too_short_notice("dips", 27) + too_short_notice("tight", 27)
    expect run_at(4.5) == CommandResult { stdout, stderr }
  })
}

test "a mandated floor is raised only if it's too low, even where there's no fee" with scenarios {
  stdout = """
    account  days     floor $    target $  fees $/day  idle $/day  cost $/day  at floor $/day  overdrafts/yr  limit  unlimited $  limit $/yr
    high       12  300,000.00  300,000.00      0.0000     36.9863     36.9863         36.9863           0.00   0.50   300,000.00        0.00
    low        12  223,790.94  223,790.94      0.0484     27.5907     27.6391         27.6391           0.50   0.50    20,000.00    8,123.66
    nofee       7   27,267.73   27,267.73      0.0000      3.3618      3.3618          3.3618           0.50   0.50         0.00    1,227.06

    Limits hold $231,058.67 more, and cost $9,350.72 a year.

    """
  options = each("--max-overdrafts 0.5", "--max-overdrafts 9 --max-overdrafts=0.50")
  listed = [
    account("high", payroll_days, floor_cents: 30_000_000),
    account("low", payroll_days, floor_cents: 2_000_000),
    account("nofee", payables_days, overdraft: no_fee_json),
  ]
  with_accounts(listed, () => {
    stderr =
      too_short_notice("high", 12) + too_short_notice("low", 12) + too_short_notice("nofee", 7)
    expect run_at(4.5, options) == CommandResult { stdout, stderr }
  })
}

test "the option limits each account that has no limit, and an account's own wins" with scenarios {
  stdout = """
    account  days     floor $    target $  fees $/day  idle $/day  cost $/day  at floor $/day  overdrafts/yr   limit  unlimited $  limit $/yr
    plain      12  210,134.36  210,134.36      0.2402     25.9070     26.1472         26.1472           2.50    2.50       810.77    8,441.83
    looser     12  189,428.53  189,428.53      1.1512     23.3542     24.5054         24.5054          12.00   12.00       810.77    7,842.57
    never      12  250,763.37  250,763.37      0.0005     30.9160     30.9165         30.9165           0.00    0.00       810.77   10,182.62
    any        12        0.00      810.77      2.9189      0.1000      3.0189         11.6667          30.44  365.00       810.77        0.00

    Limits hold $647,893.95 more, and cost $26,467.02 a year.

    """
  no_limit: Str? = each(none, "null")
  listed = [
    account("plain", payroll_days, limit: no_limit),
    account("looser", payroll_days, limit: "12"),
    account("never", payroll_days, limit: "0"),
    account("any", payroll_days, limit: "365"),
  ]
  with_accounts(listed, () => {
    stderr = ["plain", "looser", "never", "any"].map(name => too_short_notice(name, 12)).join("")
    expect run_at(4.5, "--max-overdrafts 2.5") == CommandResult { stdout, stderr }
  })
}

test "a limit of null changes nothing" with scenarios {
  listed = [
    account("ops", two_days, floor_cents: 10_000, limit: "null"),
    account("tax", two_days, floor_cents: 5_000_001, limit: "null"),
  ]
  with_accounts(listed, () => {
    expect run_at(3.65) == CommandResult { stdout: ops_and_tax_report }
  })
}

test "the limit columns are shown even if the only limited account has no row" with scenarios {
  var lines = ""
  for i in 0..36 {
    lines += "{date_after(5 * i)},{if i % 12 == 3 { -9_000_000 } else { -20_000 - 900 * i }}\n"
  }

  stdout = """
    account  days  floor $  target $  fees $/day  idle $/day  cost $/day  at floor $/day  overdrafts/yr  limit  unlimited $  limit $/yr
    ops       176     0.00    646.58      0.5986      0.0797      0.6783          7.1591           6.24      -            -           -

    Limits hold $0.00 more, and cost $0.00 a year.

    """
  stderr = unreadable("lost", "no such file or folder") + skipped("ops", 37, BadLine.dollars.reason)
  listed = [account("lost", "", limit: "1"), account("ops", lines + "2026-08-28,oops\n")]
  with_accounts(listed, () => {
    scenarios.remove_file("flows/lost.csv")
    expect run_at(4.5) == CommandResult { exit_code: 1, stdout, stderr }
  })
}

test "the option brings the limit columns even if there are no accounts" with scenarios {
  with_accounts([], () => {
    lines = run_at(3.65, "--max-overdrafts 0").stdout.lines().map(line => Text(line))
    expect lines[0].ends_with("overdrafts/yr  limit  unlimited $  limit $/yr")
    expect lines[1..] == ["", "Limits hold $0.00 more, and cost $0.00 a year."]
  })
}

test "179 days are too short for a limit and 180 aren't, counting quiet ones" with scenarios {
  var lines = ""
  for i in 0..36 { lines += "{date_after(5 * i)},-20000\n" }
  listed = [
    account("short", "{lines}{date_after(178)},0\n", limit: "1"),
    account("enough", "{lines}{date_after(179)},0\n", limit: "1"),
    account("gap", "{lines}{date_after(400)},0\n", limit: "1"),
  ]
  with_accounts(listed, () => {
    run = run_at(3.65)
    expect run.exit_code == 0
    expect run.stderr
      == too_short_notice("short", 179)
        + uncounted_notice("gap", 224)
        + too_short_notice("gap", 177)
  })
}
