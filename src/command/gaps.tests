// The dates that a history leaves out: quiet days, and the notice of uncounted dates.
import server/scenarios { CommandResult }
import ../main { BadLine, account, run_at, skipped, uncounted_notice, with_accounts }

test "a weekend that's left out counts as if it were listed with zeros" with scenarios {
  payroll = "2026-03-09,-42000\n2026-03-05,-61550\n2026-03-06,-18450000\n"
  listed =
    "2026-03-05,-61550\n2026-03-06,-18450000\n2026-03-07,0\n2026-03-08,0\n2026-03-09,-42000\n"
  stdout = """
    account  days  floor $  target $  fees $/day  idle $/day  cost $/day  at floor $/day  overdrafts/yr
    payroll     5     0.00    827.08      7.0021      0.1020      7.1041         21.0000          73.02
    listed      5     0.00    827.08      7.0021      0.1020      7.1041         21.0000          73.02

    """
  with_accounts([account("payroll", payroll), account("listed", listed)], () => {
    expect run_at(4.5) == CommandResult { stdout }
  })
}

test "five missing dates are uncounted and still exit with 0, and four are quiet" with scenarios {
  four = "2026-04-02,-18450000\n2026-04-07,-42000\n"
  five = "2026-04-02,-18450000\n2026-04-08,-42000\n"
  stdout = """
    account  days  floor $  target $  fees $/day  idle $/day  cost $/day  at floor $/day  overdrafts/yr
    four        6     0.00    566.80      5.8347      0.0699      5.9046         11.6667          60.85
    five        2     0.00    579.45     17.5013      0.0714     17.5727         35.0000         182.51

    """
  with_accounts([account("four", four), account("five", five)], () => {
    expect run_at(4.5) == CommandResult { stdout, stderr: uncounted_notice("five", 5) }
  })
}

test "long runs share one uncounted notice, and a mistyped year adds one day" with scenarios {
  lines =
    "2027-12-31,-300000\n2028-01-03,5000\n2028-02-28,-9000000\n2028-03-01,-20000\n2082-03-02,0\n"
  stdout = """
    account  days   floor $  target $  fees $/day  idle $/day  cost $/day  at floor $/day  overdrafts/yr
    leap        8  1,000.00  3,832.92      4.3870      0.4726      4.8596          8.8733          45.75

    """
  with_accounts([account("leap", lines, floor_cents: 100_000)], () => {
    expect run_at(4.5) == CommandResult { stdout, stderr: uncounted_notice("leap", 55 + 19_723) }
  })
}

test "a skipped line's date is missing, whether its run is short or long" with scenarios {
  lines =
    "2026-03-02,-9000000\n2026-03-05,12.50\n2026-03-08,-50000\n2026-03-09,oops\n2026-03-10,1000\n"
  stdout = """
    account  days  floor $  target $  fees $/day  idle $/day  cost $/day  at floor $/day  overdrafts/yr
    ops         4     0.00    678.03      8.7516      0.0836      8.8352         17.5000          91.27

    """
  stderr =
    [2, 4].map(n => skipped("ops", n, BadLine.dollars.reason)).join("") + uncounted_notice("ops", 5)
  with_accounts([account("ops", lines)], () => {
    expect run_at(4.5) == CommandResult { exit_code: 1, stdout, stderr }
  })
}
