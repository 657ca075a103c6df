// Targets in round amounts, with and without a limit.
import server/scenarios { CommandResult }
import ../main {
  account, date_after, dips_days, payables, payroll_days, rent_days, run_at, tax_report,
  too_short_notice, two_days, with_accounts,
}

const escrow_days = "2026-03-02,5000\n2026-03-03,-12000\n2026-03-04,70000\n"

fn petty_days() -> Text {
  var lines = "2026-03-02,-2500\n"
  for day in 1..30 { lines += "{date_after(day)},0\n" }
  lines
}

test "a step rounds each target, and the row has the rounded target's figures" with scenarios {
  stdout = """
    account   days    floor $   target $  fees $/day  idle $/day  cost $/day  at floor $/day  overdrafts/yr
    payables     7   5,000.00  26,500.00      0.1176      3.2671      3.3847         29.5080           1.21
    payroll     12       0.00     800.00      2.9206      0.0986      3.0192         11.6667          30.46
    rent         5       0.00   1,400.00      0.0030      0.1726      0.1756          7.0000           0.03
    escrow       3  25,000.00  25,000.00      0.0000      3.0822      3.0822          3.0822           0.00

    """
  listed = [
    payables(),
    account("payroll", payroll_days),
    account("rent", rent_days),
    account("escrow", escrow_days, floor_cents: 2_500_000),
  ]
  with_accounts(listed, () => {
    expect run_at(4.5, "--step-cents 10000") == CommandResult { stdout }
  })
}

test "a large step rounds up where the nearer multiple would overdraw" with scenarios {
  stdout = """
    account   days   floor $   target $  fees $/day  idle $/day  cost $/day  at floor $/day  overdrafts/yr
    payables     7  5,000.00  27,000.00      0.0672      3.3288      3.3960         29.5080           0.69
    payroll     12      0.00   1,000.00      2.9167      0.1233      3.0400         11.6667          30.42
    rent         5      0.00   2,000.00      0.0000      0.2466      0.2466          7.0000           0.00
    petty       30      0.00   1,000.00      0.0000      0.1233      0.1233          1.1667           0.00

    """
  listed = [
    payables(),
    account("payroll", payroll_days),
    account("rent", rent_days),
    account("petty", petty_days()),
  ]
  with_accounts(listed, () => {
    expect run_at(4.5, "--step-cents 100000") == CommandResult { stdout }
  })
}

test "a small step rounds down where the two costs look the same" with scenarios {
  stdout = """
    account   days   floor $   target $  fees $/day  idle $/day  cost $/day  at floor $/day  overdrafts/yr
    payables     7  5,000.00  26,520.00      0.1151      3.2696      3.3847         29.5080           1.19
    rent         5      0.00   1,390.00      0.0042      0.1714      0.1756          7.0000           0.04
    dips        27      0.00     650.00      3.8906      0.0801      3.9707          5.1852          40.57

    """
  listed = [payables(), account("rent", rent_days), account("dips", dips_days())]
  with_accounts(listed, () => {
    expect run_at(4.5, "--step-cents 500") == CommandResult { stdout }
  })
}

test "a floor that isn't a multiple stays the target if the next one costs more" with scenarios {
  with_accounts([account("tax", two_days, floor_cents: 5_000_001)], () => {
    step = each(10_000, 100_000_000)
    expect run_at(3.65, "--step-cents {step}") == CommandResult { stdout: tax_report }
  })
}

test "a large step can leave the target at a floor that overdraws often" with scenarios {
  listed = [
    account("tax", rent_days, floor_cents: 5_000_001),
    account(
      "ops",
      "2026-03-02,-1000000\n2026-03-03,0\n2026-03-04,0\n2026-03-05,0\n",
      floor_cents: 500_000,
    ),
  ]
  stdout = """
    account  days    floor $   target $  fees $/day  idle $/day  cost $/day  at floor $/day  overdrafts/yr
    tax         5  50,000.01  50,000.01      0.0000      6.1644      6.1644          6.1644           0.00
    ops         4   5,000.00   5,000.00      8.7500      0.6164      9.3664          9.3664          91.25

    """
  with_accounts(listed, () => {
    expect run_at(4.5, "--step-cents 10000000") == CommandResult { stdout }
  })
}

test "a step of 1 is the same as no step" with scenarios {
  stdout = """
    account   days     floor $    target $  fees $/day  idle $/day  cost $/day  at floor $/day  overdrafts/yr  limit  unlimited $  limit $/yr
    payroll     12  218,408.63  218,408.63      0.0964     26.9271     27.0235         27.0235           1.00   1.00       810.77    8,761.68
    payables     7    5,000.00   26,524.16      0.1146      3.2701      3.3847         29.5080           1.18      -            -           -

    Limits hold $217,597.86 more, and cost $8,761.68 a year.

    """
  option = each("", "--step-cents 1", "--step-cents 500 --step-cents=1")
  listed = [account("payroll", payroll_days, limit: "1"), payables()]
  with_accounts(listed, () => {
    stderr = too_short_notice("payroll", 12)
    expect run_at(4.5, option) == CommandResult { stdout, stderr }
  })
}

test "a raised floor is a multiple of the step, and so is a target above it" with scenarios {
  stdout = """
    account   days     floor $    target $  fees $/day  idle $/day  cost $/day  at floor $/day  overdrafts/yr  limit  unlimited $  limit $/yr
    payroll     12  218,500.00  218,500.00      0.0953     26.9384     27.0337         27.0337           0.99   1.00       800.00    8,765.29
    dips        27   29,200.00   34,300.00      1.4930      4.2288      5.7218          6.4652          15.57  30.00       700.00      637.51
    payables     7    5,000.00   26,500.00      0.1176      3.2671      3.3847         29.5080           1.21   2.00    26,500.00        0.00

    Limits hold $251,300.00 more, and cost $9,402.80 a year.

    """
  listed = [
    account("payroll", payroll_days, limit: "1"),
    account("dips", dips_days(), limit: "30"),
    payables(),
  ]
  with_accounts(listed, () => {
    stderr = too_short_notice("payroll", 12)
      + too_short_notice("dips", 27)
      + too_short_notice("payables", 7)
    expect run_at(4.5, "--step-cents 10000 --max-overdrafts 2") == CommandResult { stdout, stderr }
  })
}

test "a limit is met or missed by the rounded target" with scenarios {
  stdout = """
    account   days    floor $   target $  fees $/day  idle $/day  cost $/day  at floor $/day  overdrafts/yr  limit  unlimited $  limit $/yr
    payables     7  26,600.00  26,600.00      0.1055      3.2795      3.3850          3.3850           1.09   1.20    26,500.00        0.11
    rent         5       0.00   1,400.00      0.0030      0.1726      0.1756          7.0000           0.03   0.03     1,400.00        0.00
    petty       30       0.00     100.00      0.0000      0.0123      0.0123          1.1667           0.00      -            -           -

    Limits hold $100.00 more, and cost $0.11 a year.

    """
  listed = [
    payables(limit: "1.2"),
    account("rent", rent_days, limit: "0.03"),
    account("petty", petty_days()),
  ]
  with_accounts(listed, () => {
    stderr = too_short_notice("payables", 7) + too_short_notice("rent", 5)
    expect run_at(4.5, "--step-cents 10000") == CommandResult { stdout, stderr }
  })
}
