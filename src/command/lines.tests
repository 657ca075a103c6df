// A history's lines: which are read, which are skipped, and which are added up.
import server/scenarios { CommandResult, write_file }
import ../main {
  BadLine, account, added_up_notice, ops_and_tax, ops_and_tax_report, repeats, run_at, skipped,
  two_days, two_tiers_json, with_accounts, with_example,
}

test "a history may come from a spreadsheet, in any order" with scenarios {
  lines = "\u{feff}Date,Cents\r\n2026-03-03,100000\r\n\r\n2026-03-02,-100000"
  with_accounts(ops_and_tax(lines), () => {
    expect run_at(3.65) == CommandResult { stdout: ops_and_tax_report }
  })
}

test "a spreadsheet's cells may have spaces around them, and a sign" with scenarios {
  lines = "\u{feff}Date, Cents\r\n2026-03-09,+310000\r\n\r\n 2026-03-06 , -1275025 \r\n"
    + "2026-03-05,-96040"
  stdout = """
    account  days   floor $   target $  fees $/day  idle $/day  cost $/day  at floor $/day  overdrafts/yr
    ops         5  2,500.00  15,980.34      0.0398      1.4229      1.4627         21.5230           0.41

    """
  with_accounts([account("ops", lines, floor_cents: 250_000, overdraft: two_tiers_json)], () => {
    expect run_at(3.25) == CommandResult { stdout }
  })
}

test "each bad line is reported by number, and changes no target" (
  before: List<BadLine>,
  after: List<BadLine>,
) with scenarios {
  var file = List<u8>(), stderr = ""
  for index, line in before {
    file.extend(concat([line.bytes, "\n"]))
    stderr += skipped("ops", index + 1, line.reason)
  }

  file.extend(two_days)
  for index, line in after {
    file.extend(concat([line.bytes, "\n"]))
    stderr += skipped("ops", before.size + index + 4, line.reason)
  }

  exit_code: u8 = if before.is_empty() and after.is_empty() { 0 } else { 1 }
  with_accounts(ops_and_tax(file), () => {
    expect run_at(3.65) == CommandResult { exit_code, stdout: ops_and_tax_report, stderr }
  })
}

test "a line is skipped if it or its day's total is beyond 10^15 cents" with scenarios {
  lines = "2026-03-02,1000000000000000\n2026-03-02,1\n2026-03-03,-1000000000000001\n"
    + "2026-03-04,-90000\n"
  stdout = """
    account  days  floor $  target $  fees $/day  idle $/day  cost $/day  at floor $/day  overdrafts/yr
    ops         3     0.00  1,212.78      0.0030      0.1495      0.1525         11.6667           0.03

    """
  stderr = skipped("ops", 2, "the day's lines add up to more than 10^15 cents")
    + skipped("ops", 3, BadLine.dollars.reason)
  with_accounts([account("ops", lines)], () => {
    expect run_at(4.5) == CommandResult { exit_code: 1, stdout, stderr }
  })
}

test "exports that overlap give the same report, and each repeat is reported" with scenarios {
  with_example(() => {
    stdout = run_at(3.65).stdout

    var lines = scenarios.read_file("flows/payables.csv") else panic("it was just written")
    var stderr = ""
    for index, line in (copy lines).lines().last_items(7) {
      lines += "{line}\n"
      stderr += skipped("payables", index + 12, repeats)
    }

    write_file("flows/payables.csv", lines)
    expect run_at(3.65) == CommandResult { exit_code: 1, stdout, stderr }
  })
}

test "the lines after some repeats still count" with scenarios {
  overlap = "2026-03-04,-1275025\n2026-03-05,-96040\n2026-03-06,640000\n"
  lines = "2026-03-02,-412550\n2026-03-03,183000\n{overlap}{overlap}2026-03-07,0\n"
  stdout = """
    account   days  floor $   target $  fees $/day  idle $/day  cost $/day  at floor $/day  overdrafts/yr
    payables     6     0.00  15,710.35      0.0591      1.9369      1.9960         17.5000           0.62

    """
  stderr = [6, 7, 8].map(n => skipped("payables", n, repeats)).join("")
  with_accounts([account("payables", lines)], () => {
    expect run_at(4.5) == CommandResult { exit_code: 1, stdout, stderr }
  })
}

test "a repeat is reported even if it's 0, or is written another way" with scenarios {
  lines =
    "2026-03-02,-50000\n2026-03-02,-70000\n2026-03-03,0\n 2026-03-02 , -050000\n2026-03-03,0\n"
  stdout = """
    account  days  floor $  target $  fees $/day  idle $/day  cost $/day  at floor $/day  overdrafts/yr
    ops         2     0.00  1,621.09      0.0039      0.1999      0.2038         17.5000           0.04

    """
  stderr =
    [4, 5].map(n => skipped("ops", n, repeats)).join("") + added_up_notice("ops", 1, "2026-03-02")
  with_accounts([account("ops", lines)], () => {
    expect run_at(4.5) == CommandResult { exit_code: 1, stdout, stderr }
  })
}

test "different amounts on one date are summed, with an added-up notice" with scenarios {
  lines = "2026-03-02,-50000\n2026-03-02,-70000\n2026-03-03,-50000\n2026-03-02,-120000\n"
  stdout = """
    account  days  floor $  target $  fees $/day  idle $/day  cost $/day  at floor $/day  overdrafts/yr
    ops         2     0.00  3,193.35      0.0083      0.3937      0.4020         35.0000           0.09

    """
  stderr = added_up_notice("ops", 1, "2026-03-02")
  with_accounts([account("ops", lines)], () => {
    expect run_at(4.5) == CommandResult { stdout, stderr }
  })
}

test "a midday figure that's left in gets the added-up notice" with scenarios {
  lines = "2026-03-02,0\n2026-03-03,-1000000\n2026-03-03,-1845000\n"
  stdout = """
    account  days  floor $   target $  fees $/day  idle $/day  cost $/day  at floor $/day  overdrafts/yr
    ops         2     0.00  35,408.26      0.1265      4.3654      4.4919         17.5000           1.32

    """
  stderr = added_up_notice("ops", 1, "2026-03-03")
  with_accounts([account("ops", lines)], () => {
    expect run_at(4.5) == CommandResult { stdout, stderr }
  })
}

test "another account's export gets the added-up notice, even where the two cancel" with scenarios {
  lines = "date,cents\n2026-03-02,0\n2026-03-03,-1845000\n"
    + "date,cents\n2026-03-02,5\n2026-03-03,1845000\n"
  stdout = """
    account  days  floor $  target $  fees $/day  idle $/day  cost $/day  at floor $/day  overdrafts/yr
    ops         2     0.00      0.00      0.0000      0.0000      0.0000          0.0000           0.00

    """
  stderr = added_up_notice("ops", 2, "2026-03-02")
  with_accounts([account("ops", lines)], () => {
    expect run_at(4.5) == CommandResult { stdout, stderr }
  })
}

test "an added-up notice counts its own account's dates, and names the earliest" with scenarios {
  ops = "2026-03-06,-5000\n2026-03-06,-7000\n2026-03-06,-9000\n"
    + "2026-03-04,-61000\n2026-03-04,20000\n2026-03-02,-300\n"
  rent = "2026-03-02,0\n2026-03-03,-1845000\n"
  stdout = """
    account  days  floor $   target $  fees $/day  idle $/day  cost $/day  at floor $/day  overdrafts/yr
    ops         5     0.00     555.70      0.0013      0.0685      0.0698         21.0000           0.01
    rent        2     0.00  23,278.13      0.0776      2.8699      2.9475         17.5000           0.81

    """
  stderr = added_up_notice("ops", 2, "2026-03-04")
  with_accounts([account("ops", ops), account("rent", rent)], () => {
    expect run_at(4.5) == CommandResult { stdout, stderr }
  })
}

test "a line of 0 is added up, and a skipped line isn't" with scenarios {
  lines = "2026-03-02,-40000\n2026-03-02,-40000\n2026-03-03,-12.50\n2026-03-03,100\n"
    + "2026-03-05,0\n2026-03-05,-90000\n"
  stdout = """
    account  days  floor $  target $  fees $/day  idle $/day  cost $/day  at floor $/day  overdrafts/yr
    ops         4     0.00  1,205.24      0.0030      0.1486      0.1516         17.5000           0.03

    """
  stderr = skipped("ops", 2, repeats)
    + skipped("ops", 3, BadLine.dollars.reason)
    + added_up_notice("ops", 1, "2026-03-05")
  with_accounts([account("ops", lines)], () => {
    expect run_at(4.5) == CommandResult { exit_code: 1, stdout, stderr }
  })
}
