// Files that are empty, missing, unreadable or links, or that change during the run.
import file_details
import io
import sim
import time
import server/scenarios { CommandResult, write_file }
import ../main {
  BadLine, account, accounts_json, date_after, no_valid_flows, ops_and_tax, ops_and_tax_report,
  rent_days, run_at, skipped, tax_report, two_days, unreadable, with_accounts,
}

test "an account with no usable history is left out, and the others are tuned" with scenarios {
  stdout = tax_report
  with_accounts(ops_and_tax("date,cents\n"), () => {
    empty = no_valid_flows("ops")
    expect run_at(3.65) == CommandResult { exit_code: 1, stdout, stderr: empty }

    write_file("accounts.json", accounts_json(ops_and_tax()).replace("ops", "new"))
    missing = unreadable("new", "no such file or folder")
    expect run_at(3.65) == CommandResult { exit_code: 1, stdout, stderr: missing }
  })
}

test "a history with only bad lines gives no target, and one with no account is ignored"
    with scenarios {
  listed = [
    account("empty", "date,cents\n"),
    account("rent", rent_days),
    account("dollars", "2026-03-02,-1050.00\n"),
  ]
  stdout = """
    account  days  floor $  target $  fees $/day  idle $/day  cost $/day  at floor $/day  overdrafts/yr
    rent        5     0.00  1,394.23      0.0037      0.1719      0.1756          7.0000           0.04

    """
  stderr = no_valid_flows("empty")
    + skipped("dollars", 1, BadLine.dollars.reason)
    + no_valid_flows("dollars")
  with_accounts(listed, () => {
    write_file("flows/stray.csv", "oops\n")
    expect run_at(4.5) == CommandResult { exit_code: 1, stdout, stderr }
  })
}

test "a history that can't be read to its end gives no target" with scenarios {
  // The blank line is long, so that the two days come in different reads.
  history_in_pieces = "2026-03-02,-100000\n{" ".repeat(300_000)}\n2026-03-03,100000\n"
  with_accounts(ops_and_tax(history_in_pieces), () => {
    var lost_ops = 0
    for call in 0..40 {
      scenarios.main_host().edit_disk(disk => { disk.failing_calls = [call] })
      run = run_at(3.65)
      if run.stdout.contains("ops") {
        // The columns are narrower if it was the other history that failed.
        expect run.stdout.lines()[1].words().list() == ops_and_tax_report.lines()[1].words().list()
      } else if run.exit_code != 2 {
        expect run.exit_code == 1 and run.stdout == tax_report
        expect run.stderr.starts_with("tuner: no target for ops: flows/ops.csv: ")
        lost_ops += 1
      }
    }

    // More than the opening and the first read were made to fail.
    expect lost_ops >= 4
  })
}

fn replace_ops_with_link(target: Path) {
  scenarios.remove_file("flows/ops.csv")
  file_details.make_symlink(target, "flows/ops.csv")
}

test "a history that's a link out of its folder isn't read" with scenarios {
  with_accounts(ops_and_tax(), () => {
    write_file("private/ops.csv", two_days)
    write_file("flows-old/ops.csv", two_days)
    file_details.make_symlink("../private", "flows/door")
    replace_ops_with_link(
      each(
        "../private/ops.csv",
        "/here/private/ops.csv",
        "../flows-old/ops.csv",
        "door/ops.csv",
        "../accounts.json",
      )
    )

    stderr = unreadable("ops", "access is denied")
    expect run_at(3.65) == CommandResult { exit_code: 1, stdout: tax_report, stderr }
  })
}

test "a history that's a link within its folder is read" with scenarios {
  with_accounts(ops_and_tax(), () => {
    replace_ops_with_link("tax.csv")
    expect run_at(3.65) == CommandResult { stdout: ops_and_tax_report }
  })
}

// Runs the tool, and calls `change` just before its file operation of that number. Returns none if
// the run has too few.
fn run_changing(operation: Int, change: concurrent fn()) -> CommandResult? {
  (run, changed) = sim.pause_at_file_operation(operation, 1m, () => run_at(3.65), _ => change())
  changed.map(_ => run)
}

const ops_changed = CommandResult {
  exit_code: 1,
  stdout: tax_report,
  stderr: unreadable("ops", "it has changed since it was read"),
}

// Returns 3,650 days from 2017-01-01, with payments on the 300 that begin at `first_payment`.
fn ten_years(first_payment: Int) -> Text {
  var lines = ""
  for day in 0..3650 {
    date = time.Date.of(2017, 1, 1)?.plus_days(day) else panic("that's within the calendar")
    lines += "{date},{if 0 <= day - first_payment < 300 { -1_000_000 } else { 10_000_000 }}\n"
  }

  lines
}

test "ten years are tuned alike, whether the payments come first or last" with scenarios {
  stdout = """
    account   days  floor $   target $  fees $/day  idle $/day  cost $/day  at floor $/day  overdrafts/yr
    early    3,650     0.00  12,112.32      0.0499      1.4933      1.5432          2.8767           0.52
    late     3,650     0.00  12,112.32      0.0499      1.4933      1.5432          2.8767           0.52

    """
  with_accounts([account("early", ten_years(0)), account("late", ten_years(3350))], () => {
    expect run_at(4.5) == CommandResult { stdout }
  })
}

test "a history that's overwritten during the run doesn't lose its payments" with scenarios {
  (early, late) = (ten_years(0), ten_years(3350))
  with_accounts(ops_and_tax(late), () => {
    undisturbed = run_at(3.65)
    var operation = 1, refusals = 0
    while run_changing(operation, () => write_file("flows/ops.csv", early)) is some(run) {
      if run == ops_changed { refusals += 1 } else { expect run == undisturbed }
      write_file("flows/ops.csv", late)
      operation += 1
    }

    expect refusals > 0
  })
}

// Each day's flow, or none for a line that's skipped.
type Version = List<i32?> where it.size <= 4

// The lines are padded, so that they come in different reads.
fn padded_lines(version: Version) -> Text {
  var lines = ""
  for day, cents in version {
    amount = cents.map(flow => "{flow}") else "oops"
    lines += "{date_after(day)},{amount}".pad_end(40_000) + "\n"
  }

  lines
}

type Writer = in_place | keeping_time | by_rename

fn Writer.replace(self, file: Path, contents: Str) {
  match self {
    :in_place => write_file(file.display(), contents)
    :keeping_time =>
      scenarios.main_host().edit_disk(disk => { disk.files[file.display()] = copy contents.bytes })
    :by_rename => io.save(file, contents)
  }
}

test "a history that changes at any point is tuned as one version, or gets no target" (
  before: Version,
  after: Version,
  writer: Writer,
) with scenarios {
  (first, second) = (padded_lines(before), padded_lines(after))
  with_accounts(ops_and_tax(second), () => {
    with_second = run_at(3.65)
    write_file("flows/ops.csv", first)
    with_first = run_at(3.65)

    // Renaming is what README.md advises, so it never costs the account its row.
    may_refuse = first != second and writer is not :by_rename
    var operation = 1
    while run_changing(operation, () => writer.replace("flows/ops.csv", second)) is some(run) {
      expect run == with_first or run == with_second or (may_refuse and run == ops_changed)
      write_file("flows/ops.csv", first)
      operation += 1
    }

    // It was changed at more points than the opening and the first read.
    expect operation > 4
  })
}

test "an accounts file that changes at any point is read as one version, or refused"
    with scenarios {
  // The two floors come in different reads, and the versions are of one size.
  first = accounts_json(ops_and_tax()).replace("}},", "}},{" ".repeat(150_000)}")
  second = first.replace("10000", "90000").replace("5000001", "4000001")
  writer = each(Writer.in_place, Writer.keeping_time)
  stderr = "tuner: accounts.json: it has changed since it was read\n"
  with_accounts(ops_and_tax(), () => {
    write_file("accounts.json", second)
    with_second = run_at(3.65)
    write_file("accounts.json", first)
    var operation = 1, refusals = 0
    while run_changing(operation, () => writer.replace("accounts.json", second)) is some(run) {
      if run == CommandResult { exit_code: 2, stderr } {
        refusals += 1
      } else {
        expect run == CommandResult { stdout: ops_and_tax_report } or run == with_second
      }

      write_file("accounts.json", first)
      operation += 1
    }

    expect refusals > 0
  })
}
