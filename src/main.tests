// These tests run the real main on a simulated machine.
import file_details
import json
import sim
import time
import server/scenarios { CommandResult, run_command, start_command, write_file }
import ./accounts { Schedule, Tier }

const accounts_file =
  `[{"name":"ops","floor_cents":10000,"overdraft":{"tiers":[{"fee_cents":3500}]}},`
    + `{"name":"tax","floor_cents":5000001,"overdraft":{"tiers":[{"fee_cents":3500}]}}]`

const two_days = "date,cents\n2026-03-02,-100000\n2026-03-03,+100000\n"
const command = "accounts.json flows --rate 3.65"
const repeats = "repeats the date and amount of an earlier line"

const full_report = """
  account  days    floor $   target $  fees $/day  idle $/day  cost $/day  at floor $/day  overdrafts/yr
  ops         2     100.00   1,361.90      0.0026      0.1362      0.1388         17.5100           0.03
  tax         2  50,000.01  50,000.01      0.0000      5.0000      5.0000          5.0000           0.00

  """

const tax_report = """
  account  days    floor $   target $  fees $/day  idle $/day  cost $/day  at floor $/day  overdrafts/yr
  tax         2  50,000.01  50,000.01      0.0000      5.0000      5.0000          5.0000           0.00

  """

const example_accounts: [u8] = embed "../example/accounts.json"
const example_flows = embed "../example/flows/"

fn with_tool(scene: fn()) {
  files: [(Str, [u8])] = [
    ("accounts.json", accounts_file),
    ("flows/ops.csv", two_days),
    ("flows/tax.csv", two_days),
  ]
  scenarios.run(main, autostart: false, files: files, scene)
}

test "it reports each target, its cost and the cost at the floor" with scenarios {
  with_tool(() => {
    expect run_command(command) == CommandResult { stdout: full_report }
  })
}

test "accounts with different flows and fees are each tuned by their own" with scenarios {
  // This is the first example in README.md. Each history leaves out a weekend.
  stdout = """
    account   days    floor $   target $  fees $/day  idle $/day  cost $/day  at floor $/day  overdrafts/yr
    payables    12   5,000.00  25,884.61      0.1282      3.1913      3.3195         29.6981           1.32
    payroll     12       0.00     810.77      2.9189      0.1000      3.0189         11.6667          30.44
    escrow      12  25,000.00  25,000.00      0.0000      3.0822      3.0822          3.0822           0.00

    """
  with_tool(() => {
    write_file("accounts.json", example_accounts)
    for (name, lines) in example_flows { write_file("flows/{name}", lines) }
    expect run_command("accounts.json flows --rate 4.5") == CommandResult { stdout }
  })
}

test "the example can be run with a limit" with scenarios {
  // This is the second example in README.md.
  stdout = """
    account   days     floor $    target $  fees $/day  idle $/day  cost $/day  at floor $/day  overdrafts/yr  limit  unlimited $  limit $/yr
    payables    12    5,000.00   25,884.61      0.1282      3.1913      3.3195         29.6981           1.32   2.00    25,884.61        0.00
    payroll     12  212,302.36  212,302.36      0.1923     26.1743     26.3666         26.3666           2.00   2.00       810.77    8,521.91
    escrow      12   25,000.00   25,000.00      0.0000      3.0822      3.0822          3.0822           0.00   2.00    25,000.00        0.00

    Limits hold $211,491.59 more, and cost $8,521.91 a year.

    """
  stderr = ["payables", "payroll", "escrow"].map(name => too_short(name, 12)).join("")
  with_tool(() => {
    write_file("accounts.json", example_accounts)
    for (name, lines) in example_flows { write_file("flows/{name}", lines) }
    expect run_command("accounts.json flows --rate 4.5 --max-overdrafts 2")
      == CommandResult { stdout, stderr }
  })
}

test "the example can be run with a step" with scenarios {
  // This is the third example in README.md.
  stdout = """
    account   days    floor $   target $  fees $/day  idle $/day  cost $/day  at floor $/day  overdrafts/yr
    payables    12   5,000.00  25,900.00      0.1263      3.1932      3.3195         29.6981           1.30
    payroll     12       0.00     800.00      2.9206      0.0986      3.0192         11.6667          30.46
    escrow      12  25,000.00  25,000.00      0.0000      3.0822      3.0822          3.0822           0.00

    """
  with_tool(() => {
    write_file("accounts.json", example_accounts)
    for (name, lines) in example_flows { write_file("flows/{name}", lines) }
    expect run_command("accounts.json flows --rate 4.5 --step-cents 10000")
      == CommandResult { stdout }
  })
}

test "exports that overlap give the same report, and each repeat is reported" with scenarios {
  with_tool(() => {
    write_file("accounts.json", example_accounts)
    for (name, lines) in example_flows { write_file("flows/{name}", lines) }
    stdout = run_command(command).stdout

    var payables = scenarios.read_file("flows/payables.csv") else panic("it was just written")
    var stderr = ""
    for index, line in (copy payables).lines().last_items(7) {
      payables += "{line}\n"
      stderr += "tuner: flows/payables.csv:{index + 12}: skipped: {repeats}\n"
    }

    write_file("flows/payables.csv", payables)
    expect run_command(command) == CommandResult { exit_code: 1, stdout, stderr }
  })
}

// Runs the tool at 4.5% on accounts that have a $35 fee, given each one's name and history.
fn run_on(histories: [(Str, Str)], floor_cents: money.Cents = 0) -> CommandResult {
  var listed = List<Account>()
  for (name, lines) in histories {
    overdraft = Schedule { tiers: [Tier { fee_cents: 3500 }] }
    listed.push(Account { name, floor_cents, overdraft })
    write_file("flows/{name}.csv", lines)
  }

  write_file("accounts.json", json.encode(listed))
  run_command("accounts.json flows --rate 4.5")
}

test "the lines after some repeats still count" with scenarios {
  overlap = "2026-03-04,-1275025\n2026-03-05,-96040\n2026-03-06,640000\n"
  lines = "2026-03-02,-412550\n2026-03-03,183000\n{overlap}{overlap}2026-03-07,0\n"
  stdout = """
    account   days  floor $   target $  fees $/day  idle $/day  cost $/day  at floor $/day  overdrafts/yr
    payables     6     0.00  15,710.35      0.0591      1.9369      1.9960         17.5000           0.62

    """
  stderr = [6, 7, 8].map(n => "tuner: flows/payables.csv:{n}: skipped: {repeats}\n").join("")
  with_tool(() => {
    expect run_on([("payables", lines)]) == CommandResult { exit_code: 1, stdout, stderr }
  })
}

test "different amounts on one date are added up, with a notice" with scenarios {
  lines = "2026-03-02,-50000\n2026-03-02,-70000\n2026-03-03,-50000\n2026-03-02,-120000\n"
  stdout = """
    account  days  floor $  target $  fees $/day  idle $/day  cost $/day  at floor $/day  overdrafts/yr
    ops         2     0.00  3,193.35      0.0083      0.3937      0.4020         35.0000           0.09

    """
  stderr = added_up("ops", 1, "2026-03-02")
  with_tool(() => {
    expect run_on([("ops", lines)]) == CommandResult { stdout, stderr }
  })
}

fn added_up(name: Str, dates: Int, earliest: Str) -> Text {
  counted = if dates == 1 { "1 date" } else { "{dates} dates" }
  "tuner: {name}: lines were added up on {counted} (earliest {earliest})\n"
}

test "a midday figure that's left in gets the notice" with scenarios {
  lines = "2026-03-02,0\n2026-03-03,-1000000\n2026-03-03,-1845000\n"
  stdout = """
    account  days  floor $   target $  fees $/day  idle $/day  cost $/day  at floor $/day  overdrafts/yr
    ops         2     0.00  35,408.26      0.1265      4.3654      4.4919         17.5000           1.32

    """
  stderr = added_up("ops", 1, "2026-03-03")
  with_tool(() => {
    expect run_on([("ops", lines)]) == CommandResult { stdout, stderr }
  })
}

test "another account's export gets the notice, even where the two cancel" with scenarios {
  lines = "date,cents\n2026-03-02,0\n2026-03-03,-1845000\n"
    + "date,cents\n2026-03-02,5\n2026-03-03,1845000\n"
  stdout = """
    account  days  floor $  target $  fees $/day  idle $/day  cost $/day  at floor $/day  overdrafts/yr
    ops         2     0.00      0.00      0.0000      0.0000      0.0000          0.0000           0.00

    """
  stderr = added_up("ops", 2, "2026-03-02")
  with_tool(() => {
    expect run_on([("ops", lines)]) == CommandResult { stdout, stderr }
  })
}

test "the notice counts dates, names the earliest, and is for its own account" with scenarios {
  ops = "2026-03-06,-5000\n2026-03-06,-7000\n2026-03-06,-9000\n"
    + "2026-03-04,-61000\n2026-03-04,20000\n2026-03-02,-300\n"
  rent = "2026-03-02,0\n2026-03-03,-1845000\n"
  stdout = """
    account  days  floor $   target $  fees $/day  idle $/day  cost $/day  at floor $/day  overdrafts/yr
    ops         5     0.00     555.70      0.0013      0.0685      0.0698         21.0000           0.01
    rent        2     0.00  23,278.13      0.0776      2.8699      2.9475         17.5000           0.81

    """
  stderr = added_up("ops", 2, "2026-03-04")
  with_tool(() => {
    expect run_on([("ops", ops), ("rent", rent)]) == CommandResult { stdout, stderr }
  })
}

test "a line of 0 is added up, and a skipped line isn't" with scenarios {
  lines = "2026-03-02,-40000\n2026-03-02,-40000\n2026-03-03,-12.50\n2026-03-03,100\n"
    + "2026-03-05,0\n2026-03-05,-90000\n"
  stdout = """
    account  days  floor $  target $  fees $/day  idle $/day  cost $/day  at floor $/day  overdrafts/yr
    ops         4     0.00  1,205.24      0.0030      0.1486      0.1516         17.5000           0.03

    """
  stderr = "tuner: flows/ops.csv:2: skipped: {repeats}\n"
    + "tuner: flows/ops.csv:3: skipped: {BadLine.dollars.reason}\n"
    + added_up("ops", 1, "2026-03-05")
  with_tool(() => {
    expect run_on([("ops", lines)]) == CommandResult { exit_code: 1, stdout, stderr }
  })
}

test "the notice comes after uncounted dates, and before a short history" with scenarios {
  lines = "2026-03-02,0\n2026-03-03,-1000000\n2026-03-03,-1845000\n2026-03-20,-5000\n"
  stdout = """
    account  days    floor $   target $  fees $/day  idle $/day  cost $/day  at floor $/day  overdrafts/yr  limit  unlimited $  limit $/yr
    ops         3  35,270.06  35,270.06      0.0964      4.3484      4.4448          4.4448           1.00   1.00    34,919.44        2.08

    Limits hold $350.62 more, and cost $2.08 a year.

    """
  stderr = notice("ops", 16) + added_up("ops", 1, "2026-03-03") + too_short("ops", 3)
  with_tool(() => {
    write_accounts([("ops", flat_fee, lines)])
    expect run_command("accounts.json flows --rate 4.5 --max-overdrafts 1")
      == CommandResult { stdout, stderr }
  })
}

test "a repeat is reported even if it's 0, or is written another way" with scenarios {
  lines =
    "2026-03-02,-50000\n2026-03-02,-70000\n2026-03-03,0\n 2026-03-02 , -050000\n2026-03-03,0\n"
  stdout = """
    account  days  floor $  target $  fees $/day  idle $/day  cost $/day  at floor $/day  overdrafts/yr
    ops         2     0.00  1,621.09      0.0039      0.1999      0.2038         17.5000           0.04

    """
  stderr = [4, 5].map(n => "tuner: flows/ops.csv:{n}: skipped: {repeats}\n").join("")
    + added_up("ops", 1, "2026-03-02")
  with_tool(() => {
    expect run_on([("ops", lines)]) == CommandResult { exit_code: 1, stdout, stderr }
  })
}

test "a weekend that's left out counts as if it were listed with zeros" with scenarios {
  payroll = "2026-03-09,-42000\n2026-03-05,-61550\n2026-03-06,-18450000\n"
  listed =
    "2026-03-05,-61550\n2026-03-06,-18450000\n2026-03-07,0\n2026-03-08,0\n2026-03-09,-42000\n"
  stdout = """
    account  days  floor $  target $  fees $/day  idle $/day  cost $/day  at floor $/day  overdrafts/yr
    payroll     5     0.00    827.08      7.0021      0.1020      7.1041         21.0000          73.02
    listed      5     0.00    827.08      7.0021      0.1020      7.1041         21.0000          73.02

    """
  with_tool(() => {
    expect run_on([("payroll", payroll), ("listed", listed)]) == CommandResult { stdout }
  })
}

fn notice(name: Str, dates: Int) -> Text {
  "tuner: {name}: {dates} dates are uncounted, in runs of more than 4 missing dates\n"
}

fn too_short(name: Str, days: Int) -> Text {
  "tuner: {name}: the history is too short to rely on the limit, with {days} of 180 days\n"
}

test "five missing dates get a notice and still exit with 0, and four get none" with scenarios {
  four = "2026-04-02,-18450000\n2026-04-07,-42000\n"
  five = "2026-04-02,-18450000\n2026-04-08,-42000\n"
  stdout = """
    account  days  floor $  target $  fees $/day  idle $/day  cost $/day  at floor $/day  overdrafts/yr
    four        6     0.00    566.80      5.8347      0.0699      5.9046         11.6667          60.85
    five        2     0.00    579.45     17.5013      0.0714     17.5727         35.0000         182.51

    """
  with_tool(() => {
    expect run_on([("four", four), ("five", five)])
      == CommandResult { stdout, stderr: notice("five", 5) }
  })
}

test "an account's long runs share one notice, and a mistyped year adds one day" with scenarios {
  lines =
    "2027-12-31,-300000\n2028-01-03,5000\n2028-02-28,-9000000\n2028-03-01,-20000\n2082-03-02,0\n"
  stdout = """
    account  days   floor $  target $  fees $/day  idle $/day  cost $/day  at floor $/day  overdrafts/yr
    leap        8  1,000.00  3,832.92      4.3870      0.4726      4.8596          8.8733          45.75

    """
  with_tool(() => {
    expect run_on([("leap", lines)], floor_cents: 100_000)
      == CommandResult { stdout, stderr: notice("leap", 55 + 19_723) }
  })
}

test "a skipped line's date is missing, whether its run is short or long" with scenarios {
  lines =
    "2026-03-02,-9000000\n2026-03-05,12.50\n2026-03-08,-50000\n2026-03-09,oops\n2026-03-10,1000\n"
  stdout = """
    account  days  floor $  target $  fees $/day  idle $/day  cost $/day  at floor $/day  overdrafts/yr
    ops         4     0.00    678.03      8.7516      0.0836      8.8352         17.5000          91.27

    """
  skipped = [2, 4].map(n => "tuner: flows/ops.csv:{n}: skipped: {BadLine.dollars.reason}\n")
  stderr = skipped.join("") + notice("ops", 5)
  with_tool(() => {
    expect run_on([("ops", lines)]) == CommandResult { exit_code: 1, stdout, stderr }
  })
}

test "a history may come from a spreadsheet, in any order" with scenarios {
  with_tool(() => {
    write_file("flows/ops.csv", "\u{feff}Date,Cents\r\n2026-03-03,100000\r\n\r\n2026-03-02,-100000")
    expect run_command(command) == CommandResult { stdout: full_report }
  })
}

table BadLine | bytes: [u8]           | reason: Str {
  prose       | "closed for the day"  | "expected DATE,CENTS"
  no_day      | "2026-02-30,-900000"  | "expected a real date, written as YYYY-MM-DD"
  dollars     | "2026-03-04,-9000.00" | "expected a whole number of cents, from -10^15 to 10^15"
  grouped     | "2026-03-02,-900,000" | "expected a whole number of cents, from -10^15 to 10^15"
  not_utf8    | [0xff, 0xfe]          | "expected DATE,CENTS"
}

test "each bad line is reported by number, and changes no target" (
  before: List<BadLine>,
  after: List<BadLine>,
) with scenarios {
  var file = List<u8>(), stderr = ""
  for index, line in before {
    file.extend(concat([line.bytes, "\n"]))
    stderr += "tuner: flows/ops.csv:{index + 1}: skipped: {line.reason}\n"
  }

  file.extend(two_days)
  for index, line in after {
    file.extend(concat([line.bytes, "\n"]))
    stderr += "tuner: flows/ops.csv:{before.size + index + 4}: skipped: {line.reason}\n"
  }

  exit_code: u8 = if before.is_empty() and after.is_empty() { 0 } else { 1 }
  with_tool(() => {
    write_file("flows/ops.csv", file)
    expect run_command(command) == CommandResult { exit_code, stdout: full_report, stderr }
  })
}

// There are only a few dates, so that lines often share one. They leave short and long runs.
table Day   | number: Int {
  first     | 1
  second    | 2
  fourth    | 4
  ninth     | 9
  fifteenth | 15
}

type Line = entry(Day, i32) | bad(BadLine) | blank | header
type Lines = List<Line> where it.size <= 12

data Sample {
  floor_cents: u16,
  fee_cents: u16,
  deep_fee_cents: u16,
  interest_percent: u8,
  limit: Overdrafts?,
  lines: Lines,
  overlap: u8,  // how many of the last lines are written again
}

type Samples = List<Sample> where it.size <= 4

// Writes an account's history, and returns its days' net flows, the messages that are due for its
// lines, and how many dates are uncounted.
fn write_history(file: Str, lines: [Line]) -> (List<money.Flow>, Text, Int) {
  var contents = List<u8>(), totals: [Int?; 16] = [none; 16], messages = ""
  for index, line in lines {
    match line {
      :entry(day, cents) => {
        contents.extend("2026-03-{day.number.zero_pad(2)},{cents}")
        if lines[..index].has(line) {
          messages += "tuner: {file}:{index + 1}: skipped: {repeats}\n"
        } else {
          totals[day.number] = (totals[day.number] else 0) + Int(cents)
        }
      }
      :bad(bad) => {
        contents.extend(bad.bytes)
        messages += "tuner: {file}:{index + 1}: skipped: {bad.reason}\n"
      }
      :blank => {}
      :header => contents.extend("date,cents")
    }

    contents.push('\n')
  }

  write_file(file, contents)
  var flows = List<money.Flow>(), uncounted = 0
  for day, total in totals {
    if total is some(cents) {
      flows.push(cents)
      continue
    }

    before = totals[..day].find_last_where(other => other is not none) else continue
    ahead = totals[day..].find_where(other => other is not none) else continue
    if totals[before + 1..day + ahead].size <= 4 { flows.push(0) } else { uncounted += 1 }
  }

  (flows.sorted(), messages, uncounted)
}

// Returns the days that have several counted lines, in order. No day's total is near the limit, so
// that means several different amounts.
fn days_added_up(lines: [Line]) -> List<Day> {
  Day.all.filter(day => Set.of(lines.filter(line => line is :entry(on, _) and on == day)).size > 1)
}

test "each row is what its account would get alone, in the order listed" (
  samples: Samples,
  rate: u8,
  default_limit: Overdrafts?,
  step: Step?,
) with scenarios {
  with_tool(() => {
    var listed = List<Account>(), rows = List<Tuning>(), stderr = "", exit_code: u8 = 0
    for index, sample in samples {
      name: accounts.Name = ["tax", "ops", "tax 2", "Zürich"][index]
      tiers: accounts.Tiers = [
        Tier { fee_cents: sample.fee_cents },
        Tier { over_cents: 50, fee_cents: sample.deep_fee_cents },
      ]
      overdraft = Schedule { tiers, interest_percent: Percent(sample.interest_percent) }
      account = Account { name, floor_cents: sample.floor_cents, overdraft }
      listed.push(Account { ..account, max_overdrafts_per_year: sample.limit })
      limit = sample.limit else default_limit

      lines = sample.lines + sample.lines.last_items(Int(sample.overlap) % 4)
      (days, messages, uncounted) = write_history("flows/{name}.csv", lines)
      stderr += messages
      if uncounted > 0 { stderr += notice(name, uncounted) }
      if not messages.is_empty() or days.is_empty() { exit_code = 1 }
      if Flows.of(days) is some(flows) {
        limited = Account { ..account, max_overdrafts_per_year: limit }
        rows.push(tuning.tune(limited, flows, Percent(rate), step else 1))
        shared_days = days_added_up(lines)
        if shared_days.first() is some(earliest) {
          stderr += added_up(name, shared_days.size, "2026-03-{earliest.number.zero_pad(2)}")
        }

        if limit is not none { stderr += too_short(name, flows.size) }
      } else {
        stderr += "tuner: no target for {name}: flows/{name}.csv has no valid flows\n"
      }
    }

    write_file("accounts.json", json.encode(listed))
    option = default_limit.map(limit => " --max-overdrafts {limit}") else ""
    step_option = step.map(cents => " --step-cents {cents}") else ""
    has_limits = default_limit is not none or samples.any(sample => sample.limit is not none)
    expect run_command("accounts.json flows --rate {rate}{option}{step_option}")
      == CommandResult { exit_code, stdout: report.render(rows, has_limits), stderr }
  })
}

test "an account with no usable history is left out, and the others are tuned" with scenarios {
  stdout = tax_report
  with_tool(() => {
    write_file("flows/ops.csv", "date,cents\n")
    empty = "tuner: no target for ops: flows/ops.csv has no valid flows\n"
    expect run_command(command) == CommandResult { exit_code: 1, stdout, stderr: empty }

    write_file("accounts.json", accounts_file.replace("ops", "new"))
    missing = "tuner: no target for new: flows/new.csv: no such file or folder\n"
    expect run_command(command) == CommandResult { exit_code: 1, stdout, stderr: missing }
  })
}

test "a history that can't be read to its end gives no target" with scenarios {
  // The blank line is long, so that the two days come in different reads.
  history_in_pieces = "2026-03-02,-100000\n{" ".repeat(300_000)}\n2026-03-03,100000\n"
  with_tool(() => {
    write_file("flows/ops.csv", history_in_pieces)
    var lost_ops = 0
    for call in 0..40 {
      scenarios.main_host().edit_disk(disk => { disk.failing_calls = [call] })
      run = run_command(command)
      if run.stdout.contains("ops") {
        // The columns are narrower if it was the other history that failed.
        expect run.stdout.lines()[1].words().list() == full_report.lines()[1].words().list()
      } else if run.exit_code != 2 {
        expect run.exit_code == 1 and run.stdout == tax_report
        expect run.stderr.starts_with("tuner: no target for ops: flows/ops.csv: ")
        lost_ops += 1
      }
    }

    // More than the opening and the first read were made to fail.
    expect lost_ops >= 4
  })
}

// Runs `command`, and calls `change` just before its file operation of that number. Returns none if
// the run has too few.
fn run_changing(operation: Int, change: concurrent fn()) -> CommandResult? {
  (run, changed) =
    sim.pause_at_file_operation(operation, 1m, () => run_command(command), _ => change())
  changed.map(_ => run)
}

const ops_changed = CommandResult {
  exit_code: 1,
  stdout: tax_report,
  stderr: "tuner: no target for ops: flows/ops.csv: it has changed since it was read\n",
}

// Returns 3,650 days from 2017-01-01, with payments on the 300 that begin at `first_payment`.
fn ten_years(first_payment: Int) -> Text {
  var lines = ""
  for day in 0..3650 {
    date = time.Date.of(2017, 1, 1)?.plus_days(day) else panic("that's within the calendar")
    lines += "{date},{if 0 <= day - first_payment < 300 { -1_000_000 } else { 10_000_000 }}\n"
  }

  lines
}

test "ten years are tuned alike, whether the payments come first or last" with scenarios {
  stdout = """
    account   days  floor $   target $  fees $/day  idle $/day  cost $/day  at floor $/day  overdrafts/yr
    early    3,650     0.00  12,112.32      0.0499      1.4933      1.5432          2.8767           0.52
    late     3,650     0.00  12,112.32      0.0499      1.4933      1.5432          2.8767           0.52

    """
  with_tool(() => {
    expect run_on([("early", ten_years(0)), ("late", ten_years(3350))]) == CommandResult { stdout }
  })
}

test "a history that's overwritten during the run doesn't lose its payments" with scenarios {
  (early, late) = (ten_years(0), ten_years(3350))
  with_tool(() => {
    write_file("flows/ops.csv", late)
    undisturbed = run_command(command)
    var operation = 1, refusals = 0
    while run_changing(operation, () => write_file("flows/ops.csv", early)) is some(run) {
      if run == ops_changed { refusals += 1 } else { expect run == undisturbed }
      write_file("flows/ops.csv", late)
      operation += 1
    }

    expect refusals > 0
  })
}

// Each day's flow, or none for a line that's skipped.
type Version = List<i32?> where it.size <= 4

// The lines are padded, so that they come in different reads.
fn padded_lines(version: Version) -> Text {
  var lines = ""
  for day, cents in version {
    amount = cents.map(flow => "{flow}") else "oops"
    lines += "{date_after(day)},{amount}".pad_end(40_000) + "\n"
  }

  lines
}

type Writer = in_place | keeping_time | by_rename

fn Writer.replace(self, file: Path, contents: Str) {
  match self {
    :in_place => write_file(file.display(), contents)
    :keeping_time =>
      scenarios.main_host().edit_disk(disk => { disk.files[file.display()] = copy contents.bytes })
    :by_rename => io.save(file, contents)
  }
}

test "a history that changes at any point is tuned as one version, or gets no target" (
  before: Version,
  after: Version,
  writer: Writer,
) with scenarios {
  (first, second) = (padded_lines(before), padded_lines(after))
  with_tool(() => {
    write_file("flows/ops.csv", second)
    with_second = run_command(command)
    write_file("flows/ops.csv", first)
    with_first = run_command(command)

    // Renaming is what README.md advises, so it never costs the account its row.
    may_refuse = first != second and writer is not :by_rename
    var operation = 1
    while run_changing(operation, () => writer.replace("flows/ops.csv", second)) is some(run) {
      expect run == with_first or run == with_second or (may_refuse and run == ops_changed)
      write_file("flows/ops.csv", first)
      operation += 1
    }

    // It was changed at more points than the opening and the first read.
    expect operation > 4
  })
}

test "an accounts file that changes at any point is read as one version, or refused"
    with scenarios {
  // The two floors come in different reads, and the versions are of one size.
  first = accounts_file.replace("}},", "}},{" ".repeat(150_000)}")
  second = first.replace("10000", "90000").replace("5000001", "4000001")
  writer = each(Writer.in_place, Writer.keeping_time)
  stderr = "tuner: accounts.json: it has changed since it was read\n"
  with_tool(() => {
    write_file("accounts.json", second)
    with_second = run_command(command)
    write_file("accounts.json", first)
    var operation = 1, refusals = 0
    while run_changing(operation, () => writer.replace("accounts.json", second)) is some(run) {
      if run == CommandResult { exit_code: 2, stderr } {
        refusals += 1
      } else {
        expect run == CommandResult { stdout: full_report } or run == with_second
      }

      write_file("accounts.json", first)
      operation += 1
    }

    expect refusals > 0
  })
}

fn replace_ops_with_link(target: Path) {
  scenarios.remove_file("flows/ops.csv")
  file_details.make_symlink(target, "flows/ops.csv")
}

test "a history that's a link out of its folder isn't read" with scenarios {
  with_tool(() => {
    write_file("private/ops.csv", two_days)
    write_file("flows-old/ops.csv", two_days)
    file_details.make_symlink("../private", "flows/door")
    replace_ops_with_link(
      each(
        "../private/ops.csv",
        "/here/private/ops.csv",
        "../flows-old/ops.csv",
        "door/ops.csv",
        "../accounts.json",
      )
    )

    stderr = "tuner: no target for ops: flows/ops.csv: access is denied\n"
    expect run_command(command) == CommandResult { exit_code: 1, stdout: tax_report, stderr }
  })
}

test "a history that's a link within its folder is read" with scenarios {
  with_tool(() => {
    replace_ops_with_link("tax.csv")
    expect run_command(command) == CommandResult { stdout: full_report }
  })
}

test "a bad accounts file stops the run, and no target is printed" with scenarios {
  with_tool(() => {
    missing = "tuner: none.json: no such file or folder\n"
    expect run_command("none.json flows --rate 4")
      == CommandResult { exit_code: 2, stderr: missing }

    write_file("accounts.json", accounts_file.replace("5000001", "-1"))
    negative = "tuner: accounts.json: \"[1].floor_cents\": must be 0 to 1000000000000000\n"
    expect run_command(command) == CommandResult { exit_code: 2, stderr: negative }
  })
}

test "the rate is required, and has to be in range" with scenarios {
  rate = each("", " --rate=-0.5", " --rate 10001", " --rate 4%", " --rate NaN")
  with_tool(() => {
    refused = run_command("accounts.json flows{rate}")
    expect refused.exit_code == 2 and refused.stdout == "" and refused.stderr.contains("--rate")
  })
}

test "a reader that goes away ends the tool with 141" with scenarios {
  with_tool(() => {
    process = start_command(command)
    process.close_output()
    expect process.wait_for_exit(1m) == 141
  })
}

const payroll_days =
  "2026-03-02,0\n2026-03-03,-42000\n2026-03-06,-61550\n2026-03-11,-38000\n2026-03-13,-18450000\n"

const payables_days = "2026-03-02,-412550\n2026-03-03,183000\n2026-03-04,-1275025\n"
  + "2026-03-05,-96040\n2026-03-06,640000\n2026-03-07,0\n2026-03-08,-2210000\n"

const flat_fee = `"overdraft":{"tiers":[{"fee_cents":3500}]}`
const no_fee = `"overdraft":{"tiers":[]}`

const payables_terms = `"floor_cents":500000,"overdraft":{"interest_percent":18,`
  + `"tiers":[{"fee_cents":3500},{"over_cents":1000000,"fee_cents":15000}]}`

// Writes the input files, given each account's name, its other JSON members and its history.
fn write_accounts(listed: [(Str, Str, Str)]) {
  var objects = List<Text>()
  for (name, members, lines) in listed {
    objects.push("\{\"name\":\"{name}\",{members}}")
    write_file("flows/{name}.csv", lines)
  }

  write_file("accounts.json", "[{objects.join(",")}]")
}

test "an overdraft is counted even if it pays no fee" with scenarios {
  deep = `"floor_cents":400000,"overdraft":{"tiers":[{"over_cents":5000000,"fee_cents":3500}]}`
  stdout = """
    account  days   floor $  target $  fees $/day  idle $/day  cost $/day  at floor $/day  overdrafts/yr
    payroll    12      0.00    810.77      2.9189      0.1000      3.0189         11.6667          30.44
    nofee       7      0.00      0.00      0.0000      0.0000      0.0000          0.0000         208.57
    deep        7  4,000.00  4,000.00      0.0000      0.4932      0.4932          0.4932         136.59
    inflows     3      0.00      0.00      0.0000      0.0000      0.0000          0.0000           0.00

    """
  with_tool(() => {
    write_accounts([
      ("payroll", flat_fee, payroll_days),
      ("nofee", no_fee, payables_days),
      ("deep", deep, payables_days),
      ("inflows", flat_fee, "2026-03-02,5000\n2026-03-03,0\n2026-03-04,70000\n"),
    ])
    expect run_command("accounts.json flows --rate 4.5") == CommandResult { stdout }
  })
}

fn limited_to(limit: Str) -> Text { "\"max_overdrafts_per_year\":{limit},{flat_fee}" }

test "a limit that isn't met raises the floor, and the report says what it costs" with scenarios {
  stdout = """
    account   days     floor $    target $  fees $/day  idle $/day  cost $/day  at floor $/day  overdrafts/yr  limit  unlimited $  limit $/yr
    payroll     12  218,408.63  218,408.63      0.0964     26.9271     27.0235         27.0235           1.00   1.00       810.77    8,761.68
    payables     7    5,000.00   26,524.16      0.1146      3.2701      3.3847         29.5080           1.18      -            -           -
    slack       12        0.00      810.77      2.9189      0.1000      3.0189         11.6667          30.44  31.00       810.77        0.00
    exact       12        0.00      810.77      2.9189      0.1000      3.0189         11.6667          30.44  30.44       810.77        0.00

    Limits hold $217,597.86 more, and cost $8,761.68 a year.

    """
  with_tool(() => {
    write_accounts([
      ("payroll", limited_to("1"), payroll_days),
      ("payables", payables_terms, payables_days),
      ("slack", limited_to("31"), payroll_days),
      ("exact", limited_to("30.44"), payroll_days),
    ])
    stderr = ["payroll", "slack", "exact"].map(name => too_short(name, 12)).join("")
    expect run_command("accounts.json flows --rate 4.5") == CommandResult { stdout, stderr }
  })
}

fn dips_days() -> Text {
  var lines = "2026-03-02,-50000\n2026-03-03,-3000000\n2026-03-04,-3000000\n2026-03-05,-20000000\n"
  for day in 6..=28 { lines += "2026-03-{day.zero_pad(2)},1000\n" }
  lines
}

test "the target is above the raised floor if that's cheaper" with scenarios {
  lines = dips_days()
  stdout = """
    account  days     floor $    target $  fees $/day  idle $/day  cost $/day  at floor $/day  overdrafts/yr  limit  unlimited $  limit $/yr
    dips       27   29,163.82   34,302.34      1.4927      4.2291      5.7218          6.4727          15.57  30.00       648.82      639.12
    tight      27  210,703.75  210,703.75      0.3840     25.9772     26.3612         26.3612           4.00   4.00       648.82    8,172.50

    Limits hold $243,708.45 more, and cost $8,811.62 a year.

    """
  with_tool(() => {
    write_accounts([("dips", limited_to("30"), lines), ("tight", limited_to("4"), lines)])
    stderr = too_short("dips", 27) + too_short("tight", 27)
    expect run_command("accounts.json flows --rate 4.5") == CommandResult { stdout, stderr }
  })
}

// Returns the date that's so many days after 2026-03-02.
fn date_after(days: Int) -> time.Date {
  time.Date.of(2026, 3, 2)?.plus_days(days) else panic("that's within the calendar")
}

test "the limit columns are shown even if the only limited account has no row" with scenarios {
  var lines = ""
  for i in 0..36 {
    lines += "{date_after(5 * i)},{if i % 12 == 3 { -9_000_000 } else { -20_000 - 900 * i }}\n"
  }

  stdout = """
    account  days  floor $  target $  fees $/day  idle $/day  cost $/day  at floor $/day  overdrafts/yr  limit  unlimited $  limit $/yr
    ops       176     0.00    646.58      0.5986      0.0797      0.6783          7.1591           6.24      -            -           -

    Limits hold $0.00 more, and cost $0.00 a year.

    """
  stderr = "tuner: no target for lost: flows/lost.csv: no such file or folder\n"
    + "tuner: flows/ops.csv:37: skipped: {BadLine.dollars.reason}\n"
  with_tool(() => {
    write_accounts([("lost", limited_to("1"), ""), ("ops", flat_fee, lines + "2026-08-28,oops\n")])
    scenarios.remove_file("flows/lost.csv")
    expect run_command("accounts.json flows --rate 4.5")
      == CommandResult { exit_code: 1, stdout, stderr }
  })
}

test "a limit of null changes nothing, and one with three places stops the run" with scenarios {
  with_tool(() => {
    write_file("accounts.json", accounts_file.replace(flat_fee, limited_to("null")))
    expect run_command(command) == CommandResult { stdout: full_report }

    write_accounts([("payroll", limited_to("1.005"), payroll_days)])
    stderr = `tuner: accounts.json: "[0].max_overdrafts_per_year": `
      + "must have at most 2 digits after the point\n"
    expect run_command(command) == CommandResult { exit_code: 2, stderr }
  })
}

test "the option limits each account that has no limit, and an account's own wins" with scenarios {
  stdout = """
    account  days     floor $    target $  fees $/day  idle $/day  cost $/day  at floor $/day  overdrafts/yr   limit  unlimited $  limit $/yr
    plain      12  210,134.36  210,134.36      0.2402     25.9070     26.1472         26.1472           2.50    2.50       810.77    8,441.83
    looser     12  189,428.53  189,428.53      1.1512     23.3542     24.5054         24.5054          12.00   12.00       810.77    7,842.57
    never      12  250,763.37  250,763.37      0.0005     30.9160     30.9165         30.9165           0.00    0.00       810.77   10,182.62
    any        12        0.00      810.77      2.9189      0.1000      3.0189         11.6667          30.44  365.00       810.77        0.00

    Limits hold $647,893.95 more, and cost $26,467.02 a year.

    """
  plain = each(Text(flat_fee), limited_to("null"))
  with_tool(() => {
    write_accounts([
      ("plain", plain, payroll_days),
      ("looser", limited_to("12"), payroll_days),
      ("never", limited_to("0"), payroll_days),
      ("any", limited_to("365"), payroll_days),
    ])
    stderr = ["plain", "looser", "never", "any"].map(name => too_short(name, 12)).join("")
    expect run_command("accounts.json flows --rate 4.5 --max-overdrafts 2.5")
      == CommandResult { stdout, stderr }
  })
}

test "a mandated floor is raised only if it's too low, even where there's no fee" with scenarios {
  stdout = """
    account  days     floor $    target $  fees $/day  idle $/day  cost $/day  at floor $/day  overdrafts/yr  limit  unlimited $  limit $/yr
    high       12  300,000.00  300,000.00      0.0000     36.9863     36.9863         36.9863           0.00   0.50   300,000.00        0.00
    low        12  223,790.94  223,790.94      0.0484     27.5907     27.6391         27.6391           0.50   0.50    20,000.00    8,123.66
    nofee       7   27,267.73   27,267.73      0.0000      3.3618      3.3618          3.3618           0.50   0.50         0.00    1,227.06

    Limits hold $231,058.67 more, and cost $9,350.72 a year.

    """
  options = each("--max-overdrafts 0.5", "--max-overdrafts 9 --max-overdrafts=0.50")
  with_tool(() => {
    write_accounts([
      ("high", "\"floor_cents\":30000000,{flat_fee}", payroll_days),
      ("low", "\"floor_cents\":2000000,{flat_fee}", payroll_days),
      ("nofee", no_fee, payables_days),
    ])
    stderr = too_short("high", 12) + too_short("low", 12) + too_short("nofee", 7)
    expect run_command("accounts.json flows --rate 4.5 {options}")
      == CommandResult { stdout, stderr }
  })
}

test "the option brings the limit columns even if there are no accounts" with scenarios {
  with_tool(() => {
    write_accounts([])
    lines = run_command("{command} --max-overdrafts 0").stdout.lines().map(line => Text(line))
    expect lines[0].ends_with("overdrafts/yr  limit  unlimited $  limit $/yr")
    expect lines[1..] == ["", "Limits hold $0.00 more, and cost $0.00 a year."]
  })
}

test "a bad --max-overdrafts is refused, even if no account would use it" with scenarios {
  value = each(" 365.01", " -1", "=-0.01", " 1.005", " NaN", " null", " 1,5", "=", "")
  with_tool(() => {
    write_accounts([("payroll", limited_to("1"), payroll_days)])
    refused = run_command("accounts.json flows --rate 4.5 --max-overdrafts{value}")
    expect refused.exit_code == 2 and refused.stdout == ""
    expect refused.stderr.lines()[0].contains("--max-overdrafts")
  })
}

test "179 days are too short for a limit and 180 aren't, counting quiet ones" with scenarios {
  var lines = ""
  for i in 0..36 { lines += "{date_after(5 * i)},-20000\n" }
  with_tool(() => {
    write_accounts([
      ("short", limited_to("1"), "{lines}{date_after(178)},0\n"),
      ("enough", limited_to("1"), "{lines}{date_after(179)},0\n"),
      ("gap", limited_to("1"), "{lines}{date_after(400)},0\n"),
    ])
    run = run_command(command)
    expect run.exit_code == 0
    expect run.stderr == too_short("short", 179) + notice("gap", 224) + too_short("gap", 177)
  })
}

const rent_days = "2026-03-02,-105000\n2026-03-03,0\n2026-03-04,0\n2026-03-05,20000\n2026-03-06,0\n"
const escrow_days = "2026-03-02,5000\n2026-03-03,-12000\n2026-03-04,70000\n"

fn petty_days() -> Text {
  var lines = "2026-03-02,-2500\n"
  for day in 1..30 { lines += "{date_after(day)},0\n" }
  lines
}

test "a step rounds each target, and the row has the rounded target's figures" with scenarios {
  stdout = """
    account   days    floor $   target $  fees $/day  idle $/day  cost $/day  at floor $/day  overdrafts/yr
    payables     7   5,000.00  26,500.00      0.1176      3.2671      3.3847         29.5080           1.21
    payroll     12       0.00     800.00      2.9206      0.0986      3.0192         11.6667          30.46
    rent         5       0.00   1,400.00      0.0030      0.1726      0.1756          7.0000           0.03
    escrow       3  25,000.00  25,000.00      0.0000      3.0822      3.0822          3.0822           0.00

    """
  with_tool(() => {
    write_accounts([
      ("payables", payables_terms, payables_days),
      ("payroll", flat_fee, payroll_days),
      ("rent", flat_fee, rent_days),
      ("escrow", "\"floor_cents\":2500000,{flat_fee}", escrow_days),
    ])
    expect run_command("accounts.json flows --rate 4.5 --step-cents 10000")
      == CommandResult { stdout }
  })
}

test "a large step rounds up where the nearer multiple would overdraw" with scenarios {
  stdout = """
    account   days   floor $   target $  fees $/day  idle $/day  cost $/day  at floor $/day  overdrafts/yr
    payables     7  5,000.00  27,000.00      0.0672      3.3288      3.3960         29.5080           0.69
    payroll     12      0.00   1,000.00      2.9167      0.1233      3.0400         11.6667          30.42
    rent         5      0.00   2,000.00      0.0000      0.2466      0.2466          7.0000           0.00
    petty       30      0.00   1,000.00      0.0000      0.1233      0.1233          1.1667           0.00

    """
  with_tool(() => {
    write_accounts([
      ("payables", payables_terms, payables_days),
      ("payroll", flat_fee, payroll_days),
      ("rent", flat_fee, rent_days),
      ("petty", flat_fee, petty_days()),
    ])
    expect run_command("accounts.json flows --rate 4.5 --step-cents 100000")
      == CommandResult { stdout }
  })
}

test "a small step rounds down where the two costs look the same" with scenarios {
  stdout = """
    account   days   floor $   target $  fees $/day  idle $/day  cost $/day  at floor $/day  overdrafts/yr
    payables     7  5,000.00  26,520.00      0.1151      3.2696      3.3847         29.5080           1.19
    rent         5      0.00   1,390.00      0.0042      0.1714      0.1756          7.0000           0.04
    dips        27      0.00     650.00      3.8906      0.0801      3.9707          5.1852          40.57

    """
  with_tool(() => {
    write_accounts([
      ("payables", payables_terms, payables_days),
      ("rent", flat_fee, rent_days),
      ("dips", flat_fee, dips_days()),
    ])
    expect run_command("accounts.json flows --rate 4.5 --step-cents 500")
      == CommandResult { stdout }
  })
}

test "a raised floor is a multiple of the step, and so is a target above it" with scenarios {
  stdout = """
    account   days     floor $    target $  fees $/day  idle $/day  cost $/day  at floor $/day  overdrafts/yr  limit  unlimited $  limit $/yr
    payroll     12  218,500.00  218,500.00      0.0953     26.9384     27.0337         27.0337           0.99   1.00       800.00    8,765.29
    dips        27   29,200.00   34,300.00      1.4930      4.2288      5.7218          6.4652          15.57  30.00       700.00      637.51
    payables     7    5,000.00   26,500.00      0.1176      3.2671      3.3847         29.5080           1.21   2.00    26,500.00        0.00

    Limits hold $251,300.00 more, and cost $9,402.80 a year.

    """
  with_tool(() => {
    write_accounts([
      ("payroll", limited_to("1"), payroll_days),
      ("dips", limited_to("30"), dips_days()),
      ("payables", payables_terms, payables_days),
    ])
    stderr = too_short("payroll", 12) + too_short("dips", 27) + too_short("payables", 7)
    expect run_command("accounts.json flows --rate 4.5 --step-cents 10000 --max-overdrafts 2")
      == CommandResult { stdout, stderr }
  })
}

test "a limit is met or missed by the rounded target" with scenarios {
  stdout = """
    account   days    floor $   target $  fees $/day  idle $/day  cost $/day  at floor $/day  overdrafts/yr  limit  unlimited $  limit $/yr
    payables     7  26,600.00  26,600.00      0.1055      3.2795      3.3850          3.3850           1.09   1.20    26,500.00        0.11
    rent         5       0.00   1,400.00      0.0030      0.1726      0.1756          7.0000           0.03   0.03     1,400.00        0.00
    petty       30       0.00     100.00      0.0000      0.0123      0.0123          1.1667           0.00      -            -           -

    Limits hold $100.00 more, and cost $0.11 a year.

    """
  with_tool(() => {
    write_accounts([
      ("payables", "\"max_overdrafts_per_year\":1.2,{payables_terms}", payables_days),
      ("rent", limited_to("0.03"), rent_days),
      ("petty", flat_fee, petty_days()),
    ])
    stderr = too_short("payables", 7) + too_short("rent", 5)
    expect run_command("accounts.json flows --rate 4.5 --step-cents 10000")
      == CommandResult { stdout, stderr }
  })
}

test "a step of 1 is the same as no step" with scenarios {
  stdout = """
    account   days     floor $    target $  fees $/day  idle $/day  cost $/day  at floor $/day  overdrafts/yr  limit  unlimited $  limit $/yr
    payroll     12  218,408.63  218,408.63      0.0964     26.9271     27.0235         27.0235           1.00   1.00       810.77    8,761.68
    payables     7    5,000.00   26,524.16      0.1146      3.2701      3.3847         29.5080           1.18      -            -           -

    Limits hold $217,597.86 more, and cost $8,761.68 a year.

    """
  option = each("", " --step-cents 1", " --step-cents 500 --step-cents=1")
  with_tool(() => {
    write_accounts([
      ("payroll", limited_to("1"), payroll_days),
      ("payables", payables_terms, payables_days),
    ])
    stderr = too_short("payroll", 12)
    expect run_command("accounts.json flows --rate 4.5{option}") == CommandResult { stdout, stderr }
  })
}

test "a floor that isn't a multiple stays the target if the next one costs more" with scenarios {
  with_tool(() => {
    write_file("accounts.json", "[\{\"name\":\"tax\",\"floor_cents\":5000001,{flat_fee}}]")
    step = each(10_000, 100_000_000)
    expect run_command("{command} --step-cents {step}") == CommandResult { stdout: tax_report }
  })
}

test "a bad --step-cents is refused" with scenarios {
  value = each(
    " 0",
    " 100000001",
    " -1",
    "=-100",
    " 2.5",
    " 1,000",
    " 1e3",
    " $5",
    " {"9".repeat(20)}",
    "=",
    "",
  )
  with_tool(() => {
    write_accounts([("payroll", flat_fee, payroll_days)])
    refused = run_command("accounts.json flows --rate 4.5 --step-cents{value}")
    expect refused.exit_code == 2 and refused.stdout == ""
    expect refused.stderr.lines()[0].contains("--step-cents")
  })
}
