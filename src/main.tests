// These tests run the real main on a simulated machine.
import file_details
import json
import sim
import time
import server/scenarios { CommandResult, run_command, start_command, write_file }
import ./accounts { Schedule, Tier }

// Setting up a run

// An account's object in the accounts file, and what's in its history file.
data Listing { name: Text, object: Text, history: List<u8> }

const flat_fee_json = `{"tiers":[{"fee_cents":3500}]}`
const no_fee_json = `{"tiers":[]}`

// `limit` and `overdraft` are JSON. A floor or a limit that isn't given is left out of the file.
fn account(
  name: Str,
  history: [u8],
  floor_cents: Int? = none,
  limit: Str? = none,
  overdraft: Str = flat_fee_json,
) -> Listing {
  var members = "\"name\":\"{name}\""
  if floor_cents is some(cents) { members += ",\"floor_cents\":{cents}" }
  if limit is some(most) { members += ",\"max_overdrafts_per_year\":{most}" }
  Listing { name, object: "\{{members},\"overdraft\":{overdraft}}", history }
}

fn accounts_json(listed: [Listing]) -> Text {
  "[{listed.map(listing => listing.object).join(",")}]"
}

fn with_files(accounts_file: [u8], histories: [(Text, List<u8>)], scene: fn()) {
  var files: List<(Str, [u8])> = [("accounts.json", accounts_file)]
  for (path, lines) in histories { files.push((path, lines)) }
  scenarios.run(main, autostart: false, files: files, scene)
}

// Runs `scene` on a machine that has accounts.json, and each account's history in flows/.
fn with_accounts(listed: [Listing], scene: fn()) {
  histories = listed.map(listing => ("flows/{listing.name}.csv", listing.history))
  with_files(accounts_json(listed), histories, scene)
}

const example_accounts: [u8] = embed "../example/accounts.json"
const example_flows = embed "../example/flows/"

// Runs `scene` on a machine that has the files of example/.
fn with_example(scene: fn()) {
  histories = example_flows.map(((name, lines)) => ("flows/{name}", copy lines))
  with_files(example_accounts, histories, scene)
}

fn arguments_at(rate: F64) -> Text { "accounts.json flows --rate {rate}" }

fn run_at(rate: F64, options: Str = "") -> CommandResult {
  run_command("{arguments_at(rate)} {options}".trim())
}

// Messages

const repeats = "repeats the date and amount of an earlier line"

table BadLine | bytes: [u8]           | reason: Str {
  prose       | "closed for the day"  | "expected DATE,CENTS"
  no_day      | "2026-02-30,-900000"  | "expected a real date, written as YYYY-MM-DD"
  dollars     | "2026-03-04,-9000.00" | "expected a whole number of cents, from -10^15 to 10^15"
  grouped     | "2026-03-02,-900,000" | "expected a whole number of cents, from -10^15 to 10^15"
  not_utf8    | [0xff, 0xfe]          | "expected DATE,CENTS"
}

fn skipped(name: Str, line_number: Int, reason: Str) -> Text {
  "tuner: flows/{name}.csv:{line_number}: skipped: {reason}\n"
}

fn no_valid_flows(name: Str) -> Text {
  "tuner: no target for {name}: flows/{name}.csv has no valid flows\n"
}

fn unreadable(name: Str, reason: Str) -> Text {
  "tuner: no target for {name}: flows/{name}.csv: {reason}\n"
}

fn uncounted_notice(name: Str, dates: Int) -> Text {
  "tuner: {name}: {dates} dates are uncounted, in runs of more than 4 missing dates\n"
}

fn added_up_notice(name: Str, dates: Int, earliest: Str) -> Text {
  counted = if dates == 1 { "1 date" } else { "{dates} dates" }
  "tuner: {name}: lines were added up on {counted} (earliest {earliest})\n"
}

fn too_short_notice(name: Str, days: Int) -> Text {
  "tuner: {name}: the history is too short to rely on the limit, with {days} of 180 days\n"
}

// Sample accounts and histories

const two_days = "date,cents\n2026-03-02,-100000\n2026-03-03,+100000\n"

// Two accounts for a test that disturbs the first, and expects the second to keep its row.
fn ops_and_tax(ops_history: [u8] = two_days) -> List<Listing> {
  [
    account("ops", ops_history, floor_cents: 10_000),
    account("tax", two_days, floor_cents: 5_000_001),
  ]
}

// These are their reports at a rate of 3.65, where a day's interest is just 0.01%.
const ops_and_tax_report = """
  account  days    floor $   target $  fees $/day  idle $/day  cost $/day  at floor $/day  overdrafts/yr
  ops         2     100.00   1,361.90      0.0026      0.1362      0.1388         17.5100           0.03
  tax         2  50,000.01  50,000.01      0.0000      5.0000      5.0000          5.0000           0.00

  """

const tax_report = """
  account  days    floor $   target $  fees $/day  idle $/day  cost $/day  at floor $/day  overdrafts/yr
  tax         2  50,000.01  50,000.01      0.0000      5.0000      5.0000          5.0000           0.00

  """

// Returns the date that's so many days after 2026-03-02.
fn date_after(days: Int) -> time.Date {
  time.Date.of(2026, 3, 2)?.plus_days(days) else panic("that's within the calendar")
}

const payroll_days =
  "2026-03-02,0\n2026-03-03,-42000\n2026-03-06,-61550\n2026-03-11,-38000\n2026-03-13,-18450000\n"

const payables_days = "2026-03-02,-412550\n2026-03-03,183000\n2026-03-04,-1275025\n"
  + "2026-03-05,-96040\n2026-03-06,640000\n2026-03-07,0\n2026-03-08,-2210000\n"

const rent_days = "2026-03-02,-105000\n2026-03-03,0\n2026-03-04,0\n2026-03-05,20000\n2026-03-06,0\n"

fn dips_days() -> Text {
  var lines = "2026-03-02,-50000\n2026-03-03,-3000000\n2026-03-04,-3000000\n2026-03-05,-20000000\n"
  for day in 6..=28 { lines += "2026-03-{day.zero_pad(2)},1000\n" }
  lines
}

// It has a floor, two tiers and interest on its overdrafts.
fn payables(limit: Str? = none) -> Listing {
  overdraft = `{"interest_percent":18,`
    + `"tiers":[{"fee_cents":3500},{"over_cents":1000000,"fee_cents":15000}]}`
  account("payables", payables_days, floor_cents: 500_000, limit: limit, overdraft: overdraft)
}

// Tests

test "it reports each target, its cost and the cost at the floor" with scenarios {
  with_accounts(ops_and_tax(), () => {
    expect run_at(3.65) == CommandResult { stdout: ops_and_tax_report }
  })
}

test "accounts with different flows and fees are each tuned by their own" with scenarios {
  // This is the first example in README.md. Each history leaves out a weekend.
  stdout = """
    account   days    floor $   target $  fees $/day  idle $/day  cost $/day  at floor $/day  overdrafts/yr
    payables    12   5,000.00  25,884.61      0.1282      3.1913      3.3195         29.6981           1.32
    payroll     12       0.00     810.77      2.9189      0.1000      3.0189         11.6667          30.44
    escrow      12  25,000.00  25,000.00      0.0000      3.0822      3.0822          3.0822           0.00

    """
  with_example(() => { expect run_at(4.5) == CommandResult { stdout } })
}

test "the example can be run with a limit" with scenarios {
  // This is the second example in README.md.
  stdout = """
    account   days     floor $    target $  fees $/day  idle $/day  cost $/day  at floor $/day  overdrafts/yr  limit  unlimited $  limit $/yr
    payables    12    5,000.00   25,884.61      0.1282      3.1913      3.3195         29.6981           1.32   2.00    25,884.61        0.00
    payroll     12  212,302.36  212,302.36      0.1923     26.1743     26.3666         26.3666           2.00   2.00       810.77    8,521.91
    escrow      12   25,000.00   25,000.00      0.0000      3.0822      3.0822          3.0822           0.00   2.00    25,000.00        0.00

    Limits hold $211,491.59 more, and cost $8,521.91 a year.

    """
  stderr = ["payables", "payroll", "escrow"].map(name => too_short_notice(name, 12)).join("")
  with_example(() => {
    expect run_at(4.5, "--max-overdrafts 2") == CommandResult { stdout, stderr }
  })
}

test "the example can be run with a step" with scenarios {
  // This is the third example in README.md.
  stdout = """
    account   days    floor $   target $  fees $/day  idle $/day  cost $/day  at floor $/day  overdrafts/yr
    payables    12   5,000.00  25,900.00      0.1263      3.1932      3.3195         29.6981           1.30
    payroll     12       0.00     800.00      2.9206      0.0986      3.0192         11.6667          30.46
    escrow      12  25,000.00  25,000.00      0.0000      3.0822      3.0822          3.0822           0.00

    """
  with_example(() => {
    expect run_at(4.5, "--step-cents 10000") == CommandResult { stdout }
  })
}

test "exports that overlap give the same report, and each repeat is reported" with scenarios {
  with_example(() => {
    stdout = run_at(3.65).stdout

    var lines = scenarios.read_file("flows/payables.csv") else panic("it was just written")
    var stderr = ""
    for index, line in (copy lines).lines().last_items(7) {
      lines += "{line}\n"
      stderr += skipped("payables", index + 12, repeats)
    }

    write_file("flows/payables.csv", lines)
    expect run_at(3.65) == CommandResult { exit_code: 1, stdout, stderr }
  })
}

test "the lines after some repeats still count" with scenarios {
  overlap = "2026-03-04,-1275025\n2026-03-05,-96040\n2026-03-06,640000\n"
  lines = "2026-03-02,-412550\n2026-03-03,183000\n{overlap}{overlap}2026-03-07,0\n"
  stdout = """
    account   days  floor $   target $  fees $/day  idle $/day  cost $/day  at floor $/day  overdrafts/yr
    payables     6     0.00  15,710.35      0.0591      1.9369      1.9960         17.5000           0.62

    """
  stderr = [6, 7, 8].map(n => skipped("payables", n, repeats)).join("")
  with_accounts([account("payables", lines)], () => {
    expect run_at(4.5) == CommandResult { exit_code: 1, stdout, stderr }
  })
}

test "different amounts on one date are summed, with an added-up notice" with scenarios {
  lines = "2026-03-02,-50000\n2026-03-02,-70000\n2026-03-03,-50000\n2026-03-02,-120000\n"
  stdout = """
    account  days  floor $  target $  fees $/day  idle $/day  cost $/day  at floor $/day  overdrafts/yr
    ops         2     0.00  3,193.35      0.0083      0.3937      0.4020         35.0000           0.09

    """
  stderr = added_up_notice("ops", 1, "2026-03-02")
  with_accounts([account("ops", lines)], () => {
    expect run_at(4.5) == CommandResult { stdout, stderr }
  })
}

test "a midday figure that's left in gets the added-up notice" with scenarios {
  lines = "2026-03-02,0\n2026-03-03,-1000000\n2026-03-03,-1845000\n"
  stdout = """
    account  days  floor $   target $  fees $/day  idle $/day  cost $/day  at floor $/day  overdrafts/yr
    ops         2     0.00  35,408.26      0.1265      4.3654      4.4919         17.5000           1.32

    """
  stderr = added_up_notice("ops", 1, "2026-03-03")
  with_accounts([account("ops", lines)], () => {
    expect run_at(4.5) == CommandResult { stdout, stderr }
  })
}

test "another account's export gets the added-up notice, even where the two cancel" with scenarios {
  lines = "date,cents\n2026-03-02,0\n2026-03-03,-1845000\n"
    + "date,cents\n2026-03-02,5\n2026-03-03,1845000\n"
  stdout = """
    account  days  floor $  target $  fees $/day  idle $/day  cost $/day  at floor $/day  overdrafts/yr
    ops         2     0.00      0.00      0.0000      0.0000      0.0000          0.0000           0.00

    """
  stderr = added_up_notice("ops", 2, "2026-03-02")
  with_accounts([account("ops", lines)], () => {
    expect run_at(4.5) == CommandResult { stdout, stderr }
  })
}

test "an added-up notice counts its own account's dates, and names the earliest" with scenarios {
  ops = "2026-03-06,-5000\n2026-03-06,-7000\n2026-03-06,-9000\n"
    + "2026-03-04,-61000\n2026-03-04,20000\n2026-03-02,-300\n"
  rent = "2026-03-02,0\n2026-03-03,-1845000\n"
  stdout = """
    account  days  floor $   target $  fees $/day  idle $/day  cost $/day  at floor $/day  overdrafts/yr
    ops         5     0.00     555.70      0.0013      0.0685      0.0698         21.0000           0.01
    rent        2     0.00  23,278.13      0.0776      2.8699      2.9475         17.5000           0.81

    """
  stderr = added_up_notice("ops", 2, "2026-03-04")
  with_accounts([account("ops", ops), account("rent", rent)], () => {
    expect run_at(4.5) == CommandResult { stdout, stderr }
  })
}

test "a line of 0 is added up, and a skipped line isn't" with scenarios {
  lines = "2026-03-02,-40000\n2026-03-02,-40000\n2026-03-03,-12.50\n2026-03-03,100\n"
    + "2026-03-05,0\n2026-03-05,-90000\n"
  stdout = """
    account  days  floor $  target $  fees $/day  idle $/day  cost $/day  at floor $/day  overdrafts/yr
    ops         4     0.00  1,205.24      0.0030      0.1486      0.1516         17.5000           0.03

    """
  stderr = skipped("ops", 2, repeats)
    + skipped("ops", 3, BadLine.dollars.reason)
    + added_up_notice("ops", 1, "2026-03-05")
  with_accounts([account("ops", lines)], () => {
    expect run_at(4.5) == CommandResult { exit_code: 1, stdout, stderr }
  })
}

test "the notices come in order: uncounted dates, added-up lines, a short history" with scenarios {
  lines = "2026-03-02,0\n2026-03-03,-1000000\n2026-03-03,-1845000\n2026-03-20,-5000\n"
  stdout = """
    account  days    floor $   target $  fees $/day  idle $/day  cost $/day  at floor $/day  overdrafts/yr  limit  unlimited $  limit $/yr
    ops         3  35,270.06  35,270.06      0.0964      4.3484      4.4448          4.4448           1.00   1.00    34,919.44        2.08

    Limits hold $350.62 more, and cost $2.08 a year.

    """
  stderr = uncounted_notice("ops", 16)
    + added_up_notice("ops", 1, "2026-03-03")
    + too_short_notice("ops", 3)
  with_accounts([account("ops", lines)], () => {
    expect run_at(4.5, "--max-overdrafts 1") == CommandResult { stdout, stderr }
  })
}

test "a repeat is reported even if it's 0, or is written another way" with scenarios {
  lines =
    "2026-03-02,-50000\n2026-03-02,-70000\n2026-03-03,0\n 2026-03-02 , -050000\n2026-03-03,0\n"
  stdout = """
    account  days  floor $  target $  fees $/day  idle $/day  cost $/day  at floor $/day  overdrafts/yr
    ops         2     0.00  1,621.09      0.0039      0.1999      0.2038         17.5000           0.04

    """
  stderr =
    [4, 5].map(n => skipped("ops", n, repeats)).join("") + added_up_notice("ops", 1, "2026-03-02")
  with_accounts([account("ops", lines)], () => {
    expect run_at(4.5) == CommandResult { exit_code: 1, stdout, stderr }
  })
}

test "a weekend that's left out counts as if it were listed with zeros" with scenarios {
  payroll = "2026-03-09,-42000\n2026-03-05,-61550\n2026-03-06,-18450000\n"
  listed =
    "2026-03-05,-61550\n2026-03-06,-18450000\n2026-03-07,0\n2026-03-08,0\n2026-03-09,-42000\n"
  stdout = """
    account  days  floor $  target $  fees $/day  idle $/day  cost $/day  at floor $/day  overdrafts/yr
    payroll     5     0.00    827.08      7.0021      0.1020      7.1041         21.0000          73.02
    listed      5     0.00    827.08      7.0021      0.1020      7.1041         21.0000          73.02

    """
  with_accounts([account("payroll", payroll), account("listed", listed)], () => {
    expect run_at(4.5) == CommandResult { stdout }
  })
}

test "five missing dates are uncounted and still exit with 0, and four are quiet" with scenarios {
  four = "2026-04-02,-18450000\n2026-04-07,-42000\n"
  five = "2026-04-02,-18450000\n2026-04-08,-42000\n"
  stdout = """
    account  days  floor $  target $  fees $/day  idle $/day  cost $/day  at floor $/day  overdrafts/yr
    four        6     0.00    566.80      5.8347      0.0699      5.9046         11.6667          60.85
    five        2     0.00    579.45     17.5013      0.0714     17.5727         35.0000         182.51

    """
  with_accounts([account("four", four), account("five", five)], () => {
    expect run_at(4.5) == CommandResult { stdout, stderr: uncounted_notice("five", 5) }
  })
}

test "long runs share one uncounted notice, and a mistyped year adds one day" with scenarios {
  lines =
    "2027-12-31,-300000\n2028-01-03,5000\n2028-02-28,-9000000\n2028-03-01,-20000\n2082-03-02,0\n"
  stdout = """
    account  days   floor $  target $  fees $/day  idle $/day  cost $/day  at floor $/day  overdrafts/yr
    leap        8  1,000.00  3,832.92      4.3870      0.4726      4.8596          8.8733          45.75

    """
  with_accounts([account("leap", lines, floor_cents: 100_000)], () => {
    expect run_at(4.5) == CommandResult { stdout, stderr: uncounted_notice("leap", 55 + 19_723) }
  })
}

test "a skipped line's date is missing, whether its run is short or long" with scenarios {
  lines =
    "2026-03-02,-9000000\n2026-03-05,12.50\n2026-03-08,-50000\n2026-03-09,oops\n2026-03-10,1000\n"
  stdout = """
    account  days  floor $  target $  fees $/day  idle $/day  cost $/day  at floor $/day  overdrafts/yr
    ops         4     0.00    678.03      8.7516      0.0836      8.8352         17.5000          91.27

    """
  stderr =
    [2, 4].map(n => skipped("ops", n, BadLine.dollars.reason)).join("") + uncounted_notice("ops", 5)
  with_accounts([account("ops", lines)], () => {
    expect run_at(4.5) == CommandResult { exit_code: 1, stdout, stderr }
  })
}

test "a history may come from a spreadsheet, in any order" with scenarios {
  lines = "\u{feff}Date,Cents\r\n2026-03-03,100000\r\n\r\n2026-03-02,-100000"
  with_accounts(ops_and_tax(lines), () => {
    expect run_at(3.65) == CommandResult { stdout: ops_and_tax_report }
  })
}

test "each bad line is reported by number, and changes no target" (
  before: List<BadLine>,
  after: List<BadLine>,
) with scenarios {
  var file = List<u8>(), stderr = ""
  for index, line in before {
    file.extend(concat([line.bytes, "\n"]))
    stderr += skipped("ops", index + 1, line.reason)
  }

  file.extend(two_days)
  for index, line in after {
    file.extend(concat([line.bytes, "\n"]))
    stderr += skipped("ops", before.size + index + 4, line.reason)
  }

  exit_code: u8 = if before.is_empty() and after.is_empty() { 0 } else { 1 }
  with_accounts(ops_and_tax(file), () => {
    expect run_at(3.65) == CommandResult { exit_code, stdout: ops_and_tax_report, stderr }
  })
}

// There are only a few dates, so that lines often share one. They leave short and long runs.
table Day   | number: Int {
  first     | 1
  second    | 2
  fourth    | 4
  ninth     | 9
  fifteenth | 15
}

type Line = entry(Day, i32) | bad(BadLine) | blank | header
type Lines = List<Line> where it.size <= 12

data Sample {
  floor_cents: u16,
  fee_cents: u16,
  deep_fee_cents: u16,
  interest_percent: u8,
  limit: Overdrafts?,
  lines: Lines,
  overlap: u8,  // how many of the last lines are written again
}

type Samples = List<Sample> where it.size <= 4

fn schedule_json(overdraft: Schedule) -> Text {
  tiers = overdraft.tiers.map(
    tier => "\{\"over_cents\":{tier.over_cents},\"fee_cents\":{tier.fee_cents}}"
  )
  "\{\"tiers\":[{tiers.join(",")}],\"interest_percent\":{overdraft.interest_percent}}"
}

fn history_file_of(lines: [Line]) -> List<u8> {
  var contents = List<u8>()
  for line in lines {
    match line {
      :entry(day, cents) => contents.extend("2026-03-{day.number.zero_pad(2)},{cents}")
      :bad(bad) => contents.extend(bad.bytes)
      :blank => {}
      :header => contents.extend("date,cents")
    }

    contents.push('\n')
  }

  contents
}

// Returns the days' net flows, the messages that are due for the lines, and how many dates are
// uncounted.
fn plain_history(name: Str, lines: [Line]) -> (List<money.Flow>, Text, Int) {
  var totals: [Int?; 16] = [none; 16], messages = ""
  for index, line in lines {
    match line {
      :entry(day, cents) => if lines[..index].has(line) {
        messages += skipped(name, index + 1, repeats)
      } else {
        totals[day.number] = (totals[day.number] else 0) + Int(cents)
      }
      :bad(bad) => messages += skipped(name, index + 1, bad.reason)
      :blank | :header => {}
    }
  }

  var flows = List<money.Flow>(), uncounted = 0
  for day, total in totals {
    if total is some(cents) {
      flows.push(cents)
      continue
    }

    before = totals[..day].find_last_where(other => other is not none) else continue
    ahead = totals[day..].find_where(other => other is not none) else continue
    if totals[before + 1..day + ahead].size <= 4 { flows.push(0) } else { uncounted += 1 }
  }

  (flows.sorted(), messages, uncounted)
}

// Returns the days that have several counted lines, in order. No day's total is near the limit, so
// that means several different amounts.
fn days_added_up(lines: [Line]) -> List<Day> {
  Day.all.filter(day => Set.of(lines.filter(line => line is :entry(on, _) and on == day)).size > 1)
}

test "each row is what its account would get alone, in the order listed" (
  samples: Samples,
  rate: u8,
  default_limit: Overdrafts?,
  step: Step?,
) with scenarios {
  var listed = List<Listing>(), rows = List<Tuning>(), stderr = "", exit_code: u8 = 0
  for index, sample in samples {
    name: accounts.Name = ["tax", "ops", "tax 2", "Zürich"][index]
    tiers: accounts.Tiers = [
      Tier { fee_cents: sample.fee_cents },
      Tier { over_cents: 50, fee_cents: sample.deep_fee_cents },
    ]
    overdraft = Schedule { tiers, interest_percent: Percent(sample.interest_percent) }
    lines = sample.lines + sample.lines.last_items(Int(sample.overlap) % 4)
    listed.push(
      account(
        name,
        history_file_of(lines),
        floor_cents: Int(sample.floor_cents),
        limit: json.encode(sample.limit),
        overdraft: schedule_json(overdraft),
      )
    )

    (days, messages, uncounted) = plain_history(name, lines)
    stderr += messages
    if uncounted > 0 { stderr += uncounted_notice(name, uncounted) }
    if not messages.is_empty() or days.is_empty() { exit_code = 1 }
    flows = Flows.of(days) else {
      stderr += no_valid_flows(name)
      continue
    }

    limit = sample.limit else default_limit
    limited = Account {
      name,
      floor_cents: sample.floor_cents,
      max_overdrafts_per_year: limit,
      overdraft,
    }

    rows.push(tuning.tune(limited, flows, Percent(rate), step else 1))
    shared_days = days_added_up(lines)
    if shared_days.first() is some(earliest) {
      stderr += added_up_notice(name, shared_days.size, "2026-03-{earliest.number.zero_pad(2)}")
    }

    if limit is not none { stderr += too_short_notice(name, flows.size) }
  }

  var options = List<Text>()
  if default_limit is some(limit) { options.push("--max-overdrafts {limit}") }
  if step is some(cents) { options.push("--step-cents {cents}") }
  has_limits = default_limit is not none or samples.any(sample => sample.limit is not none)
  with_accounts(listed, () => {
    expect run_at(F64(rate), options.join(" "))
      == CommandResult { exit_code, stdout: report.render(rows, has_limits), stderr }
  })
}

test "an account with no usable history is left out, and the others are tuned" with scenarios {
  stdout = tax_report
  with_accounts(ops_and_tax("date,cents\n"), () => {
    empty = no_valid_flows("ops")
    expect run_at(3.65) == CommandResult { exit_code: 1, stdout, stderr: empty }

    write_file("accounts.json", accounts_json(ops_and_tax()).replace("ops", "new"))
    missing = unreadable("new", "no such file or folder")
    expect run_at(3.65) == CommandResult { exit_code: 1, stdout, stderr: missing }
  })
}

test "a history that can't be read to its end gives no target" with scenarios {
  // The blank line is long, so that the two days come in different reads.
  history_in_pieces = "2026-03-02,-100000\n{" ".repeat(300_000)}\n2026-03-03,100000\n"
  with_accounts(ops_and_tax(history_in_pieces), () => {
    var lost_ops = 0
    for call in 0..40 {
      scenarios.main_host().edit_disk(disk => { disk.failing_calls = [call] })
      run = run_at(3.65)
      if run.stdout.contains("ops") {
        // The columns are narrower if it was the other history that failed.
        expect run.stdout.lines()[1].words().list() == ops_and_tax_report.lines()[1].words().list()
      } else if run.exit_code != 2 {
        expect run.exit_code == 1 and run.stdout == tax_report
        expect run.stderr.starts_with("tuner: no target for ops: flows/ops.csv: ")
        lost_ops += 1
      }
    }

    // More than the opening and the first read were made to fail.
    expect lost_ops >= 4
  })
}

// Runs the tool, and calls `change` just before its file operation of that number. Returns none if
// the run has too few.
fn run_changing(operation: Int, change: concurrent fn()) -> CommandResult? {
  (run, changed) = sim.pause_at_file_operation(operation, 1m, () => run_at(3.65), _ => change())
  changed.map(_ => run)
}

const ops_changed = CommandResult {
  exit_code: 1,
  stdout: tax_report,
  stderr: unreadable("ops", "it has changed since it was read"),
}

// Returns 3,650 days from 2017-01-01, with payments on the 300 that begin at `first_payment`.
fn ten_years(first_payment: Int) -> Text {
  var lines = ""
  for day in 0..3650 {
    date = time.Date.of(2017, 1, 1)?.plus_days(day) else panic("that's within the calendar")
    lines += "{date},{if 0 <= day - first_payment < 300 { -1_000_000 } else { 10_000_000 }}\n"
  }

  lines
}

test "ten years are tuned alike, whether the payments come first or last" with scenarios {
  stdout = """
    account   days  floor $   target $  fees $/day  idle $/day  cost $/day  at floor $/day  overdrafts/yr
    early    3,650     0.00  12,112.32      0.0499      1.4933      1.5432          2.8767           0.52
    late     3,650     0.00  12,112.32      0.0499      1.4933      1.5432          2.8767           0.52

    """
  with_accounts([account("early", ten_years(0)), account("late", ten_years(3350))], () => {
    expect run_at(4.5) == CommandResult { stdout }
  })
}

test "a history that's overwritten during the run doesn't lose its payments" with scenarios {
  (early, late) = (ten_years(0), ten_years(3350))
  with_accounts(ops_and_tax(late), () => {
    undisturbed = run_at(3.65)
    var operation = 1, refusals = 0
    while run_changing(operation, () => write_file("flows/ops.csv", early)) is some(run) {
      if run == ops_changed { refusals += 1 } else { expect run == undisturbed }
      write_file("flows/ops.csv", late)
      operation += 1
    }

    expect refusals > 0
  })
}

// Each day's flow, or none for a line that's skipped.
type Version = List<i32?> where it.size <= 4

// The lines are padded, so that they come in different reads.
fn padded_lines(version: Version) -> Text {
  var lines = ""
  for day, cents in version {
    amount = cents.map(flow => "{flow}") else "oops"
    lines += "{date_after(day)},{amount}".pad_end(40_000) + "\n"
  }

  lines
}

type Writer = in_place | keeping_time | by_rename

fn Writer.replace(self, file: Path, contents: Str) {
  match self {
    :in_place => write_file(file.display(), contents)
    :keeping_time =>
      scenarios.main_host().edit_disk(disk => { disk.files[file.display()] = copy contents.bytes })
    :by_rename => io.save(file, contents)
  }
}

test "a history that changes at any point is tuned as one version, or gets no target" (
  before: Version,
  after: Version,
  writer: Writer,
) with scenarios {
  (first, second) = (padded_lines(before), padded_lines(after))
  with_accounts(ops_and_tax(second), () => {
    with_second = run_at(3.65)
    write_file("flows/ops.csv", first)
    with_first = run_at(3.65)

    // Renaming is what README.md advises, so it never costs the account its row.
    may_refuse = first != second and writer is not :by_rename
    var operation = 1
    while run_changing(operation, () => writer.replace("flows/ops.csv", second)) is some(run) {
      expect run == with_first or run == with_second or (may_refuse and run == ops_changed)
      write_file("flows/ops.csv", first)
      operation += 1
    }

    // It was changed at more points than the opening and the first read.
    expect operation > 4
  })
}

test "an accounts file that changes at any point is read as one version, or refused"
    with scenarios {
  // The two floors come in different reads, and the versions are of one size.
  first = accounts_json(ops_and_tax()).replace("}},", "}},{" ".repeat(150_000)}")
  second = first.replace("10000", "90000").replace("5000001", "4000001")
  writer = each(Writer.in_place, Writer.keeping_time)
  stderr = "tuner: accounts.json: it has changed since it was read\n"
  with_accounts(ops_and_tax(), () => {
    write_file("accounts.json", second)
    with_second = run_at(3.65)
    write_file("accounts.json", first)
    var operation = 1, refusals = 0
    while run_changing(operation, () => writer.replace("accounts.json", second)) is some(run) {
      if run == CommandResult { exit_code: 2, stderr } {
        refusals += 1
      } else {
        expect run == CommandResult { stdout: ops_and_tax_report } or run == with_second
      }

      write_file("accounts.json", first)
      operation += 1
    }

    expect refusals > 0
  })
}

fn replace_ops_with_link(target: Path) {
  scenarios.remove_file("flows/ops.csv")
  file_details.make_symlink(target, "flows/ops.csv")
}

test "a history that's a link out of its folder isn't read" with scenarios {
  with_accounts(ops_and_tax(), () => {
    write_file("private/ops.csv", two_days)
    write_file("flows-old/ops.csv", two_days)
    file_details.make_symlink("../private", "flows/door")
    replace_ops_with_link(
      each(
        "../private/ops.csv",
        "/here/private/ops.csv",
        "../flows-old/ops.csv",
        "door/ops.csv",
        "../accounts.json",
      )
    )

    stderr = unreadable("ops", "access is denied")
    expect run_at(3.65) == CommandResult { exit_code: 1, stdout: tax_report, stderr }
  })
}

test "a history that's a link within its folder is read" with scenarios {
  with_accounts(ops_and_tax(), () => {
    replace_ops_with_link("tax.csv")
    expect run_at(3.65) == CommandResult { stdout: ops_and_tax_report }
  })
}

test "a bad accounts file stops the run, and no target is printed" with scenarios {
  with_accounts(ops_and_tax(), () => {
    missing = "tuner: none.json: no such file or folder\n"
    expect run_command("none.json flows --rate 4")
      == CommandResult { exit_code: 2, stderr: missing }

    write_file("accounts.json", accounts_json(ops_and_tax()).replace("5000001", "-1"))
    negative = "tuner: accounts.json: \"[1].floor_cents\": must be 0 to 1000000000000000\n"
    expect run_at(3.65) == CommandResult { exit_code: 2, stderr: negative }
  })
}

test "the rate is required, and has to be in range" with scenarios {
  rate = each("", " --rate=-0.5", " --rate 10001", " --rate 4%", " --rate NaN")
  with_accounts(ops_and_tax(), () => {
    refused = run_command("accounts.json flows{rate}")
    expect refused.exit_code == 2 and refused.stdout == "" and refused.stderr.contains("--rate")
  })
}

test "a reader that goes away ends the tool with 141" with scenarios {
  with_accounts(ops_and_tax(), () => {
    process = start_command(arguments_at(3.65))
    process.close_output()
    expect process.wait_for_exit(1m) == 141
  })
}

test "an overdraft is counted even if it pays no fee" with scenarios {
  deep = `{"tiers":[{"over_cents":5000000,"fee_cents":3500}]}`
  stdout = """
    account  days   floor $  target $  fees $/day  idle $/day  cost $/day  at floor $/day  overdrafts/yr
    payroll    12      0.00    810.77      2.9189      0.1000      3.0189         11.6667          30.44
    nofee       7      0.00      0.00      0.0000      0.0000      0.0000          0.0000         208.57
    deep        7  4,000.00  4,000.00      0.0000      0.4932      0.4932          0.4932         136.59
    inflows     3      0.00      0.00      0.0000      0.0000      0.0000          0.0000           0.00

    """
  listed = [
    account("payroll", payroll_days),
    account("nofee", payables_days, overdraft: no_fee_json),
    account("deep", payables_days, floor_cents: 400_000, overdraft: deep),
    account("inflows", "2026-03-02,5000\n2026-03-03,0\n2026-03-04,70000\n"),
  ]
  with_accounts(listed, () => { expect run_at(4.5) == CommandResult { stdout } })
}

test "a limit that isn't met raises the floor, and the report says what it costs" with scenarios {
  stdout = """
    account   days     floor $    target $  fees $/day  idle $/day  cost $/day  at floor $/day  overdrafts/yr  limit  unlimited $  limit $/yr
    payroll     12  218,408.63  218,408.63      0.0964     26.9271     27.0235         27.0235           1.00   1.00       810.77    8,761.68
    payables     7    5,000.00   26,524.16      0.1146      3.2701      3.3847         29.5080           1.18      -            -           -
    slack       12        0.00      810.77      2.9189      0.1000      3.0189         11.6667          30.44  31.00       810.77        0.00
    exact       12        0.00      810.77      2.9189      0.1000      3.0189         11.6667          30.44  30.44       810.77        0.00

    Limits hold $217,597.86 more, and cost $8,761.68 a year.

    """
  listed = [
    account("payroll", payroll_days, limit: "1"),
    payables(),
    account("slack", payroll_days, limit: "31"),
    account("exact", payroll_days, limit: "30.44"),
  ]
  with_accounts(listed, () => {
    stderr = ["payroll", "slack", "exact"].map(name => too_short_notice(name, 12)).join("")
    expect run_at(4.5) == CommandResult { stdout, stderr }
  })
}

test "the target is above the raised floor if that's cheaper" with scenarios {
  lines = dips_days()
  stdout = """
    account  days     floor $    target $  fees $/day  idle $/day  cost $/day  at floor $/day  overdrafts/yr  limit  unlimited $  limit $/yr
    dips       27   29,163.82   34,302.34      1.4927      4.2291      5.7218          6.4727          15.57  30.00       648.82      639.12
    tight      27  210,703.75  210,703.75      0.3840     25.9772     26.3612         26.3612           4.00   4.00       648.82    8,172.50

    Limits hold $243,708.45 more, and cost $8,811.62 a year.

    """
  listed = [account("dips", lines, limit: "30"), account("tight", lines, limit: "4")]
  with_accounts(listed, () => {
    stderr = too_short_notice("dips", 27) + too_short_notice("tight", 27)
    expect run_at(4.5) == CommandResult { stdout, stderr }
  })
}

test "the limit columns are shown even if the only limited account has no row" with scenarios {
  var lines = ""
  for i in 0..36 {
    lines += "{date_after(5 * i)},{if i % 12 == 3 { -9_000_000 } else { -20_000 - 900 * i }}\n"
  }

  stdout = """
    account  days  floor $  target $  fees $/day  idle $/day  cost $/day  at floor $/day  overdrafts/yr  limit  unlimited $  limit $/yr
    ops       176     0.00    646.58      0.5986      0.0797      0.6783          7.1591           6.24      -            -           -

    Limits hold $0.00 more, and cost $0.00 a year.

    """
  stderr = unreadable("lost", "no such file or folder") + skipped("ops", 37, BadLine.dollars.reason)
  listed = [account("lost", "", limit: "1"), account("ops", lines + "2026-08-28,oops\n")]
  with_accounts(listed, () => {
    scenarios.remove_file("flows/lost.csv")
    expect run_at(4.5) == CommandResult { exit_code: 1, stdout, stderr }
  })
}

test "a limit of null changes nothing" with scenarios {
  listed = [
    account("ops", two_days, floor_cents: 10_000, limit: "null"),
    account("tax", two_days, floor_cents: 5_000_001, limit: "null"),
  ]
  with_accounts(listed, () => {
    expect run_at(3.65) == CommandResult { stdout: ops_and_tax_report }
  })
}

test "a limit with three places stops the run" with scenarios {
  stderr = `tuner: accounts.json: "[0].max_overdrafts_per_year": `
    + "must have at most 2 digits after the point\n"
  with_accounts([account("payroll", payroll_days, limit: "1.005")], () => {
    expect run_at(3.65) == CommandResult { exit_code: 2, stderr }
  })
}

test "the option limits each account that has no limit, and an account's own wins" with scenarios {
  stdout = """
    account  days     floor $    target $  fees $/day  idle $/day  cost $/day  at floor $/day  overdrafts/yr   limit  unlimited $  limit $/yr
    plain      12  210,134.36  210,134.36      0.2402     25.9070     26.1472         26.1472           2.50    2.50       810.77    8,441.83
    looser     12  189,428.53  189,428.53      1.1512     23.3542     24.5054         24.5054          12.00   12.00       810.77    7,842.57
    never      12  250,763.37  250,763.37      0.0005     30.9160     30.9165         30.9165           0.00    0.00       810.77   10,182.62
    any        12        0.00      810.77      2.9189      0.1000      3.0189         11.6667          30.44  365.00       810.77        0.00

    Limits hold $647,893.95 more, and cost $26,467.02 a year.

    """
  no_limit: Str? = each(none, "null")
  listed = [
    account("plain", payroll_days, limit: no_limit),
    account("looser", payroll_days, limit: "12"),
    account("never", payroll_days, limit: "0"),
    account("any", payroll_days, limit: "365"),
  ]
  with_accounts(listed, () => {
    stderr = ["plain", "looser", "never", "any"].map(name => too_short_notice(name, 12)).join("")
    expect run_at(4.5, "--max-overdrafts 2.5") == CommandResult { stdout, stderr }
  })
}

test "a mandated floor is raised only if it's too low, even where there's no fee" with scenarios {
  stdout = """
    account  days     floor $    target $  fees $/day  idle $/day  cost $/day  at floor $/day  overdrafts/yr  limit  unlimited $  limit $/yr
    high       12  300,000.00  300,000.00      0.0000     36.9863     36.9863         36.9863           0.00   0.50   300,000.00        0.00
    low        12  223,790.94  223,790.94      0.0484     27.5907     27.6391         27.6391           0.50   0.50    20,000.00    8,123.66
    nofee       7   27,267.73   27,267.73      0.0000      3.3618      3.3618          3.3618           0.50   0.50         0.00    1,227.06

    Limits hold $231,058.67 more, and cost $9,350.72 a year.

    """
  options = each("--max-overdrafts 0.5", "--max-overdrafts 9 --max-overdrafts=0.50")
  listed = [
    account("high", payroll_days, floor_cents: 30_000_000),
    account("low", payroll_days, floor_cents: 2_000_000),
    account("nofee", payables_days, overdraft: no_fee_json),
  ]
  with_accounts(listed, () => {
    stderr =
      too_short_notice("high", 12) + too_short_notice("low", 12) + too_short_notice("nofee", 7)
    expect run_at(4.5, options) == CommandResult { stdout, stderr }
  })
}

test "the option brings the limit columns even if there are no accounts" with scenarios {
  with_accounts([], () => {
    lines = run_at(3.65, "--max-overdrafts 0").stdout.lines().map(line => Text(line))
    expect lines[0].ends_with("overdrafts/yr  limit  unlimited $  limit $/yr")
    expect lines[1..] == ["", "Limits hold $0.00 more, and cost $0.00 a year."]
  })
}

test "a bad --max-overdrafts is refused, even if no account would use it" with scenarios {
  value = each(" 365.01", " -1", "=-0.01", " 1.005", " NaN", " null", " 1,5", "=", "")
  with_accounts([account("payroll", payroll_days, limit: "1")], () => {
    refused = run_at(4.5, "--max-overdrafts{value}")
    expect refused.exit_code == 2 and refused.stdout == ""
    expect refused.stderr.lines()[0].contains("--max-overdrafts")
  })
}

test "179 days are too short for a limit and 180 aren't, counting quiet ones" with scenarios {
  var lines = ""
  for i in 0..36 { lines += "{date_after(5 * i)},-20000\n" }
  listed = [
    account("short", "{lines}{date_after(178)},0\n", limit: "1"),
    account("enough", "{lines}{date_after(179)},0\n", limit: "1"),
    account("gap", "{lines}{date_after(400)},0\n", limit: "1"),
  ]
  with_accounts(listed, () => {
    run = run_at(3.65)
    expect run.exit_code == 0
    expect run.stderr
      == too_short_notice("short", 179)
        + uncounted_notice("gap", 224)
        + too_short_notice("gap", 177)
  })
}

const escrow_days = "2026-03-02,5000\n2026-03-03,-12000\n2026-03-04,70000\n"

fn petty_days() -> Text {
  var lines = "2026-03-02,-2500\n"
  for day in 1..30 { lines += "{date_after(day)},0\n" }
  lines
}

test "a step rounds each target, and the row has the rounded target's figures" with scenarios {
  stdout = """
    account   days    floor $   target $  fees $/day  idle $/day  cost $/day  at floor $/day  overdrafts/yr
    payables     7   5,000.00  26,500.00      0.1176      3.2671      3.3847         29.5080           1.21
    payroll     12       0.00     800.00      2.9206      0.0986      3.0192         11.6667          30.46
    rent         5       0.00   1,400.00      0.0030      0.1726      0.1756          7.0000           0.03
    escrow       3  25,000.00  25,000.00      0.0000      3.0822      3.0822          3.0822           0.00

    """
  listed = [
    payables(),
    account("payroll", payroll_days),
    account("rent", rent_days),
    account("escrow", escrow_days, floor_cents: 2_500_000),
  ]
  with_accounts(listed, () => {
    expect run_at(4.5, "--step-cents 10000") == CommandResult { stdout }
  })
}

test "a large step rounds up where the nearer multiple would overdraw" with scenarios {
  stdout = """
    account   days   floor $   target $  fees $/day  idle $/day  cost $/day  at floor $/day  overdrafts/yr
    payables     7  5,000.00  27,000.00      0.0672      3.3288      3.3960         29.5080           0.69
    payroll     12      0.00   1,000.00      2.9167      0.1233      3.0400         11.6667          30.42
    rent         5      0.00   2,000.00      0.0000      0.2466      0.2466          7.0000           0.00
    petty       30      0.00   1,000.00      0.0000      0.1233      0.1233          1.1667           0.00

    """
  listed = [
    payables(),
    account("payroll", payroll_days),
    account("rent", rent_days),
    account("petty", petty_days()),
  ]
  with_accounts(listed, () => {
    expect run_at(4.5, "--step-cents 100000") == CommandResult { stdout }
  })
}

test "a small step rounds down where the two costs look the same" with scenarios {
  stdout = """
    account   days   floor $   target $  fees $/day  idle $/day  cost $/day  at floor $/day  overdrafts/yr
    payables     7  5,000.00  26,520.00      0.1151      3.2696      3.3847         29.5080           1.19
    rent         5      0.00   1,390.00      0.0042      0.1714      0.1756          7.0000           0.04
    dips        27      0.00     650.00      3.8906      0.0801      3.9707          5.1852          40.57

    """
  listed = [payables(), account("rent", rent_days), account("dips", dips_days())]
  with_accounts(listed, () => {
    expect run_at(4.5, "--step-cents 500") == CommandResult { stdout }
  })
}

test "a raised floor is a multiple of the step, and so is a target above it" with scenarios {
  stdout = """
    account   days     floor $    target $  fees $/day  idle $/day  cost $/day  at floor $/day  overdrafts/yr  limit  unlimited $  limit $/yr
    payroll     12  218,500.00  218,500.00      0.0953     26.9384     27.0337         27.0337           0.99   1.00       800.00    8,765.29
    dips        27   29,200.00   34,300.00      1.4930      4.2288      5.7218          6.4652          15.57  30.00       700.00      637.51
    payables     7    5,000.00   26,500.00      0.1176      3.2671      3.3847         29.5080           1.21   2.00    26,500.00        0.00

    Limits hold $251,300.00 more, and cost $9,402.80 a year.

    """
  listed = [
    account("payroll", payroll_days, limit: "1"),
    account("dips", dips_days(), limit: "30"),
    payables(),
  ]
  with_accounts(listed, () => {
    stderr = too_short_notice("payroll", 12)
      + too_short_notice("dips", 27)
      + too_short_notice("payables", 7)
    expect run_at(4.5, "--step-cents 10000 --max-overdrafts 2") == CommandResult { stdout, stderr }
  })
}

test "a limit is met or missed by the rounded target" with scenarios {
  stdout = """
    account   days    floor $   target $  fees $/day  idle $/day  cost $/day  at floor $/day  overdrafts/yr  limit  unlimited $  limit $/yr
    payables     7  26,600.00  26,600.00      0.1055      3.2795      3.3850          3.3850           1.09   1.20    26,500.00        0.11
    rent         5       0.00   1,400.00      0.0030      0.1726      0.1756          7.0000           0.03   0.03     1,400.00        0.00
    petty       30       0.00     100.00      0.0000      0.0123      0.0123          1.1667           0.00      -            -           -

    Limits hold $100.00 more, and cost $0.11 a year.

    """
  listed = [
    payables(limit: "1.2"),
    account("rent", rent_days, limit: "0.03"),
    account("petty", petty_days()),
  ]
  with_accounts(listed, () => {
    stderr = too_short_notice("payables", 7) + too_short_notice("rent", 5)
    expect run_at(4.5, "--step-cents 10000") == CommandResult { stdout, stderr }
  })
}

test "a step of 1 is the same as no step" with scenarios {
  stdout = """
    account   days     floor $    target $  fees $/day  idle $/day  cost $/day  at floor $/day  overdrafts/yr  limit  unlimited $  limit $/yr
    payroll     12  218,408.63  218,408.63      0.0964     26.9271     27.0235         27.0235           1.00   1.00       810.77    8,761.68
    payables     7    5,000.00   26,524.16      0.1146      3.2701      3.3847         29.5080           1.18      -            -           -

    Limits hold $217,597.86 more, and cost $8,761.68 a year.

    """
  option = each("", "--step-cents 1", "--step-cents 500 --step-cents=1")
  listed = [account("payroll", payroll_days, limit: "1"), payables()]
  with_accounts(listed, () => {
    stderr = too_short_notice("payroll", 12)
    expect run_at(4.5, option) == CommandResult { stdout, stderr }
  })
}

test "a floor that isn't a multiple stays the target if the next one costs more" with scenarios {
  with_accounts([account("tax", two_days, floor_cents: 5_000_001)], () => {
    step = each(10_000, 100_000_000)
    expect run_at(3.65, "--step-cents {step}") == CommandResult { stdout: tax_report }
  })
}

test "a bad --step-cents is refused" with scenarios {
  value = each(
    " 0",
    " 100000001",
    " -1",
    "=-100",
    " 2.5",
    " 1,000",
    " 1e3",
    " $5",
    " {"9".repeat(20)}",
    "=",
    "",
  )
  with_accounts([account("payroll", payroll_days)], () => {
    refused = run_at(4.5, "--step-cents{value}")
    expect refused.exit_code == 2 and refused.stdout == ""
    expect refused.stderr.lines()[0].contains("--step-cents")
  })
}
