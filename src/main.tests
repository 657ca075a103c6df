// The helpers for the tests in command/, which run the real main on a simulated machine.
import time
import server/scenarios { CommandResult, run_command }

// Setting up a run

// An account's object in the accounts file, and what's in its history file.
pub data Listing { name: Text, object: Text, history: List<u8> }

const flat_fee_json = `{"tiers":[{"fee_cents":3500}]}`
pub const no_fee_json = `{"tiers":[]}`

pub const two_tiers_json = `{"interest_percent":18,`
  + `"tiers":[{"fee_cents":3500},{"over_cents":1000000,"fee_cents":15000}]}`

// `limit` and `overdraft` are JSON. A floor or a limit that isn't given is left out of the file.
pub fn account(
  name: Str,
  history: [u8],
  floor_cents: Int? = none,
  limit: Str? = none,
  overdraft: Str = flat_fee_json,
) -> Listing {
  var members = "\"name\":\"{name}\""
  if floor_cents is some(cents) { members += ",\"floor_cents\":{cents}" }
  if limit is some(most) { members += ",\"max_overdrafts_per_year\":{most}" }
  Listing { name, object: "\{{members},\"overdraft\":{overdraft}}", history }
}

pub fn accounts_json(listed: [Listing]) -> Text {
  "[{listed.map(listing => listing.object).join(",")}]"
}

fn with_files(accounts_file: [u8], histories: [(Text, List<u8>)], scene: fn()) {
  var files: List<(Str, [u8])> = [("accounts.json", accounts_file)]
  for (path, lines) in histories { files.push((path, lines)) }
  scenarios.run(main, autostart: false, files: files, scene)
}

// Runs `scene` on a machine that has accounts.json, and each account's history in flows/.
pub fn with_accounts(listed: [Listing], scene: fn()) {
  histories = listed.map(listing => ("flows/{listing.name}.csv", listing.history))
  with_files(accounts_json(listed), histories, scene)
}

const example_accounts: [u8] = embed "../example/accounts.json"
const example_flows = embed "../example/flows/"

// Runs `scene` on a machine that has the files of example/.
pub fn with_example(scene: fn()) {
  histories = example_flows.map(((name, lines)) => ("flows/{name}", copy lines))
  with_files(example_accounts, histories, scene)
}

pub fn arguments_at(rate: F64) -> Text { "accounts.json flows --rate {rate}" }

pub fn run_at(rate: F64, options: Str = "") -> CommandResult {
  run_command("{arguments_at(rate)} {options}".trim())
}

// Messages

pub const repeats = "repeats the date and amount of an earlier line"

pub table BadLine | bytes: [u8]           | reason: Str {
  prose           | "closed for the day"  | "expected DATE,CENTS"
  no_day          | "2026-02-30,-900000"  | "expected a real date, written as YYYY-MM-DD"
  dollars         | "2026-03-04,-9000.00" | "expected a whole number of cents, from -10^15 to 10^15"
  grouped         | "2026-03-02,-900,000" | "expected a whole number of cents, from -10^15 to 10^15"
  not_utf8        | [0xff, 0xfe]          | "expected DATE,CENTS"
}

pub fn skipped(name: Str, line_number: Int, reason: Str) -> Text {
  "tuner: flows/{name}.csv:{line_number}: skipped: {reason}\n"
}

pub fn no_valid_flows(name: Str) -> Text {
  "tuner: no target for {name}: flows/{name}.csv has no valid flows\n"
}

pub fn unreadable(name: Str, reason: Str) -> Text {
  "tuner: no target for {name}: flows/{name}.csv: {reason}\n"
}

pub fn uncounted_notice(name: Str, dates: Int) -> Text {
  "tuner: {name}: {dates} dates are uncounted, in runs of more than 4 missing dates\n"
}

pub fn added_up_notice(name: Str, dates: Int, earliest: Str) -> Text {
  counted = if dates == 1 { "1 date" } else { "{dates} dates" }
  "tuner: {name}: lines were added up on {counted} (earliest {earliest})\n"
}

pub fn too_short_notice(name: Str, days: Int) -> Text {
  "tuner: {name}: the history is too short to rely on the limit, with {days} of 180 days\n"
}

// Sample accounts and histories

pub const two_days = "date,cents\n2026-03-02,-100000\n2026-03-03,+100000\n"

// Two accounts for a test that disturbs the first, and expects the second to keep its row.
pub fn ops_and_tax(ops_history: [u8] = two_days) -> List<Listing> {
  [
    account("ops", ops_history, floor_cents: 10_000),
    account("tax", two_days, floor_cents: 5_000_001),
  ]
}

// These are their reports at a rate of 3.65, where a day's interest is just 0.01%.
pub const ops_and_tax_report = """
  account  days    floor $   target $  fees $/day  idle $/day  cost $/day  at floor $/day  overdrafts/yr
  ops         2     100.00   1,361.90      0.0026      0.1362      0.1388         17.5100           0.03
  tax         2  50,000.01  50,000.01      0.0000      5.0000      5.0000          5.0000           0.00

  """

pub const tax_report = """
  account  days    floor $   target $  fees $/day  idle $/day  cost $/day  at floor $/day  overdrafts/yr
  tax         2  50,000.01  50,000.01      0.0000      5.0000      5.0000          5.0000           0.00

  """

// Returns the date that's so many days after 2026-03-02.
pub fn date_after(days: Int) -> time.Date {
  time.Date.of(2026, 3, 2)?.plus_days(days) else panic("that's within the calendar")
}

pub const payroll_days =
  "2026-03-02,0\n2026-03-03,-42000\n2026-03-06,-61550\n2026-03-11,-38000\n2026-03-13,-18450000\n"

pub const payables_days = "2026-03-02,-412550\n2026-03-03,183000\n2026-03-04,-1275025\n"
  + "2026-03-05,-96040\n2026-03-06,640000\n2026-03-07,0\n2026-03-08,-2210000\n"

pub const rent_days =
  "2026-03-02,-105000\n2026-03-03,0\n2026-03-04,0\n2026-03-05,20000\n2026-03-06,0\n"

pub fn dips_days() -> Text {
  var lines = "2026-03-02,-50000\n2026-03-03,-3000000\n2026-03-04,-3000000\n2026-03-05,-20000000\n"
  for day in 6..=28 { lines += "2026-03-{day.zero_pad(2)},1000\n" }
  lines
}

pub fn payables(limit: Str? = none) -> Listing {
  account("payables", payables_days, floor_cents: 500_000, limit: limit, overdraft: two_tiers_json)
}
