import ./accounts { Account, Schedule, Tier }
import ./model

fn tuning_of(name: accounts.Name, floor_cents: money.Cents) -> Tuning {
  overdraft = Schedule { tiers: [Tier { fee_cents: 3500 }] }
  tuning.tune(Account { name, floor_cents, overdraft }, [-100_000, 100_000], 3.65, step: 1)
}

test "each account has a row, in dollars" {
  expect render([tuning_of("payables", 10_000), tuning_of("Zürich", 2_000_000_001)], false) == """
    account   days        floor $       target $  fees $/day  idle $/day  cost $/day  at floor $/day  overdrafts/yr
    payables     2         100.00       1,361.90      0.0026      0.1362      0.1388         17.5100           0.03
    Zürich       2  20,000,000.01  20,000,000.01      0.0000  2,000.0000  2,000.0000      2,000.0000           0.00

    """
}

test "a name can't forge a row" {
  expect render([tuning_of("a\nb 1 0.00", 0)], false).lines().size == 2
}

// Reads a printed number, in units of its last digit.
fn digits_of(cell: Str) -> Int {
  cell.replace(",", "").replace(".", "").to_int() else panic("that cell holds a number")
}

test "as printed, the target keeps to the floor and the limit, and costs no more" (
  account: Account,
  flows: model.Flows,
  rate: money.Percent,
) {
  printed = render([tuning.tune(Account { ..account, name: "a" }, flows, rate, step: 1)], false)
  cells = printed.lines()[1].words().list()
  [_, floor, target, fees, idle, cost, floor_cost, overdrafts] =
    cells[1..].map(digits_of) else panic("a row has eight numbers")
  if account.max_overdrafts_per_year is some(limit) {
    expect floor >= account.floor_cents and overdrafts <= limit.units
  } else {
    expect floor == account.floor_cents
  }

  expect target >= floor
  expect cost == fees + idle and cost <= floor_cost
}

test "as printed, a limit's figures follow from the rows with and without it" (
  account: Account,
  limit: money.Overdrafts,
  flows: model.Flows,
  rate: money.Percent,
) {
  unlimited = Account { ..account, name: "a", max_overdrafts_per_year: none }
  limited = Account { ..unlimited, max_overdrafts_per_year: limit }
  tunings = [unlimited, limited, limited].map(given => tuning.tune(given, flows, rate, step: 1))
  lines = render(tunings, true).lines()
  before = lines[1].words().list()
  after = lines[2].words().list()
  expect before[9..] == ["-", "-", "-"] and after[9] == limit.text() and after[10] == before[3]
  expect digits_of(after[8]) <= limit.units and digits_of(after[2]) >= digits_of(before[2])
  if digits_of(before[8]) <= limit.units { expect after[..9] == before[..9] }

  held = digits_of(after[3]) - digits_of(before[3])
  rise = i128(digits_of(after[6]) - digits_of(before[6]))
  yearly = digits_of(after[11])
  expect held >= 0 and yearly == max((365 * rise + 50) / 100, 0)
  expect lines[4..] == [
    "",
    "Limits hold ${dollars_text(2 * held)} more, and cost ${dollars_text(2 * yearly)} a year.",
  ]
}

test "the limits' totals may pass 64 bits" {
  account = Account { name: "a", max_overdrafts_per_year: 0, overdraft: Schedule { tiers: [] } }
  largest = tuning.tune(account, [-money.max_cents], 10_000, step: 1)
  printed = render(List.filled(10_000, largest), true)
  lines = printed.lines()

  // The target is 4.194087182467 deviations out, and costs a hundred times itself a year.
  cells = lines[1].words().list()
  expect cells[3] == "14,194,087,182,467.01"
  expect (digits_of(cells[11]) - 100 * digits_of(cells[3])).abs() < 100
  cost = "{digits_of(cells[11])}00.00".with_commas()
  expect lines.last() == "Limits hold $141,940,871,824,670,100.00 more, and cost ${cost} a year."
}
