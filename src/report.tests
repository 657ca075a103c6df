import ./accounts { Account, Schedule, Tier }
import ./model

fn tuning_of(name: accounts.Name, floor_cents: money.Cents) -> Tuning {
  overdraft = Schedule { tiers: [Tier { fee_cents: 3500 }] }
  tuning.tune(Account { name, floor_cents, overdraft }, [-100_000, 100_000], 3.65)
}

test "each account has a row, in dollars" {
  expect render([tuning_of("payables", 10_000), tuning_of("Zürich", 2_000_000_001)]) == """
    account   days        floor $       target $  fees $/day  idle $/day  cost $/day  at floor $/day  overdrafts/yr
    payables     2         100.00       1,361.90      0.0026      0.1362      0.1388         17.5100           0.03
    Zürich       2  20,000,000.01  20,000,000.01      0.0000  2,000.0000  2,000.0000      2,000.0000           0.00

    """
}

test "a name can't forge a row" {
  expect render([tuning_of("a\nb 1 0.00", 0)]).lines().size == 2
}

// Reads a printed number, in units of its last digit.
fn digits_of(cell: Str) -> Int {
  cell.replace(",", "").replace(".", "").to_int() else panic("that cell holds a number")
}

test "as printed, the target keeps to the floor and the limit, and costs no more" (
  account: Account,
  flows: model.Flows,
  rate: money.Percent,
) {
  printed = render([tuning.tune(Account { ..account, name: "a" }, flows, rate)])
  cells = printed.lines()[1].words().list()
  [_, floor, target, fees, idle, cost, floor_cost, overdrafts] =
    cells[1..].map(digits_of) else panic("a row has eight numbers")
  if account.max_overdrafts_per_year is some(limit) {
    expect floor >= account.floor_cents and overdrafts <= limit.units
  } else {
    expect floor == account.floor_cents
  }

  expect target >= floor
  expect cost == fees + idle and cost <= floor_cost
}
