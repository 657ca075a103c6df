import ./accounts { Schedule, Tier }
import ./money { Cents, max_cents }

fn account_with(floor_cents: Cents, fee_cents: Cents, interest_percent: Percent = 0) -> Account {
  overdraft = Schedule { tiers: [Tier { fee_cents }], interest_percent }
  Account { name: "a", floor_cents, overdraft }
}

test "the target and the floor are both priced" {
  // The floor pays $35 on one day in two, and forgoes 0.01% of $100 a day.
  tuning = tune(account_with(10_000, 3500), [-100_000, 100_000], 3.65)
  expect tuning.floor == Quote { balance: 10_000, fees: 17.5, idle: 0.01, overdrafts: 182.5 }

  // The slope is 0 where the normal density is 1/1750, which is 3.61896 deviations out.
  expect tuning.target == Quote { balance: 136_190, fees: 0.0026, idle: 0.1362, overdrafts: 0.03 }
}

test "a cost is rounded to the nearest hundredth of a cent" (units: u32) {
  expect to_daily_dollars((F64(units) + 0.49) / 100.0) == DailyDollars.units(Int(units))
  expect to_daily_dollars((F64(units) + 0.51) / 100.0) == DailyDollars.units(Int(units) + 1)
}

test "a saving too small to report leaves the target at the floor" {
  account = account_with(0, 0, interest_percent: 20)
  expect search.cheapest_target(Model { flows: [-5], overdraft: account.overdraft, rate: 5 }, 0) > 0
  expect tune(account, [-5], 5).target.balance == 0
}

test "the largest amounts and rates can be priced" {
  account = account_with(each(0, max_cents), max_cents, interest_percent: 10_000)
  tuning = tune(account, [-max_cents], each(0, 0.000001, 10_000))
  expect tuning.target.balance > max_cents
}

test "any account can be tuned, and no cost is negative" (
  account: Account,
  flows: Flows,
  rate: Percent,
) {
  tuning = tune(account, flows, rate)
  expect [tuning.floor, tuning.target].all(priced => priced.fees >= 0 and priced.idle >= 0)
}
