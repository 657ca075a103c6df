// Chooses an account's target, and prices it and the floor as they'll be reported.
import ./accounts { Account }
import ./model { Flows, Model }
import ./money { Balance, DailyDollars, Overdrafts, Percent, to_daily_dollars }
import ./search

// A balance, its expected daily cost and its overdrafts a year, rounded for the report.
pub data Quote { balance: Balance, fees: DailyDollars, idle: DailyDollars, overdrafts: Overdrafts }

// The total is made from the rounded parts, so that the report's columns add up.
pub fn Quote.total(self) -> DailyDollars { @fees + @idle }

pub type Tuning {
  pub readonly name: Text,
  pub readonly days: Size,
  pub readonly floor: Quote,
  pub readonly target: Quote,
}
  claim @target.balance >= @floor.balance
  claim @target.fees + @target.idle <= @floor.fees + @floor.idle

fn quote(model: Model, balance: Balance) -> Quote {
  claim result.balance == balance and result.overdrafts == model.overdrafts_at(balance)

  cost = model.cost_at(balance)
  Quote {
    balance,
    fees: to_daily_dollars(cost.fees),
    idle: to_daily_dollars(cost.idle),
    overdrafts: model.overdrafts_at(balance),
  }
}

pub fn tune(account: Account, flows: Flows, rate: Percent) -> Tuning {
  spec given = Model { flows, overdraft: account.overdraft, rate }
  claim result.name == account.name and result.days == flows.size
  claim result.target.balance >= account.floor_cents

  // Both costs are the model's own, so neither is adjusted to make the target look better.
  claim result.floor == quote(given, account.floor_cents)
  claim result.target == quote(given, result.target.balance)

  // What the search found is kept if it saves anything that shows, and otherwise the floor is.
  spec found = quote(given, search.cheapest_target(given, account.floor_cents))
  claim result.target == found or result.target == result.floor
  claim result.target.total() <= found.total()
  claim result.target == result.floor or result.target.total() < result.floor.total()

  model = Model { flows, overdraft: account.overdraft, rate }
  floor = quote(model, account.floor_cents)
  cheapest = quote(model, search.cheapest_target(model, account.floor_cents))

  // These are compared after rounding, which can undo a tiny saving.
  target = if cheapest.total() < floor.total() { cheapest } else { floor }
  Tuning { name: account.name, days: flows.size, floor, target }
}
