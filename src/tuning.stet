// Chooses an account's target, and prices it and the floor as they'll be reported.
import ./accounts { Account }
import ./model { Flows, Model }
import ./money {
  Balance, DailyDollars, Overdrafts, Percent, Step, to_daily_dollars, to_yearly_cents,
}
import ./search

// A balance, its expected daily cost and its overdrafts a year, rounded for the report.
pub data Quote { balance: Balance, fees: DailyDollars, idle: DailyDollars, overdrafts: Overdrafts }

// The total is made from the rounded parts, so that the report's columns add up.
pub fn Quote.total(self) -> DailyDollars { @fees + @idle }

// The most overdrafts a year that an account may have, and the target that it would get otherwise.
pub data Limit { most: Overdrafts, unlimited: Quote }

// Returns what the limit costs a year in cents, given the target that it led to. Rounding the costs
// or the targets can make that one the cheaper of the two, which isn't counted as a saving.
pub fn Limit.yearly_cost(self, target: Quote) -> Int {
  spec rise = target.total().units - @unlimited.total().units
  claim if rise <= 0 { result == 0 } else { -50 < 100 * result - 365 * rise <= 50 }

  to_yearly_cents(max(target.total() - @unlimited.total(), 0))
}

// `floor` is the mandated one, unless the limit has raised it.
pub type Tuning {
  pub readonly name: Text,
  pub readonly days: Size,
  pub readonly floor: Quote,
  pub readonly target: Quote,
  pub readonly limit: Limit?,
}
  // The target is never below the floor, and never costs more.
  claim @target.balance >= @floor.balance
  claim @target.fees + @target.idle <= @floor.fees + @floor.idle

  // A limit is always met, and never lowers the target.
  claim if @limit is some(limit) {
    @target.overdrafts <= limit.most and @target.balance >= limit.unlimited.balance
  }

fn quote(model: Model, balance: Balance) -> Quote {
  claim result.balance == balance and result.overdrafts == model.overdrafts_at(balance)

  cost = model.cost_at(balance)
  Quote {
    balance,
    fees: to_daily_dollars(cost.fees),
    idle: to_daily_dollars(cost.idle),
    overdrafts: model.overdrafts_at(balance),
  }
}

// Finds the exact target, with `least` as the floor.
fn tune_to_the_cent(name: Str, model: Model, least: Balance) -> Tuning {
  claim result.name == name and result.days == model.flows.size and result.limit is none

  // Both costs are the model's own, so neither is adjusted to make the target look better.
  claim result.floor == quote(model, least)
  claim result.target == quote(model, result.target.balance)

  // What the search found is kept if it saves anything that shows, and otherwise the floor is.
  spec found = quote(model, search.cheapest_target(model, least))
  claim result.target == found or result.target == result.floor
  claim result.target.total() <= found.total()
  claim result.target == result.floor or result.target.total() < result.floor.total()

  floor = quote(model, least)
  cheapest = quote(model, search.cheapest_target(model, least))

  // These are compared after rounding, which can undo a tiny saving.
  target = if cheapest.total() < floor.total() { cheapest } else { floor }
  Tuning { name, days: model.flows.size, floor, target, limit: none }
}

// Whether a target is no lower than the floor, and costs no more.
spec fn keeps_to(floor: Quote, target: Quote) -> Bool {
  target.balance >= floor.balance
    and target.fees.units + target.idle.units <= floor.fees.units + floor.idle.units
}

// Rounds the target to the cheaper of the multiples on either side of it, or down on a tie. The
// rules about the floor come first, so the target may be left at a floor that isn't a multiple.
fn Tuning.rounded(self, model: Model, step: Step) -> Tuning {
  require @limit is none

  claim result.name == @name and result.days == @days and result.limit is none
  claim result.floor == @floor
  claim if @target.balance % step == 0 { result == self }

  // The target is one of the two multiples unless both are ruled out, and is then the floor. Of
  // those that aren't ruled out, none is cheaper, and none that's lower is as cheap.
  spec down = @target.balance / step * step
  claim if @target.balance % step != 0 {
    choices = [quote(model, down), quote(model, down + step)]
    if choices.any(choice => keeps_to(@floor, choice)) {
      choices.has(result.target) and every choice in choices {
        if keeps_to(@floor, choice) {
          (result.target.total(), result.target.balance) <= (choice.total(), choice.balance)
        }
      }
    } else {
      result.target == @floor
    }
  }

  excess = @target.balance % step
  if excess == 0 { return self }

  below = quote(model, @target.balance - excess)
  above = quote(model, below.balance + step)
  rounds_down = below.balance >= @floor.balance and below.total() <= above.total()
  multiple = if rounds_down { below } else { above }
  Tuning { ..self, target: if multiple.total() <= @floor.total() { multiple } else { @floor } }
}

// Tunes an account as if `least` were its mandated floor and it had no limit.
fn tune_without_limit(name: Str, model: Model, least: Balance, step: Step) -> Tuning {
  // The claims of `tune` call this too, so they couldn't catch a slip in it.
  claim result == tune_to_the_cent(name, model, least).rounded(model, step)

  // Each figure in the row is that of the balance that's shown with it.
  claim result.floor == quote(model, least) and result.target == quote(model, result.target.balance)

  tune_to_the_cent(name, model, least).rounded(model, step)
}

pub fn tune(account: Account, flows: Flows, rate: Percent, step: Step) -> Tuning {
  spec model = Model { flows, overdraft: account.overdraft, rate }

  // Neither the target nor the floor that's shown is ever below the mandated floor.
  claim result.target.balance >= account.floor_cents and result.floor.balance >= account.floor_cents

  // The only target that isn't a round amount is the mandated floor.
  claim result.target.balance % step == 0 or result.target.balance == account.floor_cents

  // The account is tuned just as if the floor that's shown were its mandated one.
  spec from_floor = tune_without_limit(account.name, model, result.floor.balance, step)
  claim result == Tuning { ..from_floor, limit: result.limit }

  // That is the mandated one, unless the target that it gives is over the limit. Then it's a
  // multiple that meets the limit, where a step less wouldn't, or would be below that target.
  spec unlimited = tune_without_limit(account.name, model, account.floor_cents, step)
  claim if account.max_overdrafts_per_year is some(most) and unlimited.target.overdrafts > most {
    result.floor.balance % step == 0
      and result.floor.overdrafts <= most
      and model.overdrafts_at(max(result.floor.balance - step, unlimited.target.balance)) > most
  } else {
    result.floor.balance == account.floor_cents
  }

  // The row has the account's limit, and the target that it would get otherwise.
  claim result.limit
    == account.max_overdrafts_per_year.map(most => Limit { most, unlimited: unlimited.target })

  model = Model { flows, overdraft: account.overdraft, rate }
  unlimited = tune_without_limit(account.name, model, account.floor_cents, step)
  most = account.max_overdrafts_per_year else return unlimited
  limit = Limit { most, unlimited: unlimited.target }
  if unlimited.target.overdrafts <= most { return Tuning { ..unlimited, limit } }

  raised_floor = search.least_balance_within(model, most, unlimited.target.balance, step)
  limited = tune_without_limit(account.name, model, raised_floor, step)
  if limited.target.overdrafts > most { panic("more cash never overdraws more often") }
  Tuning { ..limited, limit }
}
