import random
import ./accounts { Schedule, Tier }
import ./bounds { balance_under, noticeable }
import ./money { Cents, Flow, max_cents, max_step }

fn flat_fee_account(
  floor_cents: Cents,
  fee_cents: Cents,
  interest_percent: Percent = 0,
) -> Account {
  overdraft = Schedule { tiers: [Tier { fee_cents }], interest_percent }
  Account { name: "a", floor_cents, overdraft }
}

fn limited_to(most: Overdrafts, account: Account) -> Account {
  Account { ..account, max_overdrafts_per_year: most }
}

test "the target and the floor are both priced" {
  // The floor pays $35 on one day in two, and forgoes 0.01% of $100 a day.
  tuning = tune(flat_fee_account(10_000, 3500), [-100_000, 100_000], 3.65, step: 1)
  expect tuning.floor == Quote { balance: 10_000, fees: 17.5, idle: 0.01, overdrafts: 182.5 }

  // The slope is 0 where the normal density is 1/1750, which is 3.61896 deviations out.
  expect tuning.target == Quote { balance: 136_190, fees: 0.0026, idle: 0.1362, overdrafts: 0.03 }
}

test "a saving too small to report leaves the target at the floor" {
  account = flat_fee_account(0, 0, interest_percent: 20)
  expect search.cheapest_target(Model { flows: [-5], overdraft: account.overdraft, rate: 5 }, 0) > 0
  expect tune(account, [-5], 5, step: 1).target.balance == 0
}

test "the largest amounts and rates can be priced" {
  account = flat_fee_account(each(0, max_cents), max_cents, interest_percent: 10_000)
  tuning = tune(account, [-max_cents], each(0, 0.000001, 10_000), step: 1)
  expect tuning.target.balance > max_cents
}

test "a limit that's just met changes nothing, and a hundredth less raises the floor" {
  account = flat_fee_account(10_000, 3500)
  met = tune(limited_to(0.03, account), [-100_000, 100_000], 3.65, step: 1)
  expect met.floor.balance == 10_000 and met.target.balance == 136_190

  // 0.025 overdrafts a year round up to 0.03. They're 3.63875 deviations out.
  raised = tune(limited_to(0.02, account), [-100_000, 100_000], 3.65, step: 1)
  expect raised.floor.balance == 136_388 and raised.target == raised.floor
}

test "a limit of 0 can be met at the smallest and the largest outflows" {
  never_overdrawn = limited_to(0, flat_fee_account(0, 0))
  expect tune(never_overdrawn, [-1], 10_000, step: 1).target.balance == 2

  // This floor is higher than any that can be mandated.
  largest = tune(never_overdrawn, [-max_cents], 10_000, step: 1)
  expect largest.floor.balance > max_cents and largest.target.overdrafts == 0
}

// Returns the cents a year that a limit costs, if it takes the daily cost from $1 to `cost`.
fn yearly_cost_of(cost: DailyDollars) -> Int {
  unlimited = Quote { balance: 100, fees: 0.75, idle: 0.25, overdrafts: 2 }
  Limit { most: 1, unlimited }.yearly_cost(Quote {
    balance: 200,
    fees: 0,
    idle: cost,
    overdrafts: 1,
  })
}

test yearly_cost_of {
  0.9999 => 0
  1.0000 => 0
  1.0001 => 4
  1.0002 => 7
  1.0010 => 37  // This is 36.5 cents.
  2.0000 => 36_500
}

// Its exact target is $1,394.23, unless the floor is higher.
const rent: Flows = [-105_000, 0, 0, 20_000, 0]

fn rent_target(floor_cents: Cents, step: Step) -> Balance {
  tune(flat_fee_account(floor_cents, 3500), rent, 4.5, step).target.balance
}

test "a target is rounded to the cheaper multiple, which needn't be the nearer" {
  expect rent_target(0, 1) == 139_423
  expect rent_target(0, 139_423) == 139_423
  expect rent_target(0, 100_000) == 200_000
  expect rent_target(0, 130_000) == 130_000
  expect rent_target(0, max_step) == 0
}

test "a tie in the cost that's shown is rounded down" {
  // $1,395 is nearer, and is cheaper before the costs are rounded.
  model = Model { flows: rent, overdraft: flat_fee_account(0, 3500).overdraft, rate: 4.5 }
  expect model.cost_at(139_500).total() < model.cost_at(139_000).total()
  expect rent_target(0, 500) == 139_000
}

test "a target is rounded up if the cheaper multiple is below the floor" {
  // Holding nothing costs $7.00 a day, $5,000 costs $9.47, and $15,000 costs $7.40.
  expect tune(flat_fee_account(0, 700), [-1_000_000], 18, 1_500_000).target.balance == 0
  expect tune(flat_fee_account(500_000, 700), [-1_000_000], 18, 1_500_000).target.balance
    == 1_500_000

  // These two multiples tie.
  expect rent_target(139_000, 500) == 139_000
  expect rent_target(139_001, 500) == 139_500
}

test "the target is the floor if rounding up would cost more than the floor" {
  // The exact target is the floor in the first, and above it in the others.
  expect rent_target(5_000_001, 10_000) == 5_000_001
  expect rent_target(130_001, 130_000) == 130_001
  expect rent_target(10_000, max_step) == 10_000
}

test "a floor is rounded up if that costs no more" {
  expect rent_target(5_000_001, 5) == 5_000_005
  expect tune(flat_fee_account(5_000_001, 3500), rent, 0, 10_000).target.balance == 5_010_000
}

test "the target is the floor if both multiples are above it and cost more" {
  // Covering $10,000 only just pays, so the dip is narrow.
  account = flat_fee_account(each(0, 1), 700)
  expect 1_000_000 < tune(account, [-1_000_000], 18, step: 1).target.balance < 1_400_000
  expect tune(account, [-1_000_000], 18, 800_000).target.balance == account.floor_cents
}

test "the largest targets can be rounded" {
  account = flat_fee_account(each(0, max_cents), max_cents, interest_percent: 10_000)
  step: Step = each(7, max_step - 1, max_step)
  target = tune(account, [-max_cents], each(0, 0.000001, 10_000), step).target
  expect target.balance > max_cents and target.balance % step == 0
}

test "it's the rounded target that meets a limit or doesn't" {
  // The exact target has 0.04 overdrafts a year, $1,400 has 0.03, and $1,300 has 0.63.
  met = tune(limited_to(0.03, flat_fee_account(0, 3500)), rent, 4.5, 10_000)
  expect met.floor.balance == 0 and met.target.balance == 140_000

  missed = tune(limited_to(0.04, flat_fee_account(0, 3500)), rent, 4.5, 130_000)
  expect missed.limit?.unlimited.balance == 130_000
  expect missed.floor.balance == 260_000 and missed.target == missed.floor
}

test "a target that was left at a floor which misses the limit is raised to a multiple" {
  tuning = tune(limited_to(1, flat_fee_account(10_001, 3500)), rent, 4.5, max_step)
  expect tuning.limit?.unlimited.balance == 10_001
  expect tuning.floor.balance == max_step and tuning.target == tuning.floor
}

test "any account can be tuned, and no cost is negative" (
  account: Account,
  flows: Flows,
  rate: Percent,
) {
  tuning = tune(account, flows, rate, step: 1)
  expect [tuning.floor, tuning.target].all(priced => priced.fees >= 0 and priced.idle >= 0)
}

test "any account can be tuned with any step, and its row is priced as it's shown" (
  account: Account,
  flows: Flows,
  rate: Percent,
  step: Step,
) {
  model = Model { flows, overdraft: account.overdraft, rate }
  tuning = tune(account, flows, rate, step)
  expect [tuning.floor, tuning.target].all(priced => priced == quote(model, priced.balance))
  expect tuning.target.balance % step == 0 or tuning.target.balance == account.floor_cents
}

// `account` has no limit, and `most` is the one to try on it.
data TuningCase { account: Account, most: Overdrafts, model: Model }

// The fees and rates are of a size to compete, and most limits are tight enough to matter.
fn drawn_case(seed: u64, scale: Int = 1) -> TuningCase {
  var rng = random.new(seed), flows = List<Flow>()
  for _ in 0..=rng.below(8) {
    flows.push((20 - rng.below(1 << (3 + rng.below(9)))) * scale)
  }

  account = flat_fee_account(rng.below(2) * rng.below(300) * scale, rng.below(60) * scale)
  most = Overdrafts.units(rng.below(1 << rng.below(16)))
  model = Model { flows, overdraft: account.overdraft, rate: Percent(rng.below(1000)) }
  TuningCase { account, most, model }
}

// Most of these are of a size with a drawn case's flows, so that the rounding matters.
fn drawn_step(seed: u64) -> Step {
  var rng = random.new(~seed)
  1 + rng.below(1 << rng.below(13))
}

fn TuningCase.unlimited(self, step: Step) -> Tuning {
  tune(@account, @model.flows, @model.rate, step)
}

fn TuningCase.limited(self, step: Step) -> Tuning {
  tune(limited_to(@most, @account), @model.flows, @model.rate, step)
}

// Walks out from the exact target a cent at a time, with no limit.
fn TuningCase.slowly_rounded(self, step: Step) -> Quote {
  exact = @unlimited(step: 1)
  var down = exact.target.balance, up = exact.target.balance
  while down % step != 0 { down -= 1 }
  while up % step != 0 { up += 1 }

  [quote(@model, down), quote(@model, up)]
      .filter(choice => choice.balance >= @account.floor_cents)
      .filter(choice => choice.total() <= exact.floor.total())
      .min_by(choice => (choice.total(), choice.balance))
    else exact.floor
}

test "a step gives the cheaper multiple that keeps to the floor and its cost" (seed: u64) {
  (drawn, step) = (drawn_case(seed), drawn_step(seed))
  tuning = drawn.unlimited(step)
  expect tuning.target == drawn.slowly_rounded(step)
  expect tuning.floor == drawn.unlimited(step: 1).floor
}

test "a limit raises the floor to the first multiple that meets it, and only if it has to" (
  seed: u64,
) {
  drawn = drawn_case(seed)
  for step in [1, drawn_step(seed)] {
    unlimited = drawn.slowly_rounded(step)
    var floor_cents = drawn.account.floor_cents
    if unlimited.overdrafts > drawn.most {
      floor_cents = 0
      while drawn.model.overdrafts_at(floor_cents) > drawn.most { floor_cents += step }
    }

    mandated = TuningCase { ..drawn, account: Account { ..drawn.account, floor_cents } }
    tuning = drawn.limited(step)
    expect tuning.floor == quote(drawn.model, floor_cents)
    expect tuning.target == mandated.slowly_rounded(step)
    expect tuning.limit == Limit { most: drawn.most, unlimited }

    as_mandated = mandated.unlimited(step)
    expect tuning.floor == as_mandated.floor and tuning.target == as_mandated.target
    expect unlimited == drawn.unlimited(step).target
  }
}

// The cost that a balance has to be under to be noticeably cheaper, by rule 3 of NOTES.md.
fn noticeably_under(model: Model, target: Quote) -> F64 {
  model.cost_at(target.balance).total() * (1.0 - noticeable) - 0.02
}

test "no cent that keeps to the floor and the limit is noticeably cheaper" (seed: u64) {
  drawn = drawn_case(seed)
  model = drawn.model
  least_cost = noticeably_under(model, drawn.limited(step: 1).target)
  for balance in drawn.account.floor_cents..5000 {
    expect model.overdrafts_at(balance) > drawn.most or model.cost_at(balance).total() >= least_cost
  }
}

test "at any scale, no balance that keeps to the floor and the limit is noticeably cheaper" (
  seed: u64,
) {
  drawn = drawn_case(seed, scale: 10.pow(random.new(seed).between(1, 11)))
  model = drawn.model
  tuning = drawn.limited(step: 1)
  least = tuning.floor.balance
  expect least == drawn.account.floor_cents or model.overdrafts_at(least - 1) > drawn.most
  expect balance_under(model, least, noticeably_under(model, tuning.target)) is none
}
