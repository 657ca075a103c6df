import random
import ./accounts { Schedule, Tier }
import ./bounds { balance_under, noticeable }
import ./model { Flows }
import ./money { Cents, Flow, Percent, max_cents }

fn flat_fee_model(flows: Flows, fee_cents: Cents, rate: Percent) -> Model {
  Model { flows, overdraft: Schedule { tiers: [Tier { fee_cents }] }, rate }
}

// Tries every cent from the floor up to `last`, and uses no slopes.
fn least_cost(model: Model, floor: Balance, last: Balance) -> F64 {
  var least = F64.infinity()
  for target in floor..=last { least = min(least, model.cost_at(target).total()) }
  least
}

test "with only interest to pay, the target is the quantile that the two rates give" {
  // The chance of an overdraft should be 2.5 in 100, which is 1.959964 deviations out.
  overdraft = Schedule { tiers: [], interest_percent: 100 }
  expect cheapest_target(Model { flows: [-1_000_000], overdraft, rate: 2.5 }, 0) == 1_195_996
}

test "an account that never pays out stays at its floor" {
  floor = each(0, 1, 250_000)
  expect cheapest_target(flat_fee_model([0, 5, 900_000], 3500, 5), floor) == floor
}

test "a floor above the cheapest balance is the target" {
  model = flat_fee_model([-100_000], 3500, 5)
  unbound = cheapest_target(model, 0)
  expect cheapest_target(model, unbound - 1) == unbound
  expect cheapest_target(model, unbound + 1) == unbound + 1
}

test "it goes past the first dip when payroll is worth covering, and not otherwise" {
  flows: Flows = List.filled(9, Flow(-10_000)) + [-1_000_000]
  expect 1_000_000 < cheapest_target(flat_fee_model(flows, 3500, 5), 0) < 1_400_000
  expect 10_000 < cheapest_target(flat_fee_model(flows, 1000, 5), 0) < 15_000
}

test "if cash earns nothing elsewhere, the target leaves no fees" {
  model = flat_fee_model([-100_000, 300], 3500, 0)
  target = cheapest_target(model, 0)
  expect model.cost_at(target).total() == 0.0 and target <= 200_000
}

test "covering an outflow of a cent takes exactly twice it" {
  expect cheapest_target(flat_fee_model([-1], 3500, 0), 0) == 2
}

test "if nothing costs anything, the target is the floor" {
  expect cheapest_target(flat_fee_model([-100_000], 0, 0), 7) == 7
}

test "the search doesn't creep where the two rates cancel" {
  overdraft = Schedule { tiers: [Tier { over_cents: 2, fee_cents: 2 }], interest_percent: 0.000003 }
  model = Model { flows: [2, 0, -999_999_999_999_999], overdraft, rate: 0.000001 }
  expect model.cost_at(cheapest_target(model, 3)).total().is_near(model.cost_at(3).total(), 1e-9)
}

test "rounding doesn't make false dips in the cost of a thin tier" {
  tiers: accounts.Tiers = [
    Tier { fee_cents: 387_408_502_049 },
    Tier { over_cents: 11, fee_cents: 12 },
  ]
  model = Model { flows: [-797_646_633_803_888], overdraft: Schedule { tiers }, rate: 0.000001 }
  cost = model.cost_at(cheapest_target(model, 995_200_006_394_402)).total()
  expect cost <= model.cost_at(995_200_006_565_132).total()
}

// The amounts are small enough to try every cent, and the fees and rates are of a size to compete.
fn small_model(seed: u64) -> Model {
  var rng = random.new(seed), tiers = List<Tier>(), over_cents = rng.below(2) * rng.below(100)
  for _ in 0..rng.below(4) {
    tiers.push(Tier { over_cents, fee_cents: rng.below(60) })
    over_cents += 1 + rng.below(500)
  }

  var flows = List<Flow>()
  for _ in 0..=rng.below(8) { flows.push(20 - rng.below(1 << (3 + rng.below(9)))) }
  overdraft = Schedule { tiers, interest_percent: Percent(rng.below(2) * rng.below(2000)) }
  Model { flows, overdraft, rate: Percent(rng.below(1000)) }
}

test "no cent is cheaper than the target" (seed: u64, floor: u8) {
  model = small_model(seed)
  target = cheapest_target(model, Int(floor))
  expect model.cost_at(target).total() <= least_cost(model, Int(floor), 5000) + 1e-9
}

test "no balance is cheaper than the target, at any scale" (
  model: Model,
  floor: Balance,
  other: Balance,
) {
  cost = model.cost_at(cheapest_target(model, floor)).total()
  expect cost <= model.cost_at(max(other, floor)).total() * (1.0 + 1e-12)
}

test "the bounds find a cheaper cent just when trying every cent does" (seed: u64, floor: u8) {
  model = small_model(seed)
  least = least_cost(model, Int(floor), 5000)
  expect balance_under(model, Int(floor), least + 1e-6) is not none
  expect balance_under(model, Int(floor), least - 1e-6) is none
}

// Returns a balance that costs less than the search's target by more than this share, if any does.
fn missed_balance(model: Model, floor: Balance, share: F64) -> Balance? {
  cost = model.cost_at(cheapest_target(model, floor)).total()
  balance_under(model, floor, cost * (1.0 - share))
}

test "no cent is noticeably cheaper than the target, at any scale" (seed: u64, floor: u8) {
  // The same curve, stretched until its amounts are up to a trillion dollars.
  small = small_model(seed)
  scale = 10.pow(random.new(seed).between(1, 11))
  tiers = small.overdraft.tiers.map(tier => Tier {
    over_cents: tier.over_cents * scale,
    fee_cents: tier.fee_cents * scale,
  })

  model = Model {
    flows: small.flows.map(flow => Flow(flow * scale)),
    overdraft: Schedule { ..small.overdraft, tiers },
    rate: small.rate,
  }

  expect missed_balance(model, Int(floor) * scale, noticeable) is none
}

test "a dip that's narrower than a stride is found" {
  // At 5.085% the curve only falls from $993,000 to $1,007,000, so from some of these floors a full
  // stride would clear the whole dip.
  model = flat_fee_model([-100_000_000], 3500, each(5.06, 5.075, 5.085, 5.09))
  expect missed_balance(model, 100_000 * each(985..1000), 1e-7) is none
}

test "a narrow dip is found where missing it would cost 0.026%" {
  tiers: accounts.Tiers = [Tier { fee_cents: 3500 }, Tier { over_cents: 100_000, fee_cents: 0 }]
  flows: Flows = List.filled(21_438, Flow(-20_000_000)) + [-10_000_000]
  model = Model { flows, overdraft: Schedule { tiers }, rate: 0.000027 }
  expect cheapest_target(model, 10_352_000) == 10_492_918
}

test "the deeper of two dips that are under 2% apart is found" {
  // The curve bottoms out at $100,006, and again at $101,960, where it's 0.02% lower.
  tiers: accounts.Tiers = [
    Tier { fee_cents: 195_189_197 },
    Tier { over_cents: 75_000, fee_cents: 0 },
  ]
  flows: Flows =
    List.filled(1000, Flow(-17_247_683)) + [-9_804_000] + List.filled(2640, Flow(-6_636_799))
  model = Model { flows, overdraft: Schedule { tiers }, rate: 4.5 }
  cost = model.cost_at(cheapest_target(model, 10_000_000)).total()
  expect cost <= model.cost_at(10_196_000).total() + 1e-9
}

fn determinant(columns: [[F64; 3]; 3]) -> F64 {
  [a, b, c] = columns
  a[0] * (b[1] * c[2] - b[2] * c[1])
    - a[1] * (b[0] * c[2] - b[2] * c[0])
    + a[2] * (b[0] * c[1] - b[1] * c[0])
}

fn three_tier_model(outflow: Cents, depths: [Cents; 3], fees: [Cents; 3], rate: Percent) -> Model {
  tiers = List.filled_by(3, i => Tier { over_cents: depths[i], fee_cents: fees[i] })
  Model { flows: [-outflow], overdraft: Schedule { tiers }, rate }
}

// Returns a model whose curve is level at each of `turns`, unless that takes a fee out of range.
// The slope is linear in the three fees, so they're found by Cramer's rule.
fn model_turning_at(turns: [Balance; 3], outflow: Cents, depths: [Cents; 3]) -> Model? {
  var slopes_by_tier = [[0.0; 3]; 3]
  for tier in 0..3 {
    var one_fee: [Cents; 3] = [0; 3]
    one_fee[tier] = 1
    model = three_tier_model(outflow, depths, one_fee, 0)
    for at, turn in turns { slopes_by_tier[tier][at] = model.point_at(turn).slope }
  }

  rate: Percent = 4.5
  var fees: [Cents; 3] = [0; 3]
  for tier in 0..3 {
    var replaced = copy slopes_by_tier
    replaced[tier] = [-money.daily_rate(rate); 3]
    fees[tier] = try (determinant(replaced) / determinant(slopes_by_tier)).to_int(0, max_cents)
  }

  three_tier_model(outflow, depths, fees, rate)
}

test "neither of two dips is missed, however close they are and wherever the floor is" (seed: u64) {
  billion = 1_000_000_000
  var rng = random.new(seed), curves = 0
  while curves < 20 {
    // The curve bottoms out at `first` and at `second`, which are up to 5% apart.
    first = rng.between(80 * billion, 90 * billion)
    gap = rng.between(billion / 100, 4 * billion)
    second = first + gap
    depths: [Cents; 3] = [
      0,
      rng.between(100 * billion, 110 * billion) - first,
      rng.between(140 * billion, 160 * billion) - first,
    ]
    turns: [Balance; 3] = [first, rng.between(first + 1, second - 1), second]
    model = model_turning_at(turns, 100 * billion, depths) else continue
    curves += 1

    least = min(model.cost_at(first).total(), model.cost_at(second).total())
    for floor in [first - rng.below(gap / 4), first - rng.below(10 * billion)] {
      expect model.cost_at(cheapest_target(model, floor)).total() * (1.0 - 1e-7) <= least
    }
  }
}

// A year of a small company's days. Weekends are quiet, and weekdays net within $3,000. Rent is
// about $15,000 a month, payroll $60,000 a fortnight, and tax $200,000 a quarter.
fn lifelike_year(seed: u64) -> Flows {
  var rng = random.new(seed), flows = List<Flow>()
  for day in 0..365 {
    var flow = if day % 7 < 5 { rng.between(-300_000, 300_000) } else { 0 }
    if day % 28 == 0 { flow -= 1_500_000 }
    if day % 14 == 4 { flow -= rng.between(5_500_000, 6_500_000) }
    if day % 91 == 15 { flow -= rng.between(18_000_000, 22_000_000) }
    if day % 7 == 2 { flow += rng.between(0, 10_000_000) }
    flows.push(flow)
  }

  flows
}

const bank_fees = Schedule {
  tiers: [Tier { fee_cents: 3500 }, Tier { over_cents: 1_000_000, fee_cents: 15_000 }],
  interest_percent: 18,
}

fn target_for_first_year(rate: Percent) -> Balance {
  cheapest_target(Model { flows: lifelike_year(1), overdraft: bank_fees, rate }, 0)
}

// Each pair of rates is on the two sides of a tie, where the dips differ by under 0.001 cents a
// day. The targets were found by a separate program that uses no slopes.
test target_for_first_year {
  0.534561 => 21_991_742  // It covers tax.
  0.534562 => 7_773_643   // It covers payroll.
  8.897560 => 6_364_653
  8.897561 => 963_630  // It covers ordinary days, and keeps rent out of the deeper tier.
}

// Returns the rate at which two balances cost the same.
fn tying_rate(model: Model, low: Balance, high: Balance) -> Percent {
  saved = model.cost_at(low).fees - model.cost_at(high).fees
  millionths = (saved / F64(high - low) * 36_500e6).round().to_int() else panic("the two differ")
  Percent.units(millionths)
}

test "in other such years, the cheaper of two dips that nearly tie is chosen" {
  var model = Model { flows: lifelike_year(each(2, 3, 4, 5)), overdraft: bank_fees, rate: 50 }
  between_dips = each(4_000_000, 12_000_000)

  // The rate closes in on the one at which the target jumps over `between_dips`.
  var low: Balance = 0, high: Balance = 30_000_000
  while not (-0.00001 < model.rate - tying_rate(model, low, high) < 0.00001) {
    model.rate = tying_rate(model, low, high)
    target = cheapest_target(model, 0)
    if target < between_dips { low = target } else { high = target }
  }

  // A step of 0.001% in the rate makes the wrong dip dearer by several times what's allowed here.
  below = Model { ..model, rate: model.rate - 0.001 }
  above = Model { ..model, rate: model.rate + 0.001 }
  expect cheapest_target(above, 0) < between_dips <= cheapest_target(below, 0)
  expect missed_balance(below, 0, 1e-5) is none and missed_balance(above, 0, 1e-5) is none
}
