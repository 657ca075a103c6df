import ./accounts { Tier }

const flat_fee = Schedule { tiers: [Tier { fee_cents: 3500 }] }

const tiered = Schedule {
  tiers: [Tier { over_cents: 500, fee_cents: 3500 }, Tier { over_cents: 20_000, fee_cents: 9000 }],
  interest_percent: 18.25,
}

fn fees_at(flows: Flows, overdraft: Schedule, target: Balance) -> F64 {
  Model { flows, overdraft, rate: 5 }.cost_at(target).fees
}

test "costs are added part by part" {
  sum = Cost { fees: 1.0, idle: 20.0 } + Cost { fees: 3.0, idle: 40.0 }
  expect sum == Cost { fees: 4.0, idle: 60.0 } and sum.total() == 64.0
}

test "the target forgoes a 365th of the yearly rate each day" {
  cost = Model { flows: [0, 500], overdraft: tiered, rate: 3.65 }.cost_at(1_000_000)
  expect cost.fees == 0.0 and cost.idle.is_near(100.0, 1e-9)
}

test "with no balance, every day with an outflow pays the fee, and no other does" {
  expect fees_at([-1, -900_000, 0, 70], flat_fee, 0) == 1750.0
}

test "a balance that just covers the usual outflow pays half the time" {
  expect fees_at([-100_000], flat_fee, 100_000).is_near(1750.0, 1e-9)
}

test "a day pays only its deepest tier, and interest on the whole overdraft" {
  expect fees_at([-1_000_000], tiered, 0).is_near(9000.0 + 500.0, 1e-9)
  expect fees_at([-5000], tiered, 0).is_near(3500.0 + 2.5, 1e-9)
  expect fees_at([-200], tiered, 0).is_near(0.1, 1e-9)
}

test "a large receipt isn't taken for a risk" {
  expect fees_at([-1000, 1], tiered, 400) == fees_at([-1000, money.max_cents], tiered, 400)
}

// What the bank charges for one day that ends at `balance`.
fn charge(overdraft: Schedule, balance: F64) -> F64 {
  if balance >= 0.0 { return 0.0 }
  var fee = 0
  for tier in overdraft.tiers {
    if -balance > F64(tier.over_cents) { fee = tier.fee_cents }
  }

  F64(fee) - balance * F64(overdraft.interest_percent) / 36_500.0
}

// Averages the charge over thin slices of each day's bell curve, and uses none of the formulas.
fn plain_fees(flows: [Flow], overdraft: Schedule, target: Balance) -> F64 {
  var charges = 0.0, weights = 0.0
  for flow in flows {
    for slice in -60_000..60_000 {
      z = (F64(slice) + 0.5) / 10_000.0
      weight = (-z * z / 2.0).exp()
      charges += weight * charge(overdraft, F64(target) + F64(flow) * (1.0 + z / 10.0))
      weights += weight
    }
  }

  charges / weights
}

test "the expected fees are the average of what the bank would charge" {
  flows: Flows = [-100_000, -30_000, 0, 45_000]
  overdraft = each(tiered, Schedule { tiers: [], interest_percent: 5000 })
  target = each(0, 10_000, 29_000, 80_000, 100_000, 125_000)

  // A slice holds at most 0.004% of a day, which is how much may fall in the wrong tier.
  expect fees_at(flows, overdraft, target).is_near(plain_fees(flows, overdraft, target), 0.1)
}

test "a tier that's rarely where a day ends is priced to ten digits" {
  // The tier is very thin, or nearly every day goes past it. The expected fees come from the normal
  // distribution's series, summed in 90-digit decimals.
  (outflow, width, target, fees) = each(
    (1_000_000_000_000_000, 1, 800_000_000_000_000, 5.399096651319e-01),
    (1_000_000_000_000_000, 11, 1_250_000_000_000_000, 1.928113054292e00),
    (1_000_000, 99, 700_000, 4.394051146580e09),
    (1_000_000, 101, 700_000, 4.482954380549e09),
    (1_000_000, 100_000, 150_000, 3.189943719429e01),
  )
  tiers: accounts.Tiers = [
    Tier { fee_cents: money.max_cents },
    Tier { over_cents: width, fee_cents: 0 },
  ]
  expect fees_at([-outflow], Schedule { tiers }, target).is_near(fees, 1e-10 * fees)
}

test "a point's slopes are those of the cost curve" {
  model = Model { flows: [-100_000, -30_000, 0, 45_000], overdraft: tiered, rate: 5 }
  target = each(11, 10_000, 29_000, 80_000, 100_000, 125_000, 300_000)
  point = model.point_at(target)
  below = model.cost_at(target - 10).total()
  here = model.cost_at(target).total()
  above = model.cost_at(target + 10).total()

  expect point.cost.total().is_near(here, 1e-9)
  expect point.slope.is_near((above - below) / 20.0, 1e-6)
  expect point.curvature.is_near((above - 2.0 * here + below) / 100.0, 1e-9)
}

test "no balance costs less than a point's bound on it" (model: Model, from: u8, to: u8) {
  // Both balances are where the fees change, which is below twice the largest outflow.
  point = model.point_at(model.safe_balance() * Int(from) / 255)
  other = model.safe_balance() * Int(to) / 255

  // This allows for rounding, and for the chances that are taken to be none.
  margin = 1e-12 * point.cost.total() + 0.01
  expect point.cost_bound_at(other) <= model.cost_at(other).total() * (1.0 + 1e-12) + margin
}

test "the bound can't be tighter at the top of a thin tier's bell curve" {
  tiers: accounts.Tiers = [Tier { fee_cents: 1_000_000 }, Tier { over_cents: 2, fee_cents: 0 }]
  point =
    Model { flows: [-100_001, 0, -5], overdraft: Schedule { tiers }, rate: 5 }.point_at(100_000)
  expect point.max_bend.is_near(-point.curvature, 1e-6 * point.max_bend)
}

test "no fees are expected at the safe balance" (model: Model) {
  expect model.cost_at(model.safe_balance()).fees == 0.0
}

fn overdrafts_of(flows: Flows, target: Balance) -> Overdrafts {
  Model { flows, overdraft: Schedule { tiers: [] }, rate: 5 }.overdrafts_at(target)
}

test overdrafts_of {
  [-1], 0                 => 365
  [0, 1, 900], 0          => 0  // A day that ends at zero isn't overdrawn.
  [-100_000], 100_000     => 182.5
  [-100_000], 110_000     => 57.91  // 15.8655% of a bell curve is over one deviation above.
  [-100_000, 0, 0, 7], 10 => 91.25
}

test "overdrafts a year are rounded with halves up" {
  // There are halves at 8, 40 and 200 days, and some of them have no exact float.
  for days in 1..=200 {
    for outflows in 0..=days {
      flows = List.filled_by(days, day => Flow(if day < outflows { -100 } else { 0 }))
      expect overdrafts_of(flows, 0).units == (2 * 36_500 * outflows + days) / (2 * days)
    }
  }
}

test "overdrafts a year are the share of each day's bell curve that ends below zero" {
  flows: Flows = [-100_000, -30_000, 0, 45_000]
  target = each(0, 10_000, 29_000, 80_000, 100_000, 125_000)

  // A fee of 365 cents for any overdraft comes to as many cents a day as there are in a year.
  counted = plain_fees(flows, Schedule { tiers: [Tier { fee_cents: 365 }] }, target)
  expect F64(overdrafts_of(flows, target)).is_near(counted, 0.01)
}

test "a cent more never overdraws more often, and the safe balance never does" (
  model: Model,
  share: u8,
) {
  balance = model.safe_balance() * Int(share) / 256
  expect model.overdrafts_at(balance + 1) <= model.overdrafts_at(balance)
  expect model.overdrafts_at(model.safe_balance()) == 0
}
