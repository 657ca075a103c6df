// What a target balance is expected to cost each day, and how often it's overdrawn.
//
// The account holds the target overnight, and forgoes interest on it. The next day is like one of
// the history's, each as likely as another, but its amount varies normally around that day's. The
// variation stands for days that the history hasn't seen yet, and gives the cost curve its slopes.
import math { tau }
import extra/dual { Dual, Elementary }
import ./accounts { Schedule }
import ./money { Balance, Cents, Flow, Overdrafts, Percent, daily_rate, to_yearly_overdrafts }

// The standard deviation of a day's amount, as a share of it.
const variation = 0.1

// A chance that's this many standard deviations out is under 10^-18, and is taken to be none.
const negligible_deviations = 9.0

// Subtracting two chances that differ by less than this share loses too many digits.
const least_difference = 0.001

// A cost in cents a day. `fees` includes the interest that's charged on an overdraft.
pub data Cost<T: Float> { fees: T, idle: T }

pub Cost is vector

pub fn Cost.total<T: Float>(self) -> T { @fees + @idle }

pub type Flows = List<Flow> where it.size > 0

// `rate` is what cash earns elsewhere.
pub data Model { flows: Flows, overdraft: Schedule, rate: Percent }

// A point on the cost curve, with the total's first and second slopes in the target. `max_bend`
// limits how far the rest of the curve can fall below the point's tangent.
pub data Point { target: Balance, cost: Cost<F64>, slope: F64, curvature: F64, max_bend: F64 }

// Returns a lower bound on the total cost of another balance, however near or far.
//
// Moving a bell curve by k deviations multiplies its height at z by exp(zk - k²/2), which is at
// least 1 + zk - k²/2. No charge is negative, so a day's expected fees can't fall below their
// tangent by more than k²/2 times what they are here. The idle cost is a straight line.
pub fn Point.cost_bound_at(self, other: Balance) -> F64 {
  distance = F64(other - @target)
  @cost.total() + @slope * distance - @max_bend * distance * distance / 2.0
}

// The chance that a standard normal variable is below z.
fn normal_cdf<T: Elementary>(z: T) -> T { 0.5 * (-z / F64(2).sqrt()).erfc() }

fn normal_density<T: Elementary>(z: T) -> T { (-0.5 * z * z).exp() / tau.sqrt() }

// The chance that an outflow which is usually `usual` comes to more than `level`.
fn chance_above<T: Elementary>(usual: F64, level: T) -> T {
  z = (usual - level) / (variation * usual)
  if z.real() < -negligible_deviations { return T(0) }
  if z.real() > negligible_deviations { return T(1) }
  normal_cdf(z)
}

// The chance that it comes to more than `level`, by no more than `width`. This keeps its digits
// where the chances of passing the two ends are nearly the same.
fn chance_within<T: Elementary>(usual: F64, level: T, width: F64) -> T {
  deviation = variation * usual
  z = (usual - level) / deviation
  span = width / deviation
  if z.real() - span > negligible_deviations { return T(0) }
  if span >= least_difference { return normal_cdf(span - z) - normal_cdf(-z) }

  // The area of a thin slice, from the bell curve's height and bend at its middle.
  middle = z - span / 2.0
  span * normal_density(middle) * (1.0 + span * span * (middle * middle - 1.0) / 24.0)
}

// How far above `level` that outflow comes on average, counting 0 when it's below.
fn expected_excess<T: Elementary>(usual: F64, level: T) -> T {
  deviation = variation * usual
  z = (usual - level) / deviation
  if z.real() < -negligible_deviations { return T(0) }
  if z.real() > negligible_deviations { return usual - level }
  deviation * (normal_density(z) + z * normal_cdf(z))
}

// The expected fees of a day that's like one whose net flow was `flow`. A call for each day
// would make the search 15% slower, so it's inline.
inline fn expected_fees<T: Elementary>(overdraft: Schedule, flow: Flow, target: T) -> T {
  if flow >= 0 { return T(0) }

  outflow = F64(-flow)
  var fees = daily_rate(overdraft.interest_percent) * expected_excess(outflow, target)
  var reaches_deeper_tier = T(0), deeper_cents = 0
  for tier in reverse overdraft.tiers {
    level = target + F64(tier.over_cents)
    reaches_tier = chance_above(outflow, level)
    fee = F64(tier.fee_cents)
    var charged = fee * (reaches_tier - reaches_deeper_tier)

    // The digits that the subtraction loses only show if the deeper tiers charge far less.
    if fees.real() + charged.real() < least_difference * fee * reaches_tier.real() {
      charged = fee * chance_within(outflow, level, F64(deeper_cents - tier.over_cents))
    }

    fees += charged
    reaches_deeper_tier = reaches_tier
    deeper_cents = tier.over_cents
  }

  fees
}

// Returns the cost, and a Point's `max_bend`, which is the average of each day's fees divided by
// the square of that day's deviation.
fn Model.expected_cost<T: Elementary>(self, target: T) -> (Cost<T>, F64) {
  idle = daily_rate(@rate) * target
  var sum = Cost { fees: T(0), idle: T(0) }, bends = 0.0
  for flow in @flows {
    fees = expected_fees(@overdraft, flow, target)
    sum += Cost { fees, idle }
    if fees.real() > 0.0 { bends += fees.real() / (variation * F64(flow)).powi(2) }
  }

  (sum / F64(@flows.size), bends / F64(@flows.size))
}

pub fn Model.cost_at(self, target: Balance) -> Cost<F64> { @expected_cost(F64(target)).0 }

pub fn Model.point_at(self, target: Balance) -> Point {
  claim result.target == target

  [variable] = Dual.variables(Dual.variables([F64(target)]))
  (cost, max_bend) = @expected_cost(variable)
  slope = cost.total().d[0]
  Point {
    target,
    cost: Cost { fees: cost.fees.real(), idle: cost.idle.real() },
    slope: slope.v,
    curvature: slope.d[0],
    max_bend,
  }
}

// Counts every day that ends below zero, whether or not it pays a fee.
pub fn Model.overdrafts_at(self, target: Balance) -> Overdrafts {
  claim if target >= @safe_balance() { result == 0 }

  var expected = 0.0
  for flow in @flows {
    // An outflow of up to half the target is too many deviations away to have any chance.
    if target < -2 * flow { expected += chance_above(F64(-flow), F64(target)) }
  }

  to_yearly_overdrafts(expected, @flows.size)
}

// Returns a balance that's never overdrawn. Twice an outflow is ten deviations above it.
pub fn Model.safe_balance(self) -> Balance {
  claim every flow in @flows { result >= -2 * flow }
  claim result == 0 or any flow in @flows { result == -2 * flow }

  var largest_outflow: Cents = 0
  for flow in @flows { largest_outflow = max(largest_outflow, -flow) }
  2 * largest_outflow
}
