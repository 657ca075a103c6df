// Finds the cheapest target, and the least balance that meets a limit on overdrafts.
//
// The cost curve can dip once past each cluster of outflows, such as rent and payroll, so following
// the slope from one start could end in the wrong dip. The search walks up from the floor, and
// then halves each stride for as long as a bound says that it could hold a cheaper balance.
// Wherever the slope turns upward, it closes in on the bottom by Newton's method.
//
// It only ever visits whole cents at or above the floor, so its answer needs no rounding.
import ./model { Model, Point }
import ./money { Balance, Overdrafts, Step }

// The walk's stride is this fraction of the target. It's chosen for speed, since the bound finds
// what the walk steps over.
const stride_divisor = 50

// A stretch of the curve isn't halved unless it might save more than this share of the cost.
const negligible_saving = 1e-7

// Newton's method takes a handful of steps, except in a dip so flat that its slope rounds to 0.
// There it would creep a cent at a time, so after this many the interval is halved instead.
const max_newton_steps = 12

// Returns the cheaper point, or on a tie, the one that holds less cash.
fn cheaper(first: Point, second: Point) -> Point {
  is_second = (second.cost.total(), second.target) < (first.cost.total(), first.target)
  if is_second { second } else { first }
}

// Returns where Newton's step from `point` lands, strictly between `low` and `high`. Returns none
// if the step would climb or would leave that interval.
fn newton_step(point: Point, low: Balance, high: Balance) -> Balance? {
  require high - low >= 2

  claim if result is some(target) { low < target < high }

  if point.curvature <= 0.0 { return none }
  landing = F64(point.target) - point.slope / point.curvature
  target = try landing.round().to_int(low, high)

  // A step that rounds to an end tries the cent beside it, so that the interval shrinks.
  target.clamp(low + 1, high - 1)
}

// Returns the bottom of a dip, given a point where the curve falls and a later one where it
// doesn't.
fn bottom_of_dip(model: Model, falling: Point, rising: Point) -> Point {
  require falling.target < rising.target

  claim falling.target <= result.target <= rising.target

  var low = falling, high = rising, latest = falling, steps = 0
  while high.target - low.target >= 2 {
    guess = if steps < max_newton_steps {
      newton_step(latest, low.target, high.target)
    } else {
      none
    }

    latest = model.point_at(guess else (low.target + high.target) / 2)
    if latest.slope < 0.0 { low = latest } else { high = latest }
    steps += 1
  }

  cheaper(low, high)
}

// Returns the cheapest of `best` and the balances between two points that have both been compared
// with it.
fn cheapest_between(model: Model, low: Point, high: Point, best: Point) -> Point {
  decreases high.target - low.target

  claim result.target == best.target or low.target <= result.target <= high.target

  if high.target - low.target < 2 { return best }

  // Each end's bound covers its own half. A bound curves downward, so over that half it's least
  // either in the middle, or at the end, which is no cheaper than `best`.
  halfway = (low.target + high.target) / 2
  bound = min(low.cost_bound_at(halfway), high.cost_bound_at(halfway))
  if bound < best.cost.total() * (1.0 - negligible_saving) {
    middle = model.point_at(halfway)
    best_so_far = cheapest_between(model, low, middle, cheaper(best, middle))
    return cheapest_between(model, middle, high, best_so_far)
  }

  is_dip = low.slope < 0.0 and high.slope >= 0.0
  if is_dip { cheaper(best, bottom_of_dip(model, low, high)) } else { best }
}

pub fn cheapest_target(model: Model, floor: Balance) -> Balance {
  claim result >= floor
  claim terminates

  // Cash is never held above both the floor and twice the largest outflow.
  claim result == floor or any flow in model.flows { result <= -2 * flow }

  ceiling = model.safe_balance()
  var here = model.point_at(floor), best = here, walked: List<Point> = [here]

  // Once the idle cost alone is as much as the best total, no higher target can be cheaper.
  while here.target < ceiling and here.cost.idle < best.cost.total() {
    invariant floor <= best.target <= max(floor, ceiling)
    invariant every point in walked { floor <= point.target <= max(floor, ceiling) }

    stride = max(here.target / stride_divisor, 1)
    here = model.point_at(min(here.target + stride, ceiling))
    best = cheaper(best, here)
    walked.push(here)
  }

  // This comes after the whole walk, whose best point rules out most strides at once.
  for i in 1..walked.size {
    best = cheapest_between(model, walked[i - 1], walked[i], best)
  }

  best.target
}

// Returns the least multiple of `step` that meets `limit`, given a balance that doesn't. More cash
// never overdraws more often, so halving finds it.
pub fn least_balance_within(
  model: Model,
  limit: Overdrafts,
  too_low: Balance,
  step: Step,
) -> Balance {
  require model.overdrafts_at(too_low) > limit

  claim result % step == 0 and too_low < result < model.safe_balance() + step
  claim model.overdrafts_at(result) <= limit < model.overdrafts_at(max(result - step, too_low))
  claim terminates

  // These count steps. `too_low` needn't be a multiple, so it stands in for the one below it.
  var low = too_low / step, high = model.safe_balance().ceil_div(step)
  while high - low >= 2 {
    invariant too_low / step <= low < high <= model.safe_balance().ceil_div(step)

    // `high` always meets the limit.
    invariant model.overdrafts_at(high * step) <= limit

    // `low` never does.
    invariant model.overdrafts_at(max(low * step, too_low)) > limit

    middle = (low + high) / 2
    if model.overdrafts_at(middle * step) <= limit { high = middle } else { low = middle }
  }

  high * step
}
