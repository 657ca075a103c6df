// Finds the cheapest target.
//
// The cost curve can dip once past each cluster of outflows, such as rent and payroll, so following
// the slope from one start could end in the wrong dip. The search walks up from the floor, and
// wherever the slope turns upward, it closes in on the bottom by Newton's method.
//
// It only ever visits whole cents at or above the floor, so its answer needs no rounding.
import ./model { Model, Point }
import ./money { Balance }

// The walk's stride is this fraction of the target. The model varies an outflow by a tenth, so the
// curve takes several strides to bend.
const stride_divisor = 50

// Newton's method takes a handful of steps, except in a dip so flat that its slope rounds to 0.
// There it would creep a cent at a time, so after this many the interval is halved instead.
const max_newton_steps = 12

// Returns the cheaper point, or on a tie, the first.
fn cheaper(first: Point, second: Point) -> Point {
  if second.cost.total() < first.cost.total() { second } else { first }
}

// Returns where Newton's step from `point` lands, strictly between `low` and `high`. Returns none
// if the step would climb or would leave that interval.
fn newton_step(point: Point, low: Balance, high: Balance) -> Balance? {
  require high - low >= 2

  claim if result is some(target) { low < target < high }

  if point.curvature <= 0.0 { return none }
  landing = F64(point.target) - point.slope / point.curvature
  target = try landing.round().to_int(low, high)

  // A step that rounds to an end tries the cent beside it, so that the interval shrinks.
  target.clamp(low + 1, high - 1)
}

// Returns the bottom of a dip, given a point where the curve falls and a later one where it
// doesn't.
fn bottom_of_dip(model: Model, falling: Point, rising: Point) -> Point {
  require falling.target < rising.target

  claim falling.target <= result.target <= rising.target

  var low = falling, high = rising, latest = falling, steps = 0
  while high.target - low.target >= 2 {
    guess = if steps < max_newton_steps {
      newton_step(latest, low.target, high.target)
    } else {
      none
    }

    latest = model.point_at(guess else (low.target + high.target) / 2)
    if latest.slope < 0.0 { low = latest } else { high = latest }
    steps += 1
  }

  cheaper(low, high)
}

// Whether the slope may cross zero and come back between two points, although it has one sign at
// both. It has to be heading for zero fast enough to get there, and then be moving away again.
fn may_hide_dip(here: Point, next: Point) -> Bool {
  projected_slope = here.slope + here.curvature * F64(next.target - here.target)
  here.slope * next.slope > 0.0
    and here.slope * projected_slope < 0.0
    and next.slope * next.curvature > 0.0
}

// Returns the walk's next point. A shallow dip can be narrower than a stride, so the stride is
// halved for as long as it might clear one.
fn step_up(model: Model, here: Point, ceiling: Balance) -> Point {
  require here.target < ceiling

  claim here.target < result.target <= ceiling

  stride = max(here.target / stride_divisor, 1)
  var next = model.point_at(min(here.target + stride, ceiling))
  while next.target - here.target >= 2 and may_hide_dip(here, next) {
    next = model.point_at((here.target + next.target) / 2)
  }

  next
}

pub fn cheapest_target(model: Model, floor: Balance) -> Balance {
  claim result >= floor
  claim terminates

  // Cash is never held above both the floor and twice the largest outflow.
  claim result == floor or any flow in model.flows { result <= -2 * flow }

  ceiling = model.safe_balance()
  var here = model.point_at(floor), best = here

  // Once the idle cost alone is as much as the best total, no higher target can be cheaper.
  while here.target < ceiling and here.cost.idle < best.cost.total() {
    invariant best.target <= here.target <= max(floor, ceiling)

    next = step_up(model, here, ceiling)
    is_dip = here.slope < 0.0 and next.slope >= 0.0
    best = cheaper(best, if is_dip { bottom_of_dip(model, here, next) } else { next })
    here = next
  }

  best.target
}
