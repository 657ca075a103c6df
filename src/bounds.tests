// Looks for a cheaper balance among all the cents that there are. It shares only the pricing with
// the search, and uses no slopes, strides or ceiling.
import ./accounts { Schedule, Tier }
import ./model { Model }
import ./money { Balance, Cents, max_cents }

// The figure in rule 3 of NOTES.md, as a share of the cost.
pub const noticeable = 0.0001

// A deeper tier may have a lower fee. Returns a schedule that charges what those drops come to.
fn drops_in(overdraft: Schedule) -> Schedule {
  var tiers = List<Tier>(), dropped = 0, last_fee = 0
  for tier in overdraft.tiers {
    dropped += max(last_fee - tier.fee_cents, 0)
    last_fee = tier.fee_cents
    if dropped > 0 { tiers.push(Tier { ..tier, fee_cents: Cents(dropped) }) }
  }

  Schedule { tiers }
}

// Returns a balance from `floor` up that costs less than `limit`, if there's any.
//
// A higher balance never has less idle cost, and never more fees once the drops are added back. So
// the two ends of a range bound every cent in it, and only a range that might hold one is split.
pub fn balance_under(model: Model, floor: Balance, limit: F64) -> Balance? {
  drops = Model { ..model, overdraft: drops_in(model.overdraft) }
  var ranges: List<(Balance, Balance)> = [(floor, 2 * max_cents)]
  while ranges.pop() is some((low, high)) {
    fees = model.cost_at(high).fees - (drops.cost_at(low).fees - drops.cost_at(high).fees)
    if max(fees, 0.0) + money.daily_rate(model.rate) * F64(low) >= limit { continue }
    if low == high { return low }

    middle = (low + high) / 2
    ranges.push((middle + 1, high))
    ranges.push((low, middle))
  }

  none
}
