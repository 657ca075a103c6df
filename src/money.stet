// Amounts of money, and rates of interest.

// Costs are worked out in floats, which can't tell one cent from the next much above twice this.
pub const max_cents = 1_000_000_000_000_000

// An amount that the treasurer gives: a floor, a fee or the depth of an overdraft.
pub type Cents = Int where 0 <= it <= max_cents

// A day's net flow in cents, which is negative if more went out than came in.
pub type Flow = Int where -max_cents <= it <= max_cents

// A yearly rate of interest. At a negative one, more idle cash would always be cheaper and no
// target would be best. The upper limit keeps every cost within 64 bits.
pub type Percent = Decimal(6) where 0 <= it <= 10_000

// A balance to leave in an account, in cents. It may have to be above the largest outflow.
pub type Balance = Int where 0 <= it <= 2 * max_cents

const days_per_year = 365.0

// Returns the share of a balance that a day's interest comes to.
pub fn daily_rate(yearly: Percent) -> F64 { F64(yearly) / 100.0 / days_per_year }

// A daily cost as it's reported, in dollars. A day's interest is often less than a cent.
pub type DailyDollars = Decimal(4)

pub fn to_daily_dollars(cents: F64) -> DailyDollars {
  DailyDollars.units((cents * 100.0).round().to_int() else panic("the inputs' limits bound a cost"))
}

type Dollars = Decimal(2)

pub fn dollars_text(cents: Balance) -> Text { Dollars.units(cents).text().with_commas() }
