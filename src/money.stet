// Amounts of money, and yearly rates of interest and of overdrafts.

// Costs are worked out in floats, which can't tell one cent from the next much above twice this.
pub const max_cents = 1_000_000_000_000_000

// An amount that the treasurer gives: a floor, a fee or the depth of an overdraft.
pub type Cents = Int where 0 <= it <= max_cents

// A day's net flow in cents, which is negative if more went out than came in.
pub type Flow = Int where -max_cents <= it <= max_cents

// A yearly rate of interest. At a negative one, more idle cash would always be cheaper and no
// target would be best. The upper limit keeps every cost within 64 bits.
pub type Percent = Decimal(6) where 0 <= it <= 10_000

pub const max_step = 100_000_000

// Targets are rounded to a multiple of this many cents.
pub type Step = Int where 1 <= it <= max_step

// A balance to leave in an account, in cents. It may have to be above the largest outflow, and then
// be rounded up.
pub type Balance = Int where 0 <= it <= 2 * max_cents + max_step

const days_per_year = 365

// Returns the share of a balance that a day's interest comes to.
pub fn daily_rate(yearly: Percent) -> F64 { F64(yearly) / 100.0 / F64(days_per_year) }

// How many days a year are expected to end below zero, as it's reported and as it's limited.
pub type Overdrafts = Decimal(2) where 0 <= it <= 365

// Returns the yearly rate of `expected` overdrafts in so many days, with halves rounded up. The
// division comes last, so that a half such as 365 / 200 is exact.
pub fn to_yearly_overdrafts(expected: F64, days: Size) -> Overdrafts {
  require days > 0

  claim if expected == 0.0 { result == 0 }

  hundredths = expected * F64(100 * days_per_year) / F64(days)
  Overdrafts.units(hundredths.round().to_int() else panic("a day overdraws at most once"))
}

// A daily cost as it's reported, in dollars. A day's interest is often less than a cent.
pub type DailyDollars = Decimal(4)

pub fn to_daily_dollars(cents: F64) -> DailyDollars {
  DailyDollars.units((cents * 100.0).round().to_int() else panic("the inputs' limits bound a cost"))
}

// Returns what a daily cost comes to in a year, in cents, with halves rounded up.
pub fn to_yearly_cents(daily: DailyDollars) -> Int {
  require daily >= 0

  claim result == (365 * daily.units + 50) / 100

  daily.units.mul_div(days_per_year, 100, :half_up) else panic("the inputs' limits bound a cost")
}

// Takes an i128, since a sum over many accounts may not fit in an Int.
pub fn dollars_text(cents: i128) -> Text {
  require cents >= 0

  "{cents / 100}.{Int(cents % 100).zero_pad(2)}".with_commas()
}
