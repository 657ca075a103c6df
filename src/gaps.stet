// Finds the dates that a history leaves out.
part gaps_proof

// The longest run of missing dates that's taken to be quiet: a weekend with a holiday on each side.
pub const max_quiet_run = 4

// How many dates between a history's first and last have no counted line. Those in short runs are
// quiet days. A long run may be lost records or a mistyped year, and zeros there would make the
// account look safe.
pub data Gaps { quiet: Size = 0, uncounted: Size = 0 }

// `listed` has the day numbers of the dates that have a counted line, in any order.
pub fn find(listed: [Int]) -> Gaps {
  proved require listed.all_distinct(day => day)
  proved require every day in listed { calendar_start <= day < calendar_end }

  claim result.quiet == quiet_days(listed) and result.uncounted == uncounted_days(listed)

  days = listed.sorted()
  var gaps = Gaps {}
  for i in 1..days.size {
    invariant if days.size > 0 { gaps.quiet == quiet_before(listed, days[i - 1] + 1) }
    invariant if days.size > 0 { gaps.uncounted == uncounted_before(listed, days[i - 1] + 1) }

    proof run_counts(listed, days[i - 1], days[i], days[i] + 1)
    missing = days[i] - days[i - 1] - 1
    if missing <= max_quiet_run { gaps.quiet += missing } else { gaps.uncounted += missing }
  }

  proof if days.last() is some(last) { outside_counts(listed, last + 1, calendar_end) }
  gaps
}
