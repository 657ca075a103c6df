// What quiet and uncounted days are, one day at a time, and the lemmas about counting them.
//
// These say 4 and not `max_quiet_run` on purpose. The 4 is the rule's own figure, so a slip in the
// constant fails the proof, and doesn't change the code and its check together.
part of gaps

// Whether `day` is missing from a run that has at most four days, with a listed day on each side.
pub spec fn is_quiet(listed: [Int], day: Int) -> Bool {
  not listed.has(day) and any before in listed {
    any after in listed { before < day < after and after - before - 1 <= 4 }
  }
}

spec fn is_uncounted(listed: [Int], day: Int) -> Bool {
  not listed.has(day)
    and not is_quiet(listed, day)
    and listed.any(before => before < day)
    and listed.any(after => day < after)
}

// The day numbers of 0000-01-01 and of the day after 9999-12-31.
const calendar_start = -719_528
const calendar_end = 2_932_897

spec fn quiet_before(listed: [Int], end: Int) -> Int {
  range_list(calendar_start, end).count(day => is_quiet(listed, day))
}

spec fn uncounted_before(listed: [Int], end: Int) -> Int {
  range_list(calendar_start, end).count(day => is_uncounted(listed, day))
}

pub spec fn quiet_days(listed: [Int]) -> Int { quiet_before(listed, calendar_end) }

pub spec fn uncounted_days(listed: [Int]) -> Int { uncounted_before(listed, calendar_end) }

// Nothing is quiet or uncounted up to the first listed day, or after the last.
proof fn outside_counts(listed: [Int], from: Int, to: Int) {
  require calendar_start <= from <= to
  require listed.all(day => day >= to - 1) or listed.all(day => day < from)
  decreases to - from

  claim quiet_before(listed, to) == quiet_before(listed, from)
  claim uncounted_before(listed, to) == uncounted_before(listed, from)

  if from < to { outside_counts(listed, from, to - 1) }
}

// The days between two neighbors are all quiet, or all uncounted.
proof fn run_counts(listed: [Int], before: Int, after: Int, to: Int) {
  require calendar_start <= before < to <= after + 1
  require before < after and listed.has(before) and listed.has(after)
  require every day in listed { day <= before or after <= day }
  decreases to - before

  spec passed = min(to, after) - before - 1
  spec is_short = after - before - 1 <= 4
  claim quiet_before(listed, to)
    == quiet_before(listed, before + 1) + if is_short { passed } else { 0 }
  claim uncounted_before(listed, to)
    == uncounted_before(listed, before + 1) + if is_short { 0 } else { passed }

  if before + 1 < to { run_counts(listed, before, after, to - 1) }
}

// Listing a quiet day splits a short run into shorter ones, so every other day is as quiet as it
// was.
pub proof fn one_less_is_quiet(listed: [Int], day: Int) {
  require calendar_start <= day < calendar_end and is_quiet(listed, day)

  claim quiet_days(listed + [day]) == quiet_days(listed) - 1

  count_differs_at(
    range_list(calendar_start, calendar_end),
    day - calendar_start,
    other => is_quiet(listed, other),
    other => is_quiet(listed + [day], other),
  )
}
