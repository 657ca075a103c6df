// An account's history: the entries that have been counted, and each day's net flow.
import time { Date }
import ./history_format {
  Entry, Problem, is_blank, is_filler, is_header, parse_entry, spelled_entry,
}
import ./money { Flow }

// The longest run of missing dates that's taken to be quiet: a weekend with a holiday on each side.
pub const max_quiet_run = 4

pub type History {
  pub readonly by_date: Map<Date, Flow>,
  pub readonly counted: Set<Entry>,  // the entries that are in `by_date`, and none that was skipped
  pub readonly shared_dates: Set<Date>,  // the dates that have several counted entries
}
  claim every date: Date { @by_date.has(date) == (entries_on(@counted, date) > 0) }
  claim every date: Date { @shared_dates.has(date) == (entries_on(@counted, date) > 1) }

spec fn entries_on(entries: Set<Entry>, date: Date) -> Int {
  entries.keys().count(entry => entry.date == date)
}

pub fn History.new() -> History {
  claim result.by_date.is_empty() and result.counted.is_empty()

  History { by_date: Map(), counted: Set(), shared_dates: Set() }
}

// A day's net flow once `entry` has been added to it.
spec fn History.total_with(self, entry: Entry) -> Int {
  (@by_date.get(entry.date) else 0) + entry.flow
}

spec fn History.has_room_for(self, entry: Entry) -> Bool {
  -money.max_cents <= @total_with(entry) <= money.max_cents
}

spec fn History.accepts(self, entry: Entry) -> Bool {
  not @counted.has(entry) and @has_room_for(entry)
}

// Whether `after` is `before` with the entry counted, and added to its own day and to no other.
spec fn is_added(before: History, entry: Entry, after: History) -> Bool {
  after.by_date.get(entry.date) is some(flow)
    and flow == before.total_with(entry)
    and every other: Date {
      if other != entry.date { after.by_date.get(other) == before.by_date.get(other) }
    }
    and every other: Entry {
      after.counted.has(other) == (other == entry or before.counted.has(other))
    }
}

// Adds an entry to its day's net flow, unless it has been counted already, as when exports overlap.
pub fn History.add(edit self, entry: Entry) {
  claim succeeds == (old self).accepts(entry)
  claim (fails Problem.repeated) == (old @counted).has(entry)
  claim if succeeds { is_added(old self, entry, self) }

  // Listing a quiet date with 0 changes nothing that's priced.
  spec lists_quiet_date = entry.flow == 0 and is_quiet((old self).listed(), entry.date.day_number())
  claim if lists_quiet_date { @flows() == (old self).flows() }

  if @counted.has(entry) { fail Problem.repeated }

  so_far = @by_date.get(entry.date) else 0
  total = Flow.of(so_far + entry.flow) else fail Problem.day_too_large
  if @by_date.has(entry.date) { @shared_dates.add(entry.date) }
  @by_date[entry.date] = total
  @counted.add(entry)
  proof if lists_quiet_date {
    zero_replaces_quiet_day(old self, entry.date.day_number(), self)
  }
}

pub fn History.add_line(edit self, line: [u8]) {
  // A skipped line changes nothing.
  claim if fails { identical(self, old self) }

  // A line that spells an entry is added, unless it's a repeat or its day is full. Of the other
  // lines, only a blank one or the header isn't refused, and neither changes anything.
  claim match spelled_entry(line) {
    some(entry) => if (old self).accepts(entry) {
      succeeds and is_added(old self, entry, self)
    } else {
      fails
    }
    none => succeeds == (is_blank(line) or is_header(line)) and identical(self, old self)
  }

  if not is_filler(line) { @add(parse_entry(line)) }
}

// How many dates between a history's first and last have no counted line. Those in short runs are
// quiet days. A long run may be lost records or a mistyped year, and zeros there would make the
// account look safe.
pub data Gaps { quiet: Size = 0, uncounted: Size = 0 }

// The day numbers of the dates that have a counted line.
spec fn History.listed(self) -> [Int] { @by_date.keys().map(date => Int(date.day_number())) }

// Whether `day` is missing from a run that has at most four days, with a listed day on each side.
spec fn is_quiet(listed: [Int], day: Int) -> Bool {
  not listed.has(day) and any before in listed {
    any after in listed { before < day < after and after - before - 1 <= 4 }
  }
}

spec fn is_uncounted(listed: [Int], day: Int) -> Bool {
  not listed.has(day)
    and not is_quiet(listed, day)
    and listed.any(before => before < day)
    and listed.any(after => day < after)
}

// The day numbers of 0000-01-01 and of the day after 9999-12-31.
const calendar_start = -719_528
const calendar_end = 2_932_897

spec fn quiet_before(listed: [Int], end: Int) -> Int {
  range_list(calendar_start, end).count(day => is_quiet(listed, day))
}

spec fn uncounted_before(listed: [Int], end: Int) -> Int {
  range_list(calendar_start, end).count(day => is_uncounted(listed, day))
}

// Nothing is quiet or uncounted up to the first listed day, or after the last.
proof fn outside_counts(listed: [Int], from: Int, to: Int) {
  require calendar_start <= from <= to
  require listed.all(day => day >= to - 1) or listed.all(day => day < from)
  decreases to - from

  claim quiet_before(listed, to) == quiet_before(listed, from)
  claim uncounted_before(listed, to) == uncounted_before(listed, from)

  if from < to { outside_counts(listed, from, to - 1) }
}

// The days between two neighbors are all quiet, or all uncounted.
proof fn run_counts(listed: [Int], before: Int, after: Int, to: Int) {
  require calendar_start <= before < to <= after + 1
  require before < after and listed.has(before) and listed.has(after)
  require every day in listed { day <= before or after <= day }
  decreases to - before

  spec passed = min(to, after) - before - 1
  spec is_short = after - before - 1 <= 4
  claim quiet_before(listed, to)
    == quiet_before(listed, before + 1) + if is_short { passed } else { 0 }
  claim uncounted_before(listed, to)
    == uncounted_before(listed, before + 1) + if is_short { 0 } else { passed }

  if before + 1 < to { run_counts(listed, before, after, to - 1) }
}

// No two dates share a day number, so a run's length is never negative.
proof fn days_are_distinct(history: History) { claim history.listed().all_distinct(day => day) }

pub fn History.gaps(self) -> Gaps {
  spec listed = @listed()
  claim result.quiet == quiet_before(listed, calendar_end)
  claim result.uncounted == uncounted_before(listed, calendar_end)

  days = @by_date.keys().map(date => Int(date.day_number())).sorted()
  proof days_are_distinct(self)
  proof outside_counts(
    listed,
    calendar_start,
    if days.is_empty() { calendar_end } else { days[0] + 1 },
  )
  var gaps = Gaps {}
  for i in 1..days.size {
    invariant if days.size > 0 { gaps.quiet == quiet_before(listed, days[i - 1] + 1) }
    invariant if days.size > 0 { gaps.uncounted == uncounted_before(listed, days[i - 1] + 1) }

    proof run_counts(listed, days[i - 1], days[i], days[i] + 1)
    missing = days[i] - days[i - 1] - 1
    if missing <= max_quiet_run { gaps.quiet += missing } else { gaps.uncounted += missing }
  }

  proof if days.last() is some(last) { outside_counts(listed, last + 1, calendar_end) }
  gaps
}

// Returns each day's net flow, with 0 for a quiet day. They're sorted, so that neither the order of
// the lines nor which zeros are listed can affect how a sum of floats rounds.
pub fn History.flows(self) -> List<Flow> {
  // Each day is given once, even if another day has the same flow.
  spec quiet_days = @gaps().quiet
  claim result.size == @by_date.size + quiet_days
  claim every flow: Flow {
    result.count(given => given == flow)
      == @by_date.entry_list().count(day => day.value == flow)
        + if flow == 0 { quiet_days } else { 0 }
  }

  claim result.is_sorted()

  (@by_date.values() + List.filled(@gaps().quiet, Flow(0))).sorted()
}

// Listing a quiet day splits a short run into shorter ones, so every other day is as quiet as it
// was.
proof fn one_less_is_quiet(listed: [Int], day: Int) {
  require calendar_start <= day < calendar_end and is_quiet(listed, day)

  claim quiet_before(listed + [day], calendar_end) == quiet_before(listed, calendar_end) - 1

  count_differs_at(
    range_list(calendar_start, calendar_end),
    day - calendar_start,
    other => is_quiet(listed, other),
    other => is_quiet(listed + [day], other),
  )
}

proof fn zero_replaces_quiet_day(before: History, day: time.DayNumber, after: History) {
  require is_quiet(before.listed(), day)
  require after.listed() == before.listed() + [day]
  require after.by_date.values() == before.by_date.values() + [0]

  claim after.flows() == before.flows()

  one_less_is_quiet(before.listed(), day)
  permutation_sorted(after.flows(), before.flows(), (a, b) => a < b)
}
