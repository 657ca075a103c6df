// An account's history: the entries that have been counted, and each day's net flow.
import time { Date }
import ./gaps
import ./history_format {
  Entry, Problem, is_blank, is_filler, is_header, parse_entry, spelled_entry,
}
import ./model { Flows }
import ./money { Flow }

pub type History {
  pub readonly by_date: Map<Date, Flow>,
  pub readonly counted: Set<Entry>,  // the entries that are in `by_date`, and none that was skipped
  pub readonly shared_dates: Set<Date>,  // the dates that have several counted entries
}
  claim every date: Date { @by_date.has(date) == (entries_on(@counted, date) > 0) }
  claim every date: Date { @shared_dates.has(date) == (entries_on(@counted, date) > 1) }

spec fn entries_on(entries: Set<Entry>, date: Date) -> Int {
  entries.keys().count(entry => entry.date == date)
}

pub fn History.new() -> History {
  claim result.by_date.is_empty() and result.counted.is_empty()

  History { by_date: Map(), counted: Set(), shared_dates: Set() }
}

// A day's net flow once `entry` has been added to it.
spec fn History.total_with(self, entry: Entry) -> Int {
  (@by_date.get(entry.date) else 0) + entry.flow
}

spec fn History.has_room_for(self, entry: Entry) -> Bool {
  -money.max_cents <= @total_with(entry) <= money.max_cents
}

spec fn History.accepts(self, entry: Entry) -> Bool {
  not @counted.has(entry) and @has_room_for(entry)
}

// Whether `after` is `before` with the entry counted, and added to its own day and to no other.
spec fn is_added(before: History, entry: Entry, after: History) -> Bool {
  after.by_date.get(entry.date) is some(flow)
    and flow == before.total_with(entry)
    and every other: Date {
      if other != entry.date { after.by_date.get(other) == before.by_date.get(other) }
    }
    and every other: Entry {
      after.counted.has(other) == (other == entry or before.counted.has(other))
    }
}

// Adds an entry to its day's net flow, unless it has been counted already, as when exports overlap.
pub fn History.add(edit self, entry: Entry) {
  claim succeeds == (old self).accepts(entry)
  claim (fails Problem.repeated) == (old @counted).has(entry)
  claim if succeeds { is_added(old self, entry, self) }

  if @counted.has(entry) { fail Problem.repeated }

  so_far = @by_date.get(entry.date) else 0
  total = Flow.of(so_far + entry.flow) else fail Problem.day_too_large
  if @by_date.has(entry.date) { @shared_dates.add(entry.date) }
  @by_date[entry.date] = total
  @counted.add(entry)
}

pub fn History.add_line(edit self, line: [u8]) {
  // A skipped line changes nothing.
  claim if fails { identical(self, old self) }

  // A line that spells an entry is added, unless it's a repeat or its day is full. Of the other
  // lines, only a blank one or the header isn't refused, and neither changes anything.
  claim match spelled_entry(line) {
    some(entry) => if (old self).accepts(entry) {
      succeeds and is_added(old self, entry, self)
    } else {
      fails
    }
    none => succeeds == (is_blank(line) or is_header(line)) and identical(self, old self)
  }

  if not is_filler(line) { @add(parse_entry(line)) }
}

// What a history comes to, once all of its lines have been read.
pub data Summary {
  flows: Flows,  // each day's net flow, with 0 for a quiet day
  uncounted_dates: Size,
  shared_dates: List<Date>,
}

// The day numbers of the dates that have a counted line.
spec fn History.listed(self) -> [Int] { @by_date.keys().map(date => Int(date.day_number())) }

// Whether `flows` is in order, and has each day once, even if another day has the same flow.
spec fn History.has_flows(self, flows: [Flow]) -> Bool {
  quiet_days = gaps.quiet_days(@listed())
  flows.is_sorted() and flows.size == @by_date.size + quiet_days and every flow: Flow {
    flows.count(given => given == flow)
      == @by_date.entry_list().count(day => day.value == flow)
        + if flow == 0 { quiet_days } else { 0 }
  }
}

// Returns none if no line was counted.
pub fn History.summary(self) -> Summary? {
  claim (result is none) == @by_date.is_empty()
  claim if result is some(summary) {
    @has_flows(summary.flows)
      and summary.uncounted_dates == gaps.uncounted_days(@listed())
      and summary.shared_dates == @shared_dates.keys()
  }

  missing = gaps.find(@by_date.keys().map(date => Int(date.day_number())))

  // They're sorted, so that neither the order of the lines nor which zeros are listed can affect
  // how a sum of floats rounds.
  flows = try Flows.of((@by_date.values() + List.filled(missing.quiet, Flow(0))).sorted())
  Summary { flows, uncounted_dates: missing.uncounted, shared_dates: @shared_dates.keys() }
}

// This is only here for its claim, since a lemma can't call a method that edits.
pub fn listing_a_quiet_date_changes_no_flow(before: History, date: Date) -> Bool {
  proved require gaps.is_quiet(before.listed(), date.day_number())

  claim succeeds and result

  var after = copy before
  after.add(Entry { date, flow: 0 })
  proof zero_replaces_quiet_day(before, date.day_number(), after)
  after.summary()?.flows == before.summary()?.flows
}

proof fn zero_replaces_quiet_day(before: History, day: time.DayNumber, after: History) {
  require gaps.is_quiet(before.listed(), day)
  require after.listed() == before.listed() + [day]
  require after.by_date.values() == before.by_date.values() + [0]

  claim after.summary()?.flows == before.summary()?.flows

  gaps.one_less_is_quiet(before.listed(), day)
  if after.summary() is some(with_zero) and before.summary() is some(without) {
    permutation_sorted(with_zero.flows, without.flows, (a, b) => a < b)
  }
}
