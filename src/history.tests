import ./gaps { Gaps }

fn history_of(lines: [Str]) -> History {
  var history = History.new()
  for line in lines { history.add_line(line) }
  history
}

fn History.flows(self) -> List<Flow> { @summary()?.flows else [] }

fn flows_of(lines: [Str]) -> List<Flow> { history_of(lines).flows() }

fn gaps_of(lines: [Str]) -> Gaps {
  history = history_of(lines)
  summary = history.summary() else panic("a line was counted")
  Gaps { quiet: summary.flows.size - history.by_date.size, uncounted: summary.uncounted_dates }
}

test "a line is a date and a signed amount of cents" {
  expect flows_of(["2026-03-02,-125000", "2026-03-03,+7", " 2026-03-04 , 0 "]) == [-125000, 0, 7]
}

test "blank lines and the header hold no flow" {
  expect flows_of(["date,cents", "", " \t", "Date,Cents"]).is_empty()
}

test "the header's cells may have spaces around them, like any others" {
  expect flows_of(["date, cents", " Date\t,Cents "]).is_empty()
}

test "a line that's only like the header is refused" {
  expect flows_of([each("date", "date cents")]) fails Problem.no_comma
  expect flows_of([
    each(",", "date,5", "date,dollars", "day,cents", "date,cents,note"),
  ]) fails Problem.bad_date
}

test "lines with the same date are one day" {
  expect flows_of(["2026-03-02,-500", "2026-03-01,9", "2026-03-02,200"]) == [-300, 9]
}

test "days with the same flow each count, and so does one whose lines cancel" {
  expect flows_of(["2026-03-02,-5", "2026-03-03,-5", "2026-03-04,8", "2026-03-04,-8"])
    == [-5, -5, 0]
}

test "a line with the date and amount of a counted one is a repeat, however it's written" {
  (first, again) = each(("-500", "-500"), ("-500", " -0500 "), ("7", "+7"), ("0", "0"), ("0", "-0"))
  expect flows_of([
    "2026-03-02,{first}",
    "2026-03-02,90",
    "2026-03-03,1",
    " 2026-03-02 ,{again}",
  ]) fails Problem.repeated
}

test "a line that only matches its day's total isn't a repeat" {
  expect flows_of(["2026-03-02,-5", "2026-03-02,-7", "2026-03-02,-12"]) == [-24]
}

test "a repeat is called one even if its day has no room for it" {
  line = "2026-03-02,-1000000000000000"
  expect flows_of([line, line]) fails Problem.repeated
}

test "a line that was skipped doesn't make its copy a repeat" {
  var history = History.new()
  history.add_line("2026-03-02,-1000000000000000")
  expect history.add_line("2026-03-02,-1") fails Problem.day_too_large
  history.add_line("2026-03-02,1000000000000000")
  history.add_line("2026-03-02,-1")
  expect history.flows() == [-1]
}

test "a run of up to four missing dates is quiet days, and none of a longer run is" {
  expect flows_of(["2026-03-01,-5", "2026-03-03,7"]) == [-5, 0, 7]
  expect flows_of(["2026-03-06,7", "2026-03-01,-5"]) == [-5, 0, 0, 0, 0, 7]
  expect flows_of(["2026-03-01,-5", "2026-03-07,7"]) == [-5, 7]
}

test "a date whose lines come to 0 ends a run like any other" {
  expect gaps_of(["2026-03-01,5", "2026-03-06,8", "2026-03-06,-8", "2026-03-11,0"])
    == Gaps { quiet: 8 }
}

test "missing dates are counted by the calendar" {
  expect gaps_of(["2028-02-25,1", "2028-03-02,1"]) == Gaps { uncounted: 5 }
  expect gaps_of(["2100-02-25,1", "2100-03-02,1"]) == Gaps { quiet: 4 }
  expect gaps_of(["1969-12-30,1", "1970-01-02,1"]) == Gaps { quiet: 2 }
  expect gaps_of(["9999-12-31,1", "0000-01-01,1"]) == Gaps { uncounted: 3_652_423 }
}

test "a line needs a comma" {
  expect flows_of([each("2026-03-02", "-500", "2026-03-02 -500")]) fails Problem.no_comma
}

test "a line needs a real date" {
  date = each("", "2026-02-29", "2026-13-01", "2026-3-2", "02/03/2026", "2026-03-02T00:00")
  expect flows_of(["{date},5"]) fails Problem.bad_date
}

test "an amount that isn't whole cents is never guessed at" {
  amount =
    each("", "-", "12.50", "12.00", "1,250", "1_250", "1e3", "$5", "(5)", "--5", "5-", "0x10")
  expect flows_of(["2026-03-02,{amount}"]) fails Problem.bad_amount
}

test "an amount beyond the limit is refused" {
  amount = each("1000000000000001", "-1000000000000001", "99999999999999999999")
  expect flows_of(["2026-03-02,{amount}"]) fails Problem.bad_amount
}

test "a day's total can't pass the limit either" {
  expect flows_of(["2026-03-02,-1000000000000000", "2026-03-02,-1"]) fails Problem.day_too_large
}

test "a damaged line is skipped or read, and never panics" (position: u8, byte: u8) {
  var line = copy "2026-03-02,-125000".bytes, history = History.new()
  line[Int(position) % line.size] = byte
  history.add_line(line) catch _ {
    expect history.flows().is_empty()
    return
  }

  expect history.flows().size == 1
}

// The dates and amounts are few, so that lines often repeat or fill a day, and runs of every length
// up to five and beyond are common.
type Day = Int where 1 <= it <= 20
type Choice = Int where 0 <= it <= 5
type Drawn = List<(Day, Choice)> where it.size <= 12

const amounts = ["0", "-7", "7", "-1000000000000000", "1000000000000000", "12.50"]

fn line_on(day: Day, amount: Str) -> Text { "2026-03-{day.zero_pad(2)},{amount}" }

fn drawn_lines(drawn: Drawn) -> List<Text> {
  drawn.map(((day, choice)) => line_on(day, amounts[choice]))
}

// Returns the history, and the positions of the lines that were skipped.
fn read_skipping(lines: [Text]) -> (History, List<Int>) {
  var history = History.new(), skipped = List<Int>()
  for at, line in lines {
    history.add_line(line) catch _ { skipped.push(at) }
  }

  (history, skipped)
}

test "a copy of a counted line at the end changes no flow" (drawn: Drawn) {
  lines = drawn_lines(drawn)
  (history, skipped) = read_skipping(lines)
  for at, line in lines {
    if not skipped.has(at) {
      expect read_skipping(lines + [line]).0.flows() == history.flows()
    }
  }
}

test "listing a quiet date with 0 changes no flow, wherever the line goes" (drawn: Drawn) {
  lines = drawn_lines(drawn)
  history = read_skipping(lines).0
  listed = history.by_date.keys().map(date => date.day)
  for day in 1..=20 {
    before = listed.filter(other => other <= day).max() else continue
    after = listed.filter(other => other >= day).min() else continue
    if not 2 <= after - before <= 5 { continue }

    for at in 0..=lines.size {
      with_zero = lines[..at] + [line_on(day, "0")] + lines[at..]
      expect read_skipping(with_zero).0.flows() == history.flows()
    }
  }
}

test "the flows are just as they would be without a skipped line" (drawn: Drawn) {
  lines = drawn_lines(drawn)
  (history, skipped) = read_skipping(lines)
  for at in skipped {
    expect read_skipping(lines[..at] + lines[at + 1..]).0.flows() == history.flows()
  }
}

test "a date is shared just when several of its lines were counted" (drawn: Drawn) {
  (history, skipped) = read_skipping(drawn_lines(drawn))
  var counts = [0; 21]
  for at, (day, _) in drawn {
    if not skipped.has(at) { counts[day] += 1 }
  }

  shared_days = history.shared_dates.keys().map(date => date.day)
  for day, count in counts { expect shared_days.any(other => other == day) == (count > 1) }
}

test "a line that its day has no room for doesn't share the date" {
  (history, skipped) = read_skipping(["2026-03-02,-1000000000000000", "2026-03-02,-1"])
  expect skipped == [1] and history.shared_dates.is_empty()
}
