// An account's history of daily net flows, read from lines such as "2026-03-02,-125000".
import time { Date }
import ./money { Flow }

// Why a line is skipped.
pub table Problem | message: LogLine {
  no_comma        | "expected DATE,CENTS"
  bad_date        | "expected a real date, written as YYYY-MM-DD"
  bad_amount      | "expected a whole number of cents, from -10^15 to 10^15"
  day_too_large   | "the day's lines add up to more than 10^15 cents"
}

pub data Entry { date: Date, flow: Flow }

pub type History { pub readonly by_date: Map<Date, Flow> }

// Takes bytes, so that a line that isn't UTF-8 is just one more bad line.
pub fn parse_entry(line: [u8]) -> Entry {
  (date_cell, some(amount_cell)) = line.cut(',') else fail Problem.no_comma
  date = Date.parse(date_cell.trim()) else fail Problem.bad_date
  amount = amount_cell.trim().to_int() else fail Problem.bad_amount
  flow = Flow.of(amount) else fail Problem.bad_amount
  Entry { date, flow }
}

// Whether a line is blank or is the header, and so isn't meant to hold a flow.
pub fn is_filler(line: [u8]) -> Bool {
  (first, some(second)) = line.cut(',') else return line.trim().is_empty()
  first.trim().equals_no_case_ascii("date") and second.trim().equals_no_case_ascii("cents")
}

pub fn History.new() -> History { History { by_date: Map() } }

// Adds an entry to its day's net flow.
pub fn History.add(edit self, entry: Entry) {
  spec total = (old @by_date.get(entry.date) else 0) + entry.flow
  claim succeeds == (-money.max_cents <= total <= money.max_cents)
  claim if succeeds { @by_date.get(entry.date) is some(flow) and flow == total }
  claim every other: Date {
    if other != entry.date { @by_date.get(other) == (old @by_date).get(other) }
  }

  so_far = @by_date.get(entry.date) else 0
  @by_date[entry.date] = Flow.of(so_far + entry.flow) else fail Problem.day_too_large
}

pub fn History.add_line(edit self, line: [u8]) {
  // A skipped line changes nothing.
  claim if fails { identical(self, old self) }

  if not is_filler(line) { @add(parse_entry(line)) }
}

// Returns each day's net flow. They're sorted, so that the order of the lines can't affect how
// a sum of floats rounds.
pub fn History.flows(self) -> List<Flow> { @by_date.values().sorted() }
