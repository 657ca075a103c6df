// The format of a history file, whose lines are like "2026-03-02,-125000".
import time { Date }
import ./money { Flow }

// A spreadsheet may put this at the start of a file.
const byte_order_mark = "\u{feff}"

// Why a line is skipped.
pub table Problem | message: LogLine {
  no_comma        | "expected DATE,CENTS"
  bad_date        | "expected a real date, written as YYYY-MM-DD"
  bad_amount      | "expected a whole number of cents, from -10^15 to 10^15"
  repeated        | "repeats the date and amount of an earlier line"
  day_too_large   | "the day's lines add up to more than 10^15 cents"
}

pub data Entry { date: Date, flow: Flow }

pub fn split_lines(file: [u8]) -> List<[u8]> {
  (file.strip_prefix(byte_order_mark) else file).lines()
}

// The entry that a line spells, if it's a real date, a comma and a signed whole number of cents.
pub spec fn spelled_entry(line: [u8]) -> Entry? {
  comma = try line.find(',')
  date = try time.parsed_date(line[..comma].trim())
  cents = try parsed_int(line[comma + 1..].trim())
  if -money.max_cents <= cents <= money.max_cents { Entry { date, flow: cents } } else { none }
}

pub spec fn is_blank(line: [u8]) -> Bool { line.trim().size == 0 }

pub spec fn is_header(line: [u8]) -> Bool {
  line.find(',') is some(comma)
    and line[..comma].trim().equals_no_case_ascii("date")
    and line[comma + 1..].trim().equals_no_case_ascii("cents")
}

// Takes bytes, so that a line that isn't UTF-8 is just one more bad line.
pub fn parse_entry(line: [u8]) -> Entry {
  claim succeeds == (spelled_entry(line) is not none)
  claim if succeeds { spelled_entry(line) == result }

  (date_cell, some(amount_cell)) = line.cut(',') else fail Problem.no_comma
  date = Date.parse(date_cell.trim()) else fail Problem.bad_date
  amount = amount_cell.trim().to_int() else fail Problem.bad_amount
  flow = Flow.of(amount) else fail Problem.bad_amount
  Entry { date, flow }
}

// Whether a line is blank or is the header, and so isn't meant to hold a flow.
pub fn is_filler(line: [u8]) -> Bool {
  claim result == (is_blank(line) or is_header(line))

  // Nothing that could be a date or an amount is passed over in silence.
  claim if result {
    every byte in line { not byte.is_digit() }
  }

  (first, some(second)) = line.cut(',') else return line.trim().is_empty()
  first.trim().equals_no_case_ascii("date") and second.trim().equals_no_case_ascii("cents")
}
