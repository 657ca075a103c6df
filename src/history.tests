fn flows_of(lines: [Str]) -> List<Flow> {
  var history = History.new()
  for line in lines { history.add_line(line) }
  history.flows()
}

test "a line is a date and a signed amount of cents" {
  expect flows_of(["2026-03-02,-125000", "2026-03-03,+7", " 2026-03-04 , 0 "]) == [-125000, 0, 7]
}

test "any date and flow read back" (date: Date, flow: Flow) {
  expect parse_entry("{date},{flow}") == Entry { date, flow }
}

test "blank lines and the header hold no flow" {
  expect flows_of(["date,cents", "", " \t", "Date,Cents"]).is_empty()
}

test "the header's cells may have spaces around them, like any others" {
  expect flows_of(["date, cents", " Date\t,Cents "]).is_empty()
}

test "a line that's only like the header is refused" {
  expect flows_of([each("date", "date cents")]) fails Problem.no_comma
  expect flows_of([
    each(",", "date,5", "date,dollars", "day,cents", "date,cents,note"),
  ]) fails Problem.bad_date
}

test "lines with the same date are one day" {
  expect flows_of(["2026-03-02,-500", "2026-03-01,9", "2026-03-02,200"]) == [-300, 9]
}

test "days with the same flow each count, and so does one whose lines cancel" {
  expect flows_of(["2026-03-02,-5", "2026-03-03,-5", "2026-03-04,8", "2026-03-04,-8"])
    == [-5, -5, 0]
}

test "a line with the date and amount of a counted one is a repeat, however it's written" {
  (first, again) = each(("-500", "-500"), ("-500", " -0500 "), ("7", "+7"), ("0", "0"), ("0", "-0"))
  expect flows_of([
    "2026-03-02,{first}",
    "2026-03-02,90",
    "2026-03-03,1",
    " 2026-03-02 ,{again}",
  ]) fails Problem.repeated
}

test "a line that only matches its day's total isn't a repeat" {
  expect flows_of(["2026-03-02,-5", "2026-03-02,-7", "2026-03-02,-12"]) == [-24]
}

test "a repeat is called one even if its day has no room for it" {
  line = "2026-03-02,-1000000000000000"
  expect flows_of([line, line]) fails Problem.repeated
}

test "a line that was skipped doesn't make its copy a repeat" {
  var history = History.new()
  history.add_line("2026-03-02,-1000000000000000")
  expect history.add_line("2026-03-02,-1") fails Problem.day_too_large
  history.add_line("2026-03-02,1000000000000000")
  history.add_line("2026-03-02,-1")
  expect history.flows() == [-1]
}

test "a line needs a comma" {
  expect flows_of([each("2026-03-02", "-500", "2026-03-02 -500")]) fails Problem.no_comma
}

test "a line needs a real date" {
  date = each("", "2026-02-29", "2026-13-01", "2026-3-2", "02/03/2026", "2026-03-02T00:00")
  expect flows_of(["{date},5"]) fails Problem.bad_date
}

test "an amount that isn't whole cents is never guessed at" {
  amount =
    each("", "-", "12.50", "12.00", "1,250", "1_250", "1e3", "$5", "(5)", "--5", "5-", "0x10")
  expect flows_of(["2026-03-02,{amount}"]) fails Problem.bad_amount
}

test "an amount beyond the limit is refused" {
  amount = each("1000000000000001", "-1000000000000001", "99999999999999999999")
  expect flows_of(["2026-03-02,{amount}"]) fails Problem.bad_amount
}

test "a day's total can't pass the limit either" {
  expect flows_of(["2026-03-02,-1000000000000000", "2026-03-02,-1"]) fails Problem.day_too_large
}

test "a damaged line is skipped or read, and never panics" (position: u8, byte: u8) {
  var line = copy "2026-03-02,-125000".bytes, history = History.new()
  line[Int(position) % line.size] = byte
  history.add_line(line) catch _ {
    expect history.flows().is_empty()
    return
  }

  expect history.flows().size == 1
}
