test "any date and flow read back" (date: Date, flow: Flow) {
  expect parse_entry("{date},{flow}") == Entry { date, flow }
}

test "lines end in LF or CR LF, and only the file's first byte-order mark is dropped" {
  lines = split_lines("\u{feff}a\r\n\u{feff}b\nc\rd").map(line => line.utf8_lossy())
  expect lines == ["a", "\u{feff}b", "c\rd"]
}
