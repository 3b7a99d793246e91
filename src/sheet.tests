fn rows(text: Str) -> List<Text> {
  var found = List<Text>()
  each_row(text, ["a", "b"], (line, cells) => found.push("{line}:{cells.join("|")}"))
  found
}

test "columns are found by name, and empty rows are skipped" {
  expect rows("\u{feff}B, a\r\n1, 2 \r\n,\r\n\"3,\n4\",5\r\n") == ["2:2|1", "4:5|3,\n4"]
}

test "a missing or extra column is refused" {
  expect rows(each("", "a\n", "a,b,may contain\n", "a,A\n")) fails Mistake { line: 1, .. }
}

test "a row is refused if some of its text would be lost" {
  expect rows(
    each("a,b\n1,milk, nuts\n", "a,b\n1\n", "a,b\n1,\"milk\n", "a,b\n1,no\0 nuts\n")
  ) fails Mistake { line: 2, .. }
}
