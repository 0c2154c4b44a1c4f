fn opens_cell(row: Str) -> Bool { is_open_after(row, was_open: false) }

test opens_cell {
  "\"ba"                               => true
  "ba\t\""                             => true
  "ba\tv.\t\"to \"\"meet\"\""          => true
  "ba\t \u{a0}\u{200b} \u{feff}\"meet" => true
  "ba\t\"a, b\"\t2\" nail"             => true
  "ba\t2\" nail"                       => false
  "ba\t\"a, b\""                       => false
  "ba\tto \"meet"                      => false
  "ba\t\u{c}\"meet"                    => false
  "ba\t“meet"                          => false
  "ba\t2\" nail\t\"a"                  => false
}

test "a row that closes a cell doesn't open another" {
  expect not is_open_after(each("\"", "a\"", "a\"\t\"b\""), was_open: true)
  expect is_open_after(each("", "a", "\"\"", "a\"\t\"b"), was_open: true)
}

test "bytes that aren't UTF-8 hide no quotation mark" {
  expect is_open_after(concat(["il", [0xe9], "\t\"caf", [0xe9]]), was_open: false)
  expect not is_open_after(concat(["caf", [0xe9], "\""]), was_open: true)
}
