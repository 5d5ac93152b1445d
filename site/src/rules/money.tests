test "an amount has no leading zeros, and has commas between threes from the right" {
  (typed, written) = each(
    ("7", "7"),
    ("999", "999"),
    ("1000", "1,000"),
    ("50000", "50,000"),
    ("100000", "100,000"),
    ("1234567", "1,234,567"),
    ("000500", "500"),
    ("0001000", "1,000"),
    ("00", "0"),
  )
  expect as_amount(typed) == written
}

test "an amount may have all of 40 digits" {
  expect as_amount("1234567890".repeat(4))
    == "1,234,567,890,123,456,789,012,345,678,901,234,567,890"
  expect as_amount("0".repeat(40)) == "0" and as_amount("0".repeat(39) + "1") == "1"
}
