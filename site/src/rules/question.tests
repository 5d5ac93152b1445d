test "Digits takes just the lengths from Fewest to Most, and never a lone 0" {
  amount = Question { fewest: 2, most: 6 }
  expect amount.takes(each("00", "98", "123456"))
  expect not amount.takes(each("", "5", "1234567", "1 2", "+12", "١٢"))
  expect Question {}.takes("9".repeat(40)) and not Question {}.takes(each("0", "9".repeat(41)))
}

expect Question { fewest: 1, usual: 1, most: 1 }.lengths() == "1 digit"
