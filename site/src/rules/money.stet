// Writes the digits that a customer typed as an amount of money, as in "50,000".

const zero = ascii_set("0")

// This works on the text, since 40 digits don't fit an Int.
pub fn as_amount(digits: Str) -> Text {
  significant = digits.trim_start_chars(zero)
  if significant.is_empty() { "0" } else { significant.with_commas() }
}
