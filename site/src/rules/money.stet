// Writes the digits that a customer typed as an amount of money, as in "50,000".
import ./question { is_digits }

part proofs/money

const zero = ascii_set("0")

// The number that the digits spell, with commas between its thousands.
pub spec fn amount_for(digits: [u8]) -> [u8] { decimal_with_commas(value_of_digits(digits, 10)) }

// The characters that this many digits take with their commas.
pub spec fn room_for_amount(digits: Int) -> Int { digits + (digits - 1) / 3 }

// This works on the text, since 40 digits don't fit an Int.
pub fn as_amount(digits: Str) -> Text {
  proved require is_digits(digits)
  claim result == amount_for(digits)

  // Whoever reads it, reads the number that was typed.
  claim parsed_int(result.bytes.filter(byte => byte != ',')) == parsed_int(digits)

  significant = digits.trim_start_chars(zero)
  proof zeros_add_nothing(digits, digits.size - significant.size)
  proof one_decimal(significant)
  proof decimal_without_commas(value_of_digits(digits, 10))
  if significant.is_empty() { "0" } else { significant.with_commas() }
}
