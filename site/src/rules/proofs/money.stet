part of money

proof fn zeros_add_nothing(digits: [u8], zeros: Int) {
  require 0 <= zeros <= digits.size and every at in 0..zeros { digits[at] == '0' }
  claim value_of_digits(digits[zeros..], 10) == value_of_digits(digits, 10)

  decreases digits.size

  if digits.size > 0 {
    zeros_add_nothing(digits[..digits.size - 1], min(zeros, digits.size - 1))
  }
}

proof fn commas_are_counted(number: Int) {
  require number >= 0
  claim decimal_with_commas(number).size == room_for_amount(signed_decimal(number).size)

  decreases number

  if number >= 1000 { commas_are_counted(number / 1000) }
}

proof fn each_byte_is_a_character(text: [u8]) {
  require every byte in text { byte < 128 }
  claim text.char_count() == text.size

  if not text.is_empty() { each_byte_is_a_character(text[..text.size - 1]) }
}

// Only leading zeros make an amount shorter than its room.
pub proof fn amount_has_room(digits: [u8]) {
  require digits.size > 0 and every byte in digits { '0' <= byte <= '9' }
  claim amount_for(digits).char_count() <= room_for_amount(digits.size)
  claim digits[0] == '0' or amount_for(digits).char_count() == room_for_amount(digits.size)

  decreases digits.size

  if digits[0] == '0' and digits.size > 1 {
    zeros_add_nothing(digits, 1)
    amount_has_room(digits[1..])
  } else {
    commas_are_counted(value_of_digits(digits, 10))
    each_byte_is_a_character(amount_for(digits))
  }
}
