// Gives each choice in a menu its number.
import ./outline { Choice, Id, Outline }

pub const back = 0
pub const more = 98

pub data Option { key number: Int, choice: Choice }

spec fn has_distinct_pins(choices: [Choice]) -> Bool {
  every i, a in choices {
    every j, b in choices { i == j or a.pin is none or a.pin != b.pin }
  }
}

pub spec fn has_distinct_numbers(options: [Option]) -> Bool {
  every a in options {
    every b in options { a.number != b.number or a.choice.id == b.choice.id }
  }
}

fn is_pinned(number: Int, choices: [Choice]) -> Bool { choices.any(choice => choice.pin == number) }

// A pinned choice has its pin, and the others take the lowest numbers that are left, in order.
fn number_choices(choices: [Choice]) -> List<Option> {
  claim result.map(option => option.choice) == choices
  claim every option in result {
    option.choice.pin is none or option.choice.pin == option.number
  }

  claim every option in result { option.number > back and option.number != more }
  claim if has_distinct_pins(choices) { has_distinct_numbers(result) }

  var options = List<Option>(), next = 1
  for choice in choices {
    // A number that has been given out is either a pin, or is behind `next` and nobody's pin.
    invariant every option in options {
      option.choice.pin == option.number
        or (option.number < next and not is_pinned(option.number, choices))
    }

    if choice.pin is some(pin) {
      options.push(Option { number: pin, choice })
    } else {
      while next == more or is_pinned(next, choices) { next += 1 }
      options.push(Option { number: next, choice })
      next += 1
    }
  }

  options
}

// A menu's options, in the order that the customer sees them.
pub fn options_of(outline: Outline, menu: Id) -> List<Option> {
  claim is_permutation(result.map(option => option.choice), outline.children(menu))
  claim has_distinct_numbers(result)

  number_choices(outline.children(menu)).sorted_by(option => option.number)
}
