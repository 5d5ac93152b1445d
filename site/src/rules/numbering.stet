// Gives each choice in a menu its number.
import ./outline { Choice, Id, Outline, Slot }

pub const back = 0
pub const more = 98

pub data Option { key number: Int, choice: Choice }

spec fn has_distinct_pins(choices: [Choice]) -> Bool {
  every i, a in choices {
    every j, b in choices { i == j or a.pin is none or a.pin != b.pin }
  }
}

pub spec fn has_distinct_numbers(options: [Option]) -> Bool {
  every a in options {
    every b in options { a.number != b.number or a.choice.id == b.choice.id }
  }
}

// The lowest number, from this one up, that's neither a pin nor More.
spec fn first_free(slots: [Slot], from: Int) -> Int {
  decreases more + 1 - from

  is_taken = from == more or (from < more and slots.any(slot => slot.pin == from))
  if is_taken { first_free(slots, from + 1) } else { from }
}

// The number of the last unpinned choice before this position, or 0 if there's none.
spec fn last_given(slots: [Slot], at: Int) -> Int {
  previous = slots.get(at - 1) else return 0
  earlier = last_given(slots, at - 1)
  if previous.pin is none { first_free(slots, earlier + 1) } else { earlier }
}

spec fn number_at(slots: [Slot], at: Int) -> Int {
  if slots.get(at)?.pin is some(pin) { pin } else { first_free(slots, last_given(slots, at) + 1) }
}

// In a menu with these slots, this choice has this number. No word or limit comes into it.
pub spec fn is_numbered(slots: [Slot], id: Id, number: Int) -> Bool {
  opaque

  any at, slot in slots { slot.id == id and number_at(slots, at) == number }
}

pub spec fn slots_in(outline: Outline, menu: Id) -> [Slot] {
  outline.choices.filter(choice => choice.parent == menu).map(choice => choice.slot())
}

fn is_pinned(number: Int, choices: [Choice]) -> Bool { choices.any(choice => choice.pin == number) }

// A pinned choice has its pin, and the others take the lowest numbers that are left, in order.
fn number_choices(choices: [Choice]) -> List<Option> {
  claim result.map(option => option.choice) == choices
  claim every option in result {
    option.choice.pin is none or option.choice.pin == option.number
  }

  claim every option in result { option.number > back and option.number != more }
  claim if has_distinct_pins(choices) { has_distinct_numbers(result) }
  spec slots = choices.map(choice => choice.slot())
  claim every at, option in result { option.number == number_at(slots, at) }

  var options = List<Option>(), next = 1
  for done, choice in choices {
    invariant next == last_given(slots, done) + 1

    // A number that has been given out is either a pin, or is behind `next` and nobody's pin.
    invariant every option in options {
      option.choice.pin == option.number
        or (option.number < next and not is_pinned(option.number, choices))
    }

    if choice.pin is some(pin) {
      options.push(Option { number: pin, choice })
    } else {
      while next == more or is_pinned(next, choices) { next += 1 }
      options.push(Option { number: next, choice })
      next += 1
    }
  }

  options
}

// A menu's options, in the order that the customer sees them.
pub fn options_of(outline: Outline, menu: Id) -> List<Option> {
  claim is_permutation(result.map(option => option.choice), outline.children(menu))
  claim has_distinct_numbers(result)
  claim every option in result {
    is_numbered(slots_in(outline, menu), option.choice.id, option.number)
  }

  claim every at in 1..result.size { result[at - 1].number <= result[at].number }

  number_choices(outline.children(menu)).sorted_by(option => option.number)
}
