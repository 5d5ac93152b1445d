part of gateway

proof fn names_differ(plan: Plan, a: Position, b: Position) {
  require is_screen(plan, a) and is_screen(plan, b)
  claim key_of(plan, a) != key_of(plan, b) or a == b
}

proof fn entry_fits(entry: Entry, plan: Plan, at: Position, longest_values: Map<Text, Int>) {
  require entry.matches(plan, at) and are_the_longest(longest_values, plan.format.inserts)
  require screen_in(plan, at) is some(it) and it.can_be_exported()
  claim entry.fits(plan.format.limit, longest_values)

  shown = screen_in(plan, at) else return
  prove every values: List<Value> {
    if are_within(values, longest_values) {
      filled(entry.english, values).char_count() <= shown.limit
        and filled(entry.swahili, values).char_count() <= shown.limit
    }
  } by {
    fits_when_filled(shown, :english, values, plan.format.inserts)
    fits_when_filled(shown, :swahili, values, plan.format.inserts)
  }
}

proof fn entry_is_gsm(entry: Entry, plan: Plan, at: Position) {
  require entry.matches(plan, at)
  require screen_in(plan, at) is some(it) and is_ready(it, plan.format.inserts)
  claim entry.is_all_gsm(plan.format.inserts)

  prove every values: List<Value> {
    if are_forms_of(values, plan.format.inserts) {
      is_gsm(filled(entry.english, values)) and is_gsm(filled(entry.swahili, values))
    }
  } by {
    is_gsm_when_filled(entry.english, values, plan.format.inserts)

    // The same goes for the other language.
    is_gsm_when_filled(entry.swahili, values, plan.format.inserts)
  }
}

proof fn no_reply_is_missing(plan: Plan, at: Position, numbers: [Int], replies: Map<Text, Text>) {
  require is_screen(plan, at) and numbers.has(numbering.back)
  require plan.stops[at.stop].choice.kind == :service or numbers.has(numbering.more)
  require every option in plan.stops[at.stop].options { numbers.has(option.number) }
  require every number in numbers {
    replies.has("{number}") or after_reply(plan, at, "{number}") is none
  }

  claim every digits: Text {
    after_reply(plan, at, digits) is none
      or replies.has(digits)
      or (plan.stops[at.stop].choice.kind == :service and is_answer(digits))
  }

  prove signed_decimal(numbering.back) == "0" and signed_decimal(numbering.more) == "98"
}
