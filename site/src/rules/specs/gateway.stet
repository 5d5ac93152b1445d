// What the export's claims mean. None of it runs.
part of gateway

// A choice's id, and the screen's number among all of that choice's.
spec fn key_of(plan: Plan, at: Position) -> [u8] {
  stages = plan.stops.get(at.stop)?.stages else []
  passed = stages[..at.stage.clamp(0, stages.size)].sum(pages => pages.size)
  signed_decimal(at.stop) + "." + signed_decimal(passed + at.page + 1)
}

spec fn is_name_of(name: Text?, plan: Plan, at: Position?) -> Bool {
  if name is some(text) { at is some(place) and text == key_of(plan, place) } else { at is none }
}

spec fn screen_in(plan: Plan, at: Position) -> Screen? { page_in(plan, at)?.screen }

// The screen that a gateway goes on to.
spec fn Entry.next(self, digits: Text) -> Text? {
  if @replies.has(digits) {
    @replies.get(digits)
  } else if is_answer(digits)
      and @fewest is some(low)
      and @most is some(high)
      and low <= digits.size <= high {
    @answer
  } else {
    none
  }
}

// It has the handset's lines, and whatever is sent, it goes where the handset does. No typed answer
// is listed as a reply, since a gateway would follow that and not keep it.
spec fn Entry.matches(self, plan: Plan, at: Position) -> Bool {
  opaque

  screen_in(plan, at) is some(shown)
    and @english == shown.unfilled(:english)
    and @swahili == shown.unfilled(:swahili)
    and (every digits: Text {
      is_name_of(@next(digits), plan, after_reply(plan, at, digits))
    })
    and (@answer is none or every digits, _ in @replies { not is_answer(digits) })
}

spec fn are_labels_of(labels: Map<Text, Words>, asked: Question) -> Bool {
  (every at, _ in asked.options { labels.has("{at + 1}") }) and every digits, words in labels {
    any at, option in asked.options {
      digits == "{at + 1}"
        and words.english == option.label.shown(:english)
        and words.swahili == option.label.shown(:swahili)
    }
  }
}

// It has its question's name, and says whether the answer is an amount. A Pick one has each label
// under the number that picks it.
spec fn Entry.keeps_the_answer(self, plan: Plan, at: Position) -> Bool {
  opaque

  asked =
    question_at(plan, at) else return @name is none and @is_amount is none and @options is none
  (if asked.answer_name().is_empty() { @name is none } else { @name == asked.answer_name() })
    and (if asked.kind == :digits and asked.is_amount {
      @is_amount == true
    } else {
      @is_amount is none
    })
    and (@options is not none) == (asked.kind == :pick_one)
    and (if @options is some(labels) { are_labels_of(labels, asked) })
}

// A value whose name isn't listed may be of any length.
spec fn are_within(values: [Value], longest_values: Map<Text, Int>) -> Bool {
  every value in values {
    if longest_values.get(value.name) is some(most) { value.text.char_count() <= most }
  }
}

// It's digits that the question accepts, as they're read back, or one of its labels with these
// values filled in.
spec fn could_answer(text: Str, asked: Question, values: [Value], language: Language) -> Bool {
  if asked.kind == :digits {
    return any digits: List<u8> {
      asked.accepts(digits) and text == read_back_as(digits, asked)
    }
  }

  any option in asked.options { text == filled(option.label.shown(language), values) }
}

// Each value that has the name of one of these questions is an answer to it.
spec fn are_answers_to(values: [Value], questions: [Question], language: Language) -> Bool {
  every value in values {
    every asked in questions {
      value.name.is_empty()
        or value.name != asked.answer_name()
        or could_answer(value.text, asked, values, language)
    }
  }
}

spec fn Entry.text(self, language: Language) -> [u8] {
  if language == :english { @english } else { @swahili }
}

spec fn Entry.fits(self, limit: Int, longest_values: Map<Text, Int>, earlier: [Question]) -> Bool {
  opaque

  every language: Language {
    every values: List<Value> {
      if are_within(values, longest_values) and are_answers_to(values, earlier, language) {
        filled(@text(language), values).char_count() <= limit
      }
    }
  }
}

spec fn all_fit(
  screens: Map<Text, Entry>,
  limit: Int,
  longest_values: Map<Text, Int>,
  plan: Plan,
) -> Bool {
  every name, entry in screens {
    any at: Position {
      is_screen(plan, at)
        and name == key_of(plan, at)
        and entry.fits(limit, longest_values, questions_before(plan, at))
    }
  }
}

spec fn stays_gsm(template: [u8], inserts: [Insert]) -> Bool {
  opaque

  every values: List<Value> {
    if are_gsm_or_forms_of(values, inserts) { is_gsm(filled(template, values)) }
  }
}

// Its labels are covered too, so an answer that's made from one is in the alphabet.
spec fn Entry.is_all_gsm(self, inserts: [Insert]) -> Bool {
  opaque

  stays_gsm(@english, inserts)
    and stays_gsm(@swahili, inserts)
    and if @options is some(labels) {
      every _, words in labels {
        stays_gsm(words.english, inserts) and stays_gsm(words.swahili, inserts)
      }
    }
}

spec fn Script.is_all_gsm(self, inserts: [Insert]) -> Bool {
  every _, entry in @screens { entry.is_all_gsm(inserts) }
}

spec fn has_entry_for(screens: Map<Text, Entry>, plan: Plan, at: Position) -> Bool {
  any name, entry in screens {
    name == key_of(plan, at) and entry.matches(plan, at) and entry.keeps_the_answer(plan, at)
  }
}

spec fn Script.runs_like(self, plan: Plan) -> Bool {
  @start == key_of(plan, session.start) and every at: Position {
    if is_screen(plan, at) { has_entry_for(@screens, plan, at) }
  }
}

spec fn are_the_longest(longest_values: Map<Text, Int>, inserts: [Insert]) -> Bool {
  every name: Text { longest_values.get(name) == room_for(name, inserts) }
}

// It fits, the length of each value is known, and it has no costly character.
spec fn is_ready(shown: Screen, inserts: [Insert]) -> Bool {
  shown.can_be_exported()
    and is_gsm_template(shown.unfilled(:english), inserts)
    and is_gsm_template(shown.unfilled(:swahili), inserts)
}

// No answer has the name of a value, or of another of its service's answers.
spec fn has_clear_names(questions: [Question], inserts: [Insert]) -> Bool {
  every at, asked in questions {
    asked.answer_name().is_empty()
      or ((every insert in inserts { insert.name != asked.answer_name() })
        and every earlier in 0..at { questions[earlier].answer_name() != asked.answer_name() })
  }
}

// A label is also sent by itself, when it's repeated.
spec fn has_ready_labels(asked: Question, inserts: [Insert]) -> Bool {
  asked.kind != :pick_one or every option in asked.options {
    every language: Language {
      has_known_length(option.label.shown(language), inserts)
        and is_gsm_template(option.label.shown(language), inserts)
    }
  }
}

spec fn has_ready_answers(choice: Choice, inserts: [Insert]) -> Bool {
  opaque

  choice.kind == :menu
    or (has_clear_names(choice.content.questions, inserts)
      and every asked in choice.content.questions { has_ready_labels(asked, inserts) })
}

spec fn can_export(plan: Plan) -> Bool {
  (every _, stop in plan.stops { has_ready_answers(stop.choice, plan.format.inserts) })
    and every at: Position {
      if screen_in(plan, at) is some(shown) { is_ready(shown, plan.format.inserts) }
    }
}

spec fn Script.is_for(self, code: Str, format: Format) -> Bool {
  @code == code and @limit == format.limit and are_the_longest(@longest_values, format.inserts)
}

// On each exported screen, the number that's printed beside a label has a reply to that choice.
pub proof fn printed_number_leads_to_its_choice(entry: Entry, plan: Plan, at: Position, row: Int) {
  require is_screen(plan, at)
    and entry.matches(plan, at)
    and plan.stops[at.stop].choice.kind == :menu

  spec page = plan.stops[at.stop].stages[at.stage][at.page]

  require 0 <= row < page.items.size

  spec item = page.items[row]
  claim any option in plan.stops[at.stop].options {
    item.choice == option.choice.id
      and page.screen.lines.get(row + 1) is some(line)
      and line.says(option.number, option.choice.content.label, plan.format.inserts)
      and is_name_of(entry.next("{option.number}"), plan, Position { stop: option.choice.id })
  }

  prove plan.stops[at.stop].options.map(item_for).has(item)
  option = plan.stops[at.stop].options.first_where(it => item_for(it) == item) else return
  session.number_opens_its_choice(plan, at, option)
}
