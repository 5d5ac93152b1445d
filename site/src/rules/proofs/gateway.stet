part of gateway

proof fn later_stages_have_later_numbers(stages: [paging.Stage], first: Int, second: Int) {
  require 0 <= first < stages.size and 0 <= second < stages.size
  claim if first < second {
    stages[..first].sum(pages => pages.size) + stages[first].size
      <= stages[..second].sum(pages => pages.size)
  }

  if first + 1 < second { later_stages_have_later_numbers(stages, first, second - 1) }
}

proof fn names_differ(plan: Plan, a: Position, b: Position) {
  require is_screen(plan, a) and is_screen(plan, b)
  claim key_of(plan, a) != key_of(plan, b) or a == b

  if a.stop != b.stop { return }
  stages = plan.stops[a.stop].stages
  later_stages_have_later_numbers(stages, a.stage, b.stage)
  later_stages_have_later_numbers(stages, b.stage, a.stage)
}

proof fn answer_has_room(
  text: Str,
  asked: Question,
  longest: answer.Answer,
  values: [Value],
  inserts: [Insert],
  language: Language,
) {
  require longest.is_longest_for(asked, inserts)
    and has_ready_labels(asked, inserts)
    and asked.kind != :confirm
  require have_room(values, inserts) and could_answer(text, asked, values, language)
  claim text.char_count() <= longest.text(language).char_count()

  if asked.kind == :digits {
    prove every digits: List<u8> {
      if asked.accepts(digits) {
        read_back_as(digits, asked).char_count() <= longest.text(language).char_count()
      }
    } by {
      money.amount_has_room(digits)
    }

    return
  }

  prove every option in asked.options {
    filled(option.label.shown(language), values).char_count() <= longest.text(language).char_count()
  } by {
    phrase.room_is_enough(option.label.shown(language), values, inserts)
  }
}

proof fn answers_have_room(values: [Value], plan: Plan, at: Position, language: Language) {
  require is_screen(plan, at) and has_ready_answers(plan.stops[at.stop].choice, plan.format.inserts)
  require have_room(values, plan.format.inserts)
  require are_answers_to(values, questions_before(plan, at), language)

  spec answers = repeatable_at(plan.stops[at.stop].longest_answers, at.stage)
  claim have_room(values, with_answers(plan.format.inserts, answers, language))

  (inserts, questions) = (plan.format.inserts, questions_before(plan, at))

  prove every value in values {
    every stage, longest in answers {
      if longest.name == value.name and not value.name.is_empty() {
        value.text.char_count() <= longest.text(language).char_count()
      }
    }
  } by {
    answer_has_room(value.text, questions[stage], longest, values, inserts, language)
  }

  prove every value in values {
    if room_for(value.name, with_answers(inserts, answers, language)) is some(most) {
      value.text.char_count() <= most
    }
  } by {
    answer.room_has_a_source(value.name, inserts, answers, language)
  }
}

proof fn entry_fits(entry: Entry, plan: Plan, at: Position, longest_values: Map<Text, Int>) {
  require entry.matches(plan, at) and are_the_longest(longest_values, plan.format.inserts)
  require screen_in(plan, at) is some(it) and it.can_be_exported()
  require has_ready_answers(plan.stops[at.stop].choice, plan.format.inserts)
  claim entry.fits(plan.format.limit, longest_values, questions_before(plan, at))

  shown = screen_in(plan, at) else return
  answers = repeatable_at(plan.stops[at.stop].longest_answers, at.stage)
  prove paging.is_sound(plan.stops[at.stop].stages[at.stage][at.page], answers, plan.format)
  prove every language: Language {
    every values: List<Value> {
      if are_within(values, longest_values)
          and are_answers_to(values, questions_before(plan, at), language) {
        filled(entry.text(language), values).char_count() <= shown.limit
      }
    }
  } by {
    answers_have_room(values, plan, at, language)
    fits_when_filled(shown, language, values, plan.format.inserts, answers)
  }
}

proof fn template_stays_gsm(template: [u8], inserts: [Insert]) {
  require is_gsm_template(template, inserts)
  claim stays_gsm(template, inserts)

  prove every values: List<Value> {
    if are_gsm_or_forms_of(values, inserts) { is_gsm(filled(template, values)) }
  } by {
    is_gsm_when_filled(template, values, inserts)
  }
}

proof fn entry_is_gsm(entry: Entry, plan: Plan, at: Position) {
  require entry.matches(plan, at) and entry.keeps_the_answer(plan, at)
  require screen_in(plan, at) is some(it) and is_ready(it, plan.format.inserts)
  require has_ready_answers(plan.stops[at.stop].choice, plan.format.inserts)
  claim entry.is_all_gsm(plan.format.inserts)

  inserts = plan.format.inserts

  // The screen's own words come first, and then a Pick one's labels.
  template_stays_gsm(entry.english, inserts)
  template_stays_gsm(entry.swahili, inserts)  // Each language needs the same step.
  labels = entry.options else return
  prove every _, words in labels {
    stays_gsm(words.english, inserts) and stays_gsm(words.swahili, inserts)
  } by {
    template_stays_gsm(words.english, inserts)
    template_stays_gsm(words.swahili, inserts)
  }
}

proof fn no_reply_is_missing(plan: Plan, at: Position, numbers: [Int], replies: Map<Text, Text>) {
  require is_screen(plan, at) and numbers.has(numbering.back)
  require at.page == plan.stops[at.stop].stages[at.stage].size - 1 or numbers.has(numbering.more)
  require every option in plan.stops[at.stop].options { numbers.has(option.number) }
  require if question_at(plan, at) is some(asked) {
    every number: Int { not asked.offers(number) or numbers.has(number) }
  }

  require every number in numbers {
    replies.has("{number}") or after_reply(plan, at, "{number}") is none
  }

  claim every digits: Text {
    after_reply(plan, at, digits) is none
      or replies.has(digits)
      or (question_at(plan, at) is some(asked) and asked.kind == :digits and asked.accepts(digits))
  }

  prove signed_decimal(numbering.back) == "0" and signed_decimal(numbering.more) == "98"
  prove signed_decimal(1) == "1" and signed_decimal(2) == "2"

  asked = question_at(plan, at) else return
  prove if asked.kind == :confirm { numbers.has(1) and numbers.has(2) }
  prove if asked.kind == :pick_one {
    every number in 1..=asked.options.size { numbers.has(number) }
  }
}
