part of answer

pub proof fn answer_is_among(inserts: [Insert], answers: [Answer], language: Language, at: Int) {
  require 0 <= at < answers.size and not answers[at].name.is_empty()
  claim room_for(answers[at].name, with_answers(inserts, answers, language)) is some(most)
    and answers[at].text(language).char_count() <= most

  prove answers.filter(it => not it.name.is_empty()).has(answers[at])
}

// The room for a name is that of a value or an answer that has it.
pub proof fn room_has_a_source(
  name: [u8],
  inserts: [Insert],
  answers: [Answer],
  language: Language,
) {
  spec all = room_for(name, with_answers(inserts, answers, language))
  claim if room_for(name, inserts) is some(least) { all is some(most) and least <= most }
  claim all == room_for(name, inserts) or any given in answers {
    not name.is_empty() and given.name == name and all == given.text(language).char_count()
  }

  prove every insert in inserts { with_answers(inserts, answers, language).has(insert) }
}

proof fn name_takes_no_more(
  name: [u8],
  inserts: [Insert],
  answers: [Answer],
  longest: [Answer],
  language: Language,
) {
  require are_within_longest(answers, longest)
  claim is_no_roomier(
    name,
    with_answers(inserts, answers, language),
    with_answers(inserts, longest, language),
  )

  prove every at, given in answers {
    if given.name == name and not name.is_empty() {
      room_for(name, with_answers(inserts, answers, language)) is not none
        and room_for(name, with_answers(inserts, longest, language)) is some(most)
        and given.text(language).char_count() <= most
    }
  } by {
    answer_is_among(inserts, longest, language, at)
  }
}

pub proof fn shorter_answers_take_less(
  template: [u8],
  inserts: [Insert],
  answers: [Answer],
  longest: [Answer],
  language: Language,
) {
  require are_within_longest(answers, longest)

  spec few = with_answers(inserts, answers, language)
  spec many = with_answers(inserts, longest, language)
  claim room(template, few) <= room(template, many)

  prove every part in template.parts('{') { is_no_roomier(part.cut('}').0, few, many) } by {
    name_takes_no_more(part.cut('}').0, inserts, answers, longest, language)
  }

  phrase.less_room_takes_less(template, few, many)
}

pub proof fn answers_leave_values_alone(
  template: [u8],
  inserts: [Insert],
  answers: [Answer],
  language: Language,
) {
  require phrase.has_known_length(template, inserts)
  require every given in answers {
    given.name.is_empty() or every insert in inserts { insert.name != given.name }
  }

  spec all = with_answers(inserts, answers, language)
  claim phrase.has_known_length(template, all) and room(template, all) == room(template, inserts)

  prove every part in template.parts('{')[1..] {
    room_for(part.cut('}').0, all) == room_for(part.cut('}').0, inserts)
  }
}
