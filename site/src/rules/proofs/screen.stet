part of screen

proof fn room_of_line(line: Line, language: Language, inserts: [Insert]) {
  require line.has_room_for(language, inserts) and line.words(language).is_measured
  claim has_known_length(line.template(language), inserts)
  claim room(line.template(language), inserts) == line.length(language)

  room_of_plain_text(line.prefix(), inserts)
  room_adds_up(line.prefix(), line.words(language).template, inserts)
}

proof fn room_of_lines(lines: [Line], language: Language, inserts: [Insert]) {
  require every line in lines {
    line.has_room_for(language, inserts) and line.words(language).is_measured
  }

  spec whole = lines.map(line => line.template(language)).join("\n")
  claim has_known_length(whole, inserts)
  claim room(whole, inserts) == lines.sum(line => line.length(language)) + max(0, lines.size - 1)

  bottom = lines.last() else return
  room_of_line(bottom, language, inserts)
  if lines.size == 1 { return }

  above = lines[..lines.size - 1].map(line => line.template(language)).join("\n")
  room_of_lines(lines[..lines.size - 1], language, inserts)
  room_of_plain_text("\n", inserts)
  room_adds_up(above, "\n", inserts)
  room_adds_up(above + "\n", bottom.template(language), inserts)
}

pub proof fn shorter_answers_fit(
  screen: Screen,
  shown: Screen,
  inserts: [Insert],
  answers: [Answer],
  longest: [Answer],
) {
  require screen.has_room_for(inserts, longest) and shown.is_refill_of(screen, inserts, answers)
  require are_within_longest(answers, longest)
  claim if screen.fits() { shown.fits() }

  prove every language: Language { shown.length(language) <= screen.length(language) } by {
    answer.shorter_answers_take_less(
      screen.lines[0].words(language).template,
      inserts,
      answers,
      longest,
      language,
    )
  }
}
