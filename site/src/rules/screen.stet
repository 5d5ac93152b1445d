// One screen, in both languages. Its words are private, and are only given out if they fit the
// limit.
import ./answer { Answer, are_within_longest, inserts_and, with_answers }
import ./phrase {
  Filling, Insert, Phrase, Value, fill, filled, has_known_length, have_room, room, room_adds_up,
  room_is_enough, room_of_plain_text,
}
import ./words { Language, Words }

part proofs/screen

// A line has one number for both languages. A heading or a message has none.
pub type Line { pub readonly number: Int?, english: Phrase, swahili: Phrase }

spec fn Line.prefix(self) -> [u8] {
  if @number is some(number) { "{number}. " } else { "" }
}

spec fn Line.words(self, language: Language) -> Phrase {
  match language {
    :english => @english
    :swahili => @swahili
  }
}

pub spec fn Line.text(self, language: Language, filling: Filling) -> [u8] {
  @prefix() + @words(language).text(filling)
}

pub spec fn Line.template(self, language: Language) -> [u8] {
  @prefix() + @words(language).template
}

pub spec fn Line.length(self, language: Language) -> Int {
  @prefix().char_count() + @words(language).longest.char_count()
}

// In each language, the line has this number and these words, with room for each `{name}`.
pub spec fn Line.says(self, number: Int?, words: Words, inserts: [Insert]) -> Bool {
  @number == number and every language: Language {
    @words(language).template == words.shown(language)
      and @words(language).longest.char_count() == room(words.shown(language), inserts)
      and @words(language).is_measured == has_known_length(words.shown(language), inserts)
  }
}

pub spec fn Line.has_room_for(self, language: Language, inserts: [Insert]) -> Bool {
  @words(language).is_measured == has_known_length(@words(language).template, inserts)
    and @words(language).longest.char_count() == room(@words(language).template, inserts)
}

// It has no number, and has these words, with room for each value and each of these answers.
pub spec fn Line.repeats(self, words: Words, inserts: [Insert], answers: [Answer]) -> Bool {
  @number is none and every language: Language {
    @words(language).template == words.shown(language)
      and @has_room_for(language, with_answers(inserts, answers, language))
  }
}

pub fn Line.repeating(words: Words, inserts: [Insert], answers: [Answer]) -> Line {
  claim result.repeats(words, inserts, answers)

  Line {
    number: none,
    english: fill(words.shown(:english), inserts_and(inserts, answers, :english)),
    swahili: fill(words.shown(:swahili), inserts_and(inserts, answers, :swahili)),
  }
}

pub fn Line.new(number: Int?, words: Words, inserts: [Insert]) -> Line {
  claim result.says(number, words, inserts)

  Line {
    number,
    english: fill(words.shown(:english), inserts),
    swahili: fill(words.shown(:swahili), inserts),
  }
}

fn Line.phrase(self, language: Language) -> Phrase {
  claim every filling: Filling { result.text(filling) == @text(language, filling) }
  claim result.template == @template(language)

  var phrase = Phrase(if @number is some(number) { "{number}. " } else { "" })
  phrase.add(if language == :english { @english } else { @swahili })
  phrase
}

// Every line is there, whole and in order, with a line break between each and the next.
spec fn is_joined(whole: Phrase, lines: [Line], language: Language) -> Bool {
  whole.template == lines.map(line => line.template(language)).join("\n")
    and whole.is_measured == lines.all(line => line.words(language).is_measured)
    and whole.typical == lines.map(line => line.text(language, :typical)).join("\n")
    and whole.longest == lines.map(line => line.text(language, :longest)).join("\n")
    and whole.longest.char_count()
      == lines.sum(line => line.length(language)) + max(0, lines.size - 1)
}

fn joined(lines: [Line], language: Language) -> Phrase {
  claim is_joined(result, lines, language)

  var whole = Phrase("")
  for index, line in lines {
    invariant is_joined(whole, lines[..index], language)

    if index > 0 { whole.add(Phrase("\n")) }
    whole.add(line.phrase(language))
  }

  whole
}

pub type Screen {
  pub readonly lines: List<Line>,
  english: Phrase,
  swahili: Phrase,
  pub readonly limit: Int,
}
  claim is_joined(@english, @lines, :english) and is_joined(@swahili, @lines, :swahili)

pub fn Screen.new(take lines: List<Line>, limit: Int) -> Screen {
  claim result.lines == old lines and result.limit == limit

  Screen { english: joined(lines, :english), swahili: joined(lines, :swahili), lines, limit }
}

fn Screen.phrase(self, language: Language) -> read Phrase {
  if language == :english { @english } else { @swahili }
}

// Counts the numbers, the line breaks and the longest inserted values.
pub fn Screen.length(self, language: Language) -> Int {
  claim result == @lines.sum(line => line.length(language)) + max(0, @lines.size - 1)

  @phrase(language).longest.char_count()
}

pub fn Screen.fits(self) -> Bool { @length(:english) <= @limit and @length(:swahili) <= @limit }

// A screen that's too long in one language is withheld in both, and is never cut short.
pub fn Screen.text(self, language: Language, filling: Filling) -> Text? {
  claim if result is some(text) { text.char_count() <= @limit }
  claim if result is some(text) {
    text == @lines.map(line => line.text(language, filling)).join("\n")
  }

  claim (result is none) == any either: Language { @length(either) > @limit }

  if not @fits() { return none }
  @phrase(language).text(filling)
}

// Only its first line can repeat an answer.
pub spec fn Screen.has_room_for(self, inserts: [Insert], answers: [Answer]) -> Bool {
  not @lines.is_empty() and every language: Language {
    @lines[0].has_room_for(language, with_answers(inserts, answers, language))
      and every row in 1..@lines.size { @lines[row].has_room_for(language, inserts) }
  }
}

// It has the same lines, but its first is filled with these answers.
pub spec fn Screen.is_refill_of(self, other: Screen, inserts: [Insert], answers: [Answer]) -> Bool {
  @limit == other.limit
    and @lines.size == other.lines.size > 0
    and @lines[1..] == other.lines[1..]
    and @lines[0].number == other.lines[0].number
    and every language: Language {
      @lines[0].words(language).template == other.lines[0].words(language).template
        and @lines[0].has_room_for(language, with_answers(inserts, answers, language))
    }
}

// The same screen, with these answers in place of the longest.
pub fn Screen.repeating(self, inserts: [Insert], answers: [Answer]) -> Screen {
  require not @lines.is_empty()
  claim result.is_refill_of(self, inserts, answers)

  var lines = copy @lines
  lines[0].english = fill(@lines[0].english.template, inserts_and(inserts, answers, :english))
  lines[0].swahili = fill(@lines[0].swahili.template, inserts_and(inserts, answers, :swahili))
  Screen(lines, @limit)
}

pub spec fn Screen.can_be_exported(self) -> Bool {
  every language: Language {
    @length(language) <= @limit and @lines.all(line => line.words(language).is_measured)
  }
}

pub spec fn Screen.unfilled(self, language: Language) -> [u8] {
  @lines.map(line => line.template(language)).join("\n")
}

// Room was kept a line at a time, but a gateway fills in the whole screen at once.
pub proof fn fits_when_filled(
  screen: Screen,
  language: Language,
  values: [Value],
  inserts: [Insert],
  answers: [Answer],
) {
  require screen.can_be_exported() and screen.has_room_for(inserts, answers)
  require every given in answers {
    given.name.is_empty() or every insert in inserts { insert.name != given.name }
  }

  spec all = with_answers(inserts, answers, language)

  require have_room(values, all)

  claim filled(screen.unfilled(language), values).char_count() <= screen.limit

  prove every row in 1..screen.lines.size { screen.lines[row].has_room_for(language, all) } by {
    answer.answers_leave_values_alone(
      screen.lines[row].words(language).template,
      inserts,
      answers,
      language,
    )
  }

  room_of_lines(screen.lines, language, all)
  room_is_enough(screen.unfilled(language), values, all)
}

// The same screen with its values left for the gateway to fill in. It's also withheld if it has a
// value of unknown length.
pub fn Screen.template(self, language: Language) -> Text? {
  claim if result is some(text) { text == @unfilled(language) }

  claim (result is not none) == @can_be_exported()

  if not (@fits() and @english.is_measured and @swahili.is_measured) { return none }
  @phrase(language).template
}

// How many characters someone reads to reach the end of the line that has this number.
pub fn Screen.length_through(self, number: Int, language: Language) -> Int {
  claim @lines.find_where(line => line.number == number) is some(row)
    and result == @lines[..row + 1].sum(line => line.length(language)) + row

  at = @lines.find_where(line => line.number == number) else panic("the screen has no such line")
  joined(@lines[..at + 1], language).longest.char_count()
}
