// One screen, in both languages. Its words are private, and are only given out if they fit the
// limit.
import ./phrase { Filling, Insert, Phrase, fill }
import ./words { Language, Words }

// A line has one number for both languages. A heading or a message has none.
pub type Line { pub readonly number: Int?, english: Phrase, swahili: Phrase }

pub fn Line.new(number: Int?, words: Words, inserts: [Insert]) -> Line {
  Line {
    number,
    english: fill(words.shown(:english), inserts),
    swahili: fill(words.shown(:swahili), inserts),
  }
}

fn Line.phrase(self, language: Language) -> Phrase {
  claim if @number is some(number) {
    every filling: Filling { result.text(filling).starts_with("{number}. ") }
  }

  var phrase = Phrase(if @number is some(number) { "{number}. " } else { "" })
  phrase.add(if language == :english { @english } else { @swahili })
  phrase
}

fn joined(lines: [Line], language: Language) -> Phrase {
  var whole = Phrase("")
  for index, line in lines {
    if index > 0 { whole.add(Phrase("\n")) }
    whole.add(line.phrase(language))
  }

  whole
}

pub type Screen {
  pub readonly lines: List<Line>,
  english: Phrase,
  swahili: Phrase,
  pub readonly limit: Int,
}

pub fn Screen.new(take lines: List<Line>, limit: Int) -> Screen {
  Screen { english: joined(lines, :english), swahili: joined(lines, :swahili), lines, limit }
}

fn Screen.phrase(self, language: Language) -> read Phrase {
  if language == :english { @english } else { @swahili }
}

// Counts the numbers, the line breaks and the longest inserted values.
pub fn Screen.length(self, language: Language) -> Int { @phrase(language).longest.char_count() }

pub fn Screen.fits(self) -> Bool { @length(:english) <= @limit and @length(:swahili) <= @limit }

// A screen that's too long in one language is withheld in both, and is never cut short.
pub fn Screen.text(self, language: Language, filling: Filling) -> Text? {
  claim if result is some(text) { text.char_count() <= @limit }
  claim (result is none) == any either: Language { @length(either) > @limit }

  if not @fits() { return none }
  @phrase(language).text(filling)
}

// The same screen with its values left for the gateway to fill in.
pub fn Screen.template(self, language: Language) -> Text? {
  claim (result is none) == any either: Language { @length(either) > @limit }

  if @fits() { @phrase(language).template } else { none }
}

// How many characters someone reads to reach the end of the line that has this number.
pub fn Screen.length_through(self, number: Int, language: Language) -> Int {
  at = @lines.find_where(line => line.number == number) else panic("the screen has no such line")
  joined(@lines[..at + 1], language).longest.char_count()
}
