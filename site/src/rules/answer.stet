// Repeats an answer in later words, as in "Send Ksh {amount}?".
import ./money { amount_for, as_amount, room_for_amount }
import ./phrase { Filling, Insert, fill, is_no_roomier, room, room_for }
import ./question { Question, is_digits }
import ./words { Language }

part proofs/answer

// What goes in place of `{name}`. One whose name is empty goes nowhere.
pub data Answer { name: Text, english: Text, swahili: Text }

pub fn Answer.text(self, language: Language) -> Str {
  if language == :english { @english } else { @swahili }
}

fn Answer.as_insert(self, language: Language) -> Insert {
  Insert { name: @name, typical: @text(language), longest: @text(language) }
}

// Answers are filled in just as values are, but each language has its own.
pub spec fn with_answers(inserts: [Insert], answers: [Answer], language: Language) -> [Insert] {
  inserts + answers.filter(it => not it.name.is_empty()).map(it => it.as_insert(language))
}

pub fn inserts_and(inserts: [Insert], answers: [Answer], language: Language) -> List<Insert> {
  claim result == with_answers(inserts, answers, language)

  inserts + answers.filter(it => not it.name.is_empty()).map(it => it.as_insert(language))
}

// How the answer to a Digits question is written wherever it's repeated.
pub spec fn read_back_as(digits: [u8], asked: Question) -> [u8] {
  if asked.is_amount { amount_for(digits) } else { digits }
}

spec fn room_for_digits(asked: Question) -> Int {
  if asked.is_amount { room_for_amount(asked.most) } else { asked.most }
}

// It takes Most digits and an amount's commas, or as much as the longest label in each language
// with values at their longest.
pub spec fn Answer.is_longest_for(self, asked: Question, inserts: [Insert]) -> Bool {
  @name == asked.answer_name() and every language: Language {
    match asked.kind {
      :digits => @text(language).char_count() == room_for_digits(asked)
      :pick_one => is_longest_label(@text(language), asked, language, inserts)
      :confirm => @text(language).is_empty()
    }
  }
}

spec fn is_longest_label(
  text: Str,
  asked: Question,
  language: Language,
  inserts: [Insert],
) -> Bool {
  (every option in asked.options {
    room(option.label.shown(language), inserts) <= text.char_count()
  })
    and (text.is_empty() or any option in asked.options {
      room(option.label.shown(language), inserts) == text.char_count()
    })
}

fn longest_label(asked: Question, language: Language, inserts: [Insert]) -> Text {
  claim is_longest_label(result, asked, language, inserts)

  var longest = ""
  for option in asked.options {
    label = fill(option.label.shown(language), inserts).longest
    if label.char_count() > longest.char_count() { longest = label }
  }

  longest
}

fn read_back(digits: Str, asked: Question) -> Text {
  proved require is_digits(digits)
  claim result == read_back_as(digits, asked)
  claim if digits.size <= asked.most { result.char_count() <= room_for_digits(asked) }
  claim if digits.size == asked.most and digits[0] != '0' {
    result.char_count() == room_for_digits(asked)
  }

  proof money.amount_has_room(digits)
  if asked.is_amount { as_amount(digits) } else { digits }
}

pub fn longest_answer(asked: Question, inserts: [Insert]) -> Answer {
  claim result.is_longest_for(asked, inserts)

  (english, swahili) = match asked.kind {
    :digits => {
      nines = read_back("9".repeat(asked.most), asked)
      (nines, nines)
    }
    :pick_one => (longest_label(asked, :english, inserts), longest_label(asked, :swahili, inserts))
    :confirm => (Text(""), Text(""))
  }

  Answer { name: asked.answer_name(), english, swahili }
}

// It's the digits that were sent or their amount, or the picked label with its values filled in.
pub spec fn Answer.is_given_by(
  self,
  reply: Str,
  asked: Question,
  inserts: [Insert],
  filling: Filling,
) -> Bool {
  @name == asked.answer_name() and every language: Language {
    match asked.kind {
      :digits => @text(language) == read_back_as(reply, asked)
      :pick_one => any at, option in asked.options {
        reply == "{at + 1}"
          and @text(language) == fill(option.label.shown(language), inserts).text(filling)
      }
      :confirm => @text(language).is_empty()
    }
  }
}

pub spec fn Answer.is_within(self, longest: Answer) -> Bool {
  @name == longest.name and every language: Language {
    @text(language).char_count() <= longest.text(language).char_count()
  }
}

pub spec fn are_within_longest(answers: [Answer], longest: [Answer]) -> Bool {
  answers.size == longest.size and every at, given in answers { given.is_within(longest[at]) }
}

pub fn given_answer(reply: Str, asked: Question, inserts: [Insert], filling: Filling) -> Answer {
  require asked.takes(reply)
  claim result.is_given_by(reply, asked, inserts, filling)
  claim every longest: Answer {
    if longest.is_longest_for(asked, inserts) { result.is_within(longest) }
  }

  name = asked.answer_name()
  match asked.kind {
    :digits => Answer { name, english: read_back(reply, asked), swahili: read_back(reply, asked) }
    :pick_one => {
      label = asked.picked(reply) else panic("it takes this reply")
      Answer {
        name,
        english: fill(label.shown(:english), inserts).text(filling),
        swahili: fill(label.shown(:swahili), inserts).text(filling),
      }
    }
    :confirm => Answer { name, english: "", swahili: "" }
  }
}

// The answers that a stage's words may repeat. The cancelling message, which comes last, has none.
pub fn repeatable_at(answers: [Answer], stage: Int) -> [Answer] {
  if 0 <= stage <= answers.size { answers[..stage] } else { [] }
}
