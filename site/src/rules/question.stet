// Something that a service asks for, and the replies that answer it.
import json { Json }
import ./words { Words }

pub type DigitCount = Int where 1 <= it <= 40, "Enter from 1 to 40 digits."

// The id only lets the editor follow an option as it moves. Its number is its place in the list.
pub data Pick { key id: Int, label: Words = Words {} }

// 98 is kept for More.
pub const most_options = 97
pub type Picks = List<Pick> where it.size <= most_options

pub const yes = 1
pub const no = 2

pub table QuestionKind | title: Str {
  digits               | "Digits"
  pick_one             | "Pick one"
  confirm              | "Confirm"
}

// `usual` is how many digits people usually answer with, which is for timing. What its kind doesn't
// use is kept, in case the kind changes back.
pub data Question {
  prompt: Words = Words {},
  kind: QuestionKind = :digits,
  usual: DigitCount = 4,
  fewest: DigitCount = 1,
  most: DigitCount = 40,
  options: Picks = [],
  name: Text = "",
  is_amount: Bool = false,
} where fewest <= usual <= most

// Saved designs keep the name that this field had at first.
pub Question is Json { usual as "digits" }

pub spec fn is_answer(digits: [u8]) -> Bool {
  digits.size > 0 and digits != "0" and every byte in digits { '0' <= byte <= '9' }
}

pub fn is_digits(text: Str) -> Bool {
  not text.is_empty() and text.bytes.all(byte => byte.is_digit())
}

// This reply leads on to the next question.
pub spec fn Question.accepts(self, reply: [u8]) -> Bool {
  match @kind {
    :digits => is_answer(reply) and @fewest <= reply.size <= @most
    :pick_one => any number in 1..=@options.size { reply == "{number}" }
    :confirm => reply == "1"
  }
}

// The label that this number is printed beside.
pub fn Question.picked(self, reply: Str) -> read Words? {
  claim every at, option in @options { reply != "{at + 1}" or result == option.label }
  claim result is none or any number in 1..=@options.size { reply == "{number}" }

  for at, option in @options {
    if reply == "{at + 1}" { return option.label }
  }

  none
}

pub fn Question.takes(self, reply: Str) -> Bool {
  claim result == @accepts(reply)

  match @kind {
    :digits => is_digits(reply) and reply != "0" and @fewest <= reply.size <= @most
    :pick_one => @picked(reply) is not none
    :confirm => reply == "{yes}"
  }
}

// Amount of money never changes which replies a question takes.
pub proof fn amounts_take_the_same_replies(asked: Question, is_amount: Bool, reply: Str) {
  spec switched = Question { ..asked, is_amount }
  claim switched.takes(reply) == asked.takes(reply)
  claim switched.is_declined_by(reply) == asked.is_declined_by(reply)
}

pub fn Question.can_be_answered(self) -> Bool { @kind != :pick_one or not @options.is_empty() }

pub fn Question.is_declined_by(self, reply: Str) -> Bool { @kind == :confirm and reply == "{no}" }

// Its screens print this number, and not as More or Back.
pub spec fn Question.offers(self, number: Int) -> Bool {
  match @kind {
    :digits => false
    :pick_one => 1 <= number <= @options.size
    :confirm => number == yes or number == no
  }
}

pub fn Question.numbers(self) -> List<Int> {
  claim every number: Int { result.has(number) == @offers(number) }

  match @kind {
    :digits => []
    :pick_one => List.filled_by(@options.size, at => at + 1)
    :confirm => [yes, no]
  }
}

// What its answer is called in `{name}`, or "" if it can't be repeated.
pub fn Question.answer_name(self) -> Str {
  if @kind == :confirm { "" } else { @name.trim() }
}

// Its options' labels, if a customer sees them.
pub fn Question.labels(self) -> List<Words> {
  if @kind == :pick_one { @options.map(option => option.label) } else { [] }
}

pub fn Question.has_distinct_options(self) -> Bool {
  Set.of(@options.map(option => option.id)).size == @options.size
}

pub fn Question.add_option(edit self) {
  require @options.size < most_options

  var id = 1
  while @options.any(option => option.id == id) { id += 1 }
  @options.push(Pick { id })
}

// They take the same replies, whatever their words.
pub fn Question.asks_like(self, other: Question) -> Bool {
  @kind == other.kind
    and @fewest == other.fewest
    and @most == other.most
    and @options.size == other.options.size
}

// Returns none if the usual length would be outside the others.
pub fn Question.with_lengths(
  self,
  fewest: DigitCount,
  usual: DigitCount,
  most: DigitCount,
) -> Question? {
  if fewest <= usual <= most { Question { ..self, fewest, usual, most } } else { none }
}

// As in "2 to 6 digits".
pub fn Question.lengths(self) -> Text {
  if @fewest == @most { @most.with_noun("digit", "digits") } else { "{@fewest} to {@most} digits" }
}

pub fn answer_names(questions: [Question]) -> List<Text> {
  questions.map(question => Text(question.answer_name())).filter(name => not name.is_empty())
}
