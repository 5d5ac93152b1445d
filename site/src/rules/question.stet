// Something that a service asks for, and the replies that answer it.
import ./words { Words }

pub type Digits = Int where 1 <= it <= 40, "Enter from 1 to 40 digits."

pub const yes = 1
pub const no = 2

pub table QuestionKind | title: Str {
  digits               | "Digits"
  confirm              | "Confirm"
}

// `digits` is how many people usually answer with, which is for timing. What its kind doesn't use
// is kept, in case the kind changes back.
pub data Question {
  prompt: Words = Words {},
  kind: QuestionKind = :digits,
  digits: Digits = 4,
  fewest: Digits = 1,
  most: Digits = 40,
} where fewest <= digits <= most

pub spec fn is_answer(digits: [u8]) -> Bool {
  digits.size > 0 and digits != "0" and every byte in digits { '0' <= byte <= '9' }
}

pub fn is_digits(text: Str) -> Bool {
  not text.is_empty() and text.bytes.all(byte => byte.is_digit())
}

// This reply leads on to the next question.
pub spec fn Question.accepts(self, reply: [u8]) -> Bool {
  match @kind {
    :digits => is_answer(reply) and @fewest <= reply.size <= @most
    :confirm => reply == "1"
  }
}

pub fn Question.takes(self, reply: Str) -> Bool {
  claim result == @accepts(reply)

  match @kind {
    :digits => is_digits(reply) and reply != "0" and @fewest <= reply.size <= @most
    :confirm => reply == "{yes}"
  }
}

pub fn Question.is_declined_by(self, reply: Str) -> Bool { @kind == :confirm and reply == "{no}" }

// The numbers that its screens offer, apart from More and Back.
pub fn Question.numbers(self) -> List<Int> {
  match @kind {
    :digits => []
    :confirm => [yes, no]
  }
}

// They take the same replies, whatever their words.
pub fn Question.asks_like(self, other: Question) -> Bool {
  @kind == other.kind and @fewest == other.fewest and @most == other.most
}

// Returns none if the usual length would be outside the others.
pub fn Question.with_lengths(self, fewest: Digits, usual: Digits, most: Digits) -> Question? {
  if fewest <= usual <= most { Question { ..self, fewest, digits: usual, most } } else { none }
}

// As in "2 to 6 digits".
pub fn Question.lengths(self) -> Text {
  if @fewest == @most { @most.with_noun("digit", "digits") } else { "{@fewest} to {@most} digits" }
}
