// A gateway that knows nothing but the file, written from README.md's account of it.
import json { Json }
import ./design { Design }
import ./gateway { script_for }
import ./words { Language }

pub data PlainLabel { english: Text, swahili: Text }

pub data PlainScreen {
  english: Text,
  swahili: Text,
  replies: Map<Text, Text>,
  name: Text?,
  answer: Text?,
  fewest: Int?,
  most: Int?,
  is_amount: Bool?,
  options: Map<Text, PlainLabel>?,
}

pub data PlainFile is Json {
  limit: Int,
  longest_values: Map<Text, Int>,
  start: Text,
  screens: Map<Text, PlainScreen>,
}

pub fn exported_text(design: Design) -> Text {
  script_for(design) else panic("the export was refused")
}

pub fn exported_file(design: Design) -> PlainFile { json.decode<PlainFile>(exported_text(design)) }

pub data Call { at: Text, kept: Map<Text, PlainLabel> = Map() }

fn as_amount(digits: Str) -> Text {
  var amount = ""
  for at, digit in digits.char_list() {
    left = digits.size - at
    if amount.is_empty() and digit == '0' and left > 1 { continue }
    if not amount.is_empty() and left % 3 == 0 { amount.add(",") }
    amount.push_char(digit)
  }

  amount
}

// Returns false if the reply is refused.
pub fn Call.send(edit self, file: PlainFile, digits: Str) -> Bool {
  screen = file.screens[@at]
  if screen.replies.get(digits) is some(next) {
    if screen.name is some(name) and screen.options?.get(digits) is some(label) {
      @kept[name] = label
    }

    @at = next
    return true
  }

  (some(next), some(fewest), some(most)) =
    (screen.answer, screen.fewest, screen.most) else return false
  if not (fewest <= digits.size <= most and digits.bytes.all(byte => byte.is_digit())) {
    return false
  }

  if screen.name is some(name) {
    text = if screen.is_amount is none { Text(digits) } else { as_amount(digits) }
    @kept[name] = PlainLabel { english: text, swahili: text }
  }

  @at = next
  true
}

// Sends each of these in turn, and gives back those that were refused.
pub fn Call.refusals(edit self, file: PlainFile, replies: Str) -> List<Text> {
  var refused = List<Text>()
  for digits in replies.words() {
    if not @send(file, digits) { refused.push(digits) }
  }

  refused
}

pub fn Call.text(self, file: PlainFile, values: Map<Text, Text>, language: Language) -> Text {
  screen = file.screens[@at]
  var text = copy if language == :english { screen.english } else { screen.swahili }
  for name, label in @kept {
    text =
      text.replace("\{{name}}", if language == :english { label.english } else { label.swahili })
  }

  for name, value in values { text = text.replace("\{{name}}", value) }
  text
}
