// Checks the names and the characters in a text, without filling it in.
import ./alphabet { costly_in, gsm_adds_up, is_gsm }
import ./phrase { Insert, Value, filled, filled_after_brace }
import ./question { Question, answer_names }
import ./template { Template }
import ./words { Language, Words }

part proofs/wording

// What a `{name}` may stand for: a value, or the answer to one of these questions.
pub fn known_names(inserts: [Insert], questions: [Question]) -> List<Text> {
  inserts.map(insert => insert.name) + answer_names(questions)
}

// In either language.
pub fn names_used_in(texts: [Words]) -> List<Text> {
  var used = List<Text>()
  for words in texts {
    for language in Language.all {
      for name in Template(words.written(language)).names() { used.push_unique(name) }
    }
  }

  used
}

// What's left without the known names, which aren't sent, or any other name's braces.
pub fn own_words(template: Str, known: [Text]) -> Text {
  parsed = Template(template)
  var words = Text(parsed.lead)
  for brace in parsed.braces {
    if brace.name is some(name) and not known.has(name) { words.add(name) }
    words.add(brace.words)
  }

  words
}

// In either of its forms.
pub fn costly_in_value(insert: Insert) -> List<Char> {
  claim result.is_empty() == (is_gsm(insert.typical) and is_gsm(insert.longest))

  costly_in(insert.typical) + costly_in(insert.longest)
}

pub fn can_be_sent(template: Str, inserts: [Insert]) -> Bool {
  claim result == is_gsm_template(template, inserts)

  parsed = Template(template)
  for brace in parsed.braces {
    name = brace.name else return false
    if not costly_in(brace.words).is_empty() { return false }
    if inserts.any(insert => insert.name == name and not costly_in_value(insert).is_empty()) {
      return false
    }
  }

  costly_in(parsed.lead).is_empty()
}

spec fn is_gsm_after_brace(part: [u8], inserts: [Insert]) -> Bool {
  part.cut('}') is (name, some(rest)) and is_gsm(rest) and every insert in inserts {
    insert.name != name or (is_gsm(insert.typical) and is_gsm(insert.longest))
  }
}

// Its own words are in the GSM alphabet, and so are both forms of each value that it names.
pub spec fn is_gsm_template(template: [u8], inserts: [Insert]) -> Bool {
  parts = template.parts('{')
  is_gsm(parts[0]) and every part in parts[1..] { is_gsm_after_brace(part, inserts) }
}

// Each is the typical or the longest form of an insert that has its name, or else is in the
// alphabet, as an answer is.
pub spec fn are_gsm_or_forms_of(values: [Value], inserts: [Insert]) -> Bool {
  every value in values {
    is_gsm(value.text) or any insert in inserts {
      insert.name == value.name and (value.text == insert.typical or value.text == insert.longest)
    }
  }
}
