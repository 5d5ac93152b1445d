// Fills in the values that the gateway inserts, as in "Hello {name}".
import json { Json }
import ./template { Template }

part proofs/phrase

pub data Insert { name: Text, typical: Text, longest: Text }
pub Insert is Json

// Which of each insert's values to show.
pub type Filling = typical | longest

// The same words twice, with everyday values and with the longest ones. So wherever the second
// fits, the first does too. `template` still has the names in braces, for the gateway to fill.
pub type Phrase {
  pub readonly typical: Text,
  pub readonly longest: Text,
  pub readonly template: Text,
  // If this is false, a gateway might fill in a value that no room was kept for.
  pub readonly is_measured: Bool,
}
  claim @typical.char_count() <= @longest.char_count()

// The most characters that a value with this name has, or none if no insert has the name.
pub spec fn room_for(name: [u8], inserts: [Insert]) -> Int? {
  claim (result is none) == every insert in inserts { insert.name != name }
  claim if result is some(most) {
    (every insert in inserts { insert.name != name or insert.length() <= most })
      and any insert in inserts { insert.name == name and insert.length() == most }
  }

  latest = try inserts.last()
  earlier = room_for(name, inserts[..inserts.size - 1])
  if latest.name != name or (earlier is some(most) and most >= latest.length()) {
    earlier
  } else {
    latest.length()
  }
}

// The room for an opening brace and `part`, which runs from there to the next one.
spec fn room_after_brace(part: [u8], inserts: [Insert]) -> Int {
  if part.cut('}') is (name, some(rest)) and room_for(name, inserts) is some(most) {
    most + rest.char_count()
  } else {
    1 + part.char_count()
  }
}

// The characters that a text takes, with each `{name}` at its longest.
pub spec fn room(template: [u8], inserts: [Insert]) -> Int {
  parts = template.parts('{')
  parts[0].char_count() + parts[1..].sum(part => room_after_brace(part, inserts))
}

spec fn opens_a_name(part: [u8], inserts: [Insert]) -> Bool {
  part.cut('}') is (name, some(_)) and room_for(name, inserts) is not none
}

// Every opening brace begins the `{name}` of an insert.
pub spec fn has_known_length(template: [u8], inserts: [Insert]) -> Bool {
  every part in template.parts('{')[1..] { opens_a_name(part, inserts) }
}

// What a gateway puts in for one customer.
pub data Value { name: Text, text: Text }

pub spec fn filled_after_brace(part: [u8], values: [Value]) -> [u8] {
  (name, some(rest)) = part.cut('}') else return "\{" + part
  if values.first_where(value => value.name == name) is some(value) {
    value.text + rest
  } else {
    rest
  }
}

// What that customer reads. The gateway replaces every `{name}`, whether or not it had room kept.
pub spec fn filled(template: [u8], values: [Value]) -> [u8] {
  parts = template.parts('{')
  parts[0] + parts[1..].flat_map(part => filled_after_brace(part, values))
}

pub fn Phrase.new(text: Str) -> Phrase {
  Phrase { typical: text, longest: text, template: text, is_measured: not text.has('{') }
}

pub fn Phrase.add(edit self, more: Phrase) {
  @typical.add(more.typical)
  @longest.add(more.longest)
  @template.add(more.template)
  @is_measured = @is_measured and more.is_measured
}

pub fn Phrase.text(self, filling: Filling) -> Str {
  match filling {
    :typical => @typical
    :longest => @longest
  }
}

// The designer may list a name twice, or give a typical value that's longer than the "longest".
// Room is kept for the longest of them all.
pub fn value_of(name: Str, inserts: [Insert]) -> Phrase? {
  claim (result is none) == every insert in inserts { insert.name != name }
  claim if result is some(value) {
    every insert in inserts {
      insert.name != name or insert.length() <= value.longest.char_count()
    }
  }

  claim if result is some(value) {
    value.template == "\{{name}}" and room_for(name, inserts) == value.longest.char_count()
  }

  widest = try inserts.filter(insert => insert.name == name).max_by(insert => insert.length())
  longest = if widest.longest.char_count() == widest.length() {
    widest.longest
  } else {
    widest.typical
  }

  Phrase { typical: widest.typical, longest, template: "\{{name}}", is_measured: true }
}

pub fn Insert.length(self) -> Int {
  claim result >= @typical.char_count() and result >= @longest.char_count()
  claim result == @typical.char_count() or result == @longest.char_count()

  max(@typical.char_count(), @longest.char_count())
}

// Braces that don't name an insert stay as they were written.
pub fn fill(template: Str, inserts: [Insert]) -> Phrase {
  claim result.template == template
  claim result.longest.char_count() == room(template, inserts)
  claim result.is_measured == has_known_length(template, inserts)

  spec parts = template.parts('{')
  parsed = Template(template)
  var phrase = Phrase(parsed.lead)
  for done, brace in parsed.braces {
    invariant phrase.template == parts[..done + 1].join("\{")
    invariant phrase.is_measured == every at in 1..done + 1 { opens_a_name(parts[at], inserts) }
    invariant phrase.longest.char_count()
      == parts[0].char_count() + parts[1..done + 1].sum(it => room_after_brace(it, inserts))

    if brace.name is some(name) and value_of(name, inserts) is some(value) {
      phrase.add(value)
      phrase.add(Phrase(brace.words))
    } else {
      prove brace.written() == "\{" + parts[done + 1]
      phrase.add(Phrase(brace.written()))
    }
  }

  phrase
}
