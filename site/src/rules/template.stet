// Finds each `{name}` in a text. All the code that fills or checks names reads them from here.

// An opening brace, and the words that follow it up to the next one. If no `}` closes it before
// then, it has no name.
pub data Brace { name: Str?, words: Str }

// `lead` is the words before the first opening brace.
pub data Template { lead: Str, braces: List<Brace> }

// `part` runs from just after an opening brace to the next one.
pub spec fn Brace.is_read_from(self, part: [u8]) -> Bool {
  if part.cut('}') is (name, some(rest)) {
    @name is some(own) and own == name and @words == rest
  } else {
    @name is none and @words == part
  }
}

pub fn Template.new(text: Str) -> Template {
  spec parts = text.parts('{')
  claim result.lead == parts[0] and result.braces.size == parts.size - 1
  claim every at, brace in result.braces { brace.is_read_from(parts[at + 1]) }

  pieces = text.split('{').list()
  Template { lead: pieces[0], braces: pieces[1..].map(piece => Brace(piece)) }
}

fn Brace.new(part: Str) -> Brace {
  match part.cut('}') {
    (name, some(words)) => Brace { name, words }
    else => Brace { name: none, words: part }
  }
}

// Just as it was in the text.
pub fn Brace.written(self) -> Text {
  if @name is some(name) { "\{{name}}{@words}" } else { "\{{@words}" }
}

pub fn Template.names(self) -> List<Str> { @braces.filter_map(brace => brace.name) }

pub fn Template.unknown_names(self, known: [Text]) -> List<Str> {
  @names().filter(name => not known.has(name))
}

// A gateway could pair such a brace with one on a later line.
pub fn Template.has_unclosed_brace(self) -> Bool { @braces.any(brace => brace.name is none) }
