// "Use plain characters", which only touches what a customer reads.
import ./alphabet { made_plain }
import ./design { Design }
import ./template { Template }
import ./wording { known_names, names_used_in }
import ./words { Words }

// A known name stays as it is, or it would no longer name its value or its answer.
fn with_plain_words(template: Str, known: [Text]) -> Text {
  parsed = Template(template)
  var plain = made_plain(parsed.lead)
  for brace in parsed.braces {
    if brace.name is some(name) and known.has(name) {
      plain.add("\{{name}}{made_plain(brace.words)}")
    } else {
      plain.add(made_plain(brace.written()))
    }
  }

  plain
}

fn make_plain(edit words: Words, known: [Text]) {
  words = Words(with_plain_words(words.english, known), with_plain_words(words.swahili, known))
}

pub fn with_plain_characters(design: Design) -> Design {
  inserts = design.format.inserts
  value_names = known_names(inserts, [])
  var plain = copy design
  edit format = plain.format
  make_plain(edit format.back, value_names)
  make_plain(edit format.more, value_names)
  make_plain(edit format.yes, value_names)
  make_plain(edit format.no, value_names)
  make_plain(edit format.cancelled, value_names)

  var texts: List<Words> = [format.back, format.more, format.yes, format.no, format.cancelled]
  for choice in design.outline.choices {
    var content = copy choice.content
    known = known_names(inserts, content.questions)
    make_plain(edit content.label, known)
    make_plain(edit content.message, known)
    for edit question in content.questions {
      make_plain(edit question.prompt, known)
      if question.kind == :pick_one {
        for edit option in question.options { make_plain(edit option.label, known) }
      }
    }

    texts.append(content.texts())
    plain.outline.rewrite(choice.id, content)
  }

  used = names_used_in(texts)
  for edit insert in plain.format.inserts {
    if used.has(insert.name) {
      insert.typical = made_plain(insert.typical)
      insert.longest = made_plain(insert.longest)
    }
  }

  plain
}
