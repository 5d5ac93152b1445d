// "Use plain characters", which only touches what a customer reads.
import ./alphabet { made_plain }
import ./design { Design }
import ./template { Template }
import ./texts { StandardText, choice_words, standard_words, texts_of }
import ./wording { known_names, names_used_in }
import ./words { Words }

// A known name stays as it is, or it would no longer name its value or its answer.
fn with_plain_words(template: Str, known: [Text]) -> Text {
  parsed = Template(template)
  var plain = made_plain(parsed.lead)
  for brace in parsed.braces {
    if brace.name is some(name) and known.has(name) {
      plain.add("\{{name}}{made_plain(brace.words)}")
    } else {
      plain.add(made_plain(brace.written()))
    }
  }

  plain
}

fn make_plain(edit words: Words, known: [Text]) {
  words = Words(with_plain_words(words.english, known), with_plain_words(words.swahili, known))
}

pub fn with_plain_characters(design: Design) -> Design {
  inserts = design.format.inserts
  var plain = copy design, sent = List<Words>()
  for text in StandardText.all {
    edit words = standard_words(edit plain.format, text)
    make_plain(edit words, known_names(inserts, []))
    sent.push(words)
  }

  for choice in design.outline.choices {
    var content = copy choice.content
    known = known_names(inserts, content.questions)
    for text in texts_of(choice.content) {
      edit words = choice_words(edit content, text)
      make_plain(edit words, known)
      sent.push(words)
    }

    plain.outline.rewrite(choice.id, content)
  }

  used = names_used_in(sent)
  for edit insert in plain.format.inserts {
    if used.has(insert.name) {
      insert.typical = made_plain(insert.typical)
      insert.longest = made_plain(insert.longest)
    }
  }

  plain
}
