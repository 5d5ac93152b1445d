// "Use plain characters", which only touches what a customer reads.
import ./alphabet { made_plain }
import ./design { Design }
import ./phrase { Insert, with_names, with_plain_words }
import ./question { answer_names }
import ./words { Words }

fn make_plain(edit words: Words, inserts: [Insert]) {
  words = Words(with_plain_words(words.english, inserts), with_plain_words(words.swahili, inserts))
}

pub fn with_plain_characters(design: Design) -> Design {
  inserts = design.format.inserts
  var plain = copy design
  edit format = plain.format
  make_plain(edit format.back, inserts)
  make_plain(edit format.more, inserts)
  make_plain(edit format.yes, inserts)
  make_plain(edit format.no, inserts)
  make_plain(edit format.cancelled, inserts)

  var texts: List<Words> = [format.back, format.more, format.yes, format.no, format.cancelled]
  for choice in design.outline.choices {
    var content = copy choice.content
    known = with_names(inserts, answer_names(content.questions))
    make_plain(edit content.label, known)
    make_plain(edit content.message, known)
    for edit question in content.questions {
      make_plain(edit question.prompt, known)
      if question.kind == :pick_one {
        for edit option in question.options { make_plain(edit option.label, known) }
      }
    }

    texts.append(content.texts())
    plain.outline.rewrite(choice.id, content)
  }

  for edit insert in plain.format.inserts {
    if texts.any(words => insert.is_used_in(words.english) or insert.is_used_in(words.swahili)) {
      insert.typical = made_plain(insert.typical)
      insert.longest = made_plain(insert.longest)
    }
  }

  plain
}
