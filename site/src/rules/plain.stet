// "Use plain characters", which only touches what a customer reads.
import ./alphabet { made_plain }
import ./design { Design }
import ./phrase { Insert, with_plain_words }
import ./words { Words }

fn make_plain(edit words: Words, inserts: [Insert]) {
  words = Words(with_plain_words(words.english, inserts), with_plain_words(words.swahili, inserts))
}

pub fn with_plain_characters(design: Design) -> Design {
  inserts = design.format.inserts
  var plain = copy design
  make_plain(edit plain.format.back, inserts)
  make_plain(edit plain.format.more, inserts)

  var texts: List<Words> = [plain.format.back, plain.format.more]
  for choice in design.outline.choices {
    var content = copy choice.content
    make_plain(edit content.label, inserts)
    make_plain(edit content.message, inserts)
    for edit question in content.questions { make_plain(edit question.prompt, inserts) }
    texts.append(content.texts())
    plain.outline.rewrite(choice.id, content)
  }

  for edit insert in plain.format.inserts {
    if texts.any(words => insert.is_used_in(words.english) or insert.is_used_in(words.swahili)) {
      insert.typical = made_plain(insert.typical)
      insert.longest = made_plain(insert.longest)
    }
  }

  plain
}
