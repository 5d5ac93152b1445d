import json
import ./design { Design }
import ./fixtures { airtime, picking, shop }
import ./question { Question }

// A saved design has every Words that there is, so one that's added later is counted here too.
test "every text that's saved is listed once, apart from options that aren't shown" {
  var design = Design { outline: shop() }
  towns = picking(Words("Town", "Mji"), [Words("Meru", ""), Words("Voi", "")])
  design.outline.rewrite(airtime, Content {
    questions: [towns, Question { ..towns, kind: :digits }],
  })

  var listed = 0
  for text in StandardText.all {
    standard_words(edit design.format, text) = Words("listed", "")
    listed += 1
  }

  for choice in copy design.outline.choices {
    var content = copy choice.content
    for text in texts_of(choice.content) {
      choice_words(edit content, text) = Words("listed", "")
      listed += 1
    }

    design.outline.rewrite(choice.id, content)
  }

  saved = json.encode(design).split_text(`"english":"`).list()[1..].map(it => Text(it.cut('"').0))
  expect saved.count(it => it == "listed") == listed
  expect saved.filter(it => it != "listed") == ["Meru", "Voi"]
}
