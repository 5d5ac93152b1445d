import ./fixtures { picking }
import ./outline { Content }
import ./words { Language }

const top = Choice {
  id: 0,
  parent: none,
  kind: :menu,
  content: Content { message: Words("Hi", "Jambo") },
}

fn options_for(labels: [Words]) -> List<Option> {
  List.filled_by(labels.size, at => Option {
    number: at + 1,
    choice: Choice {
      id: at + 1,
      parent: 0,
      kind: :service,
      content: Content { label: labels[at] },
    },
  })
}

const crops = options_for([
  Words("Maize", "Mahindi"), Words("Beans", "Maharagwe"), Words("Tea", "Chai"),
  Words("Yam", "Viazi vikuu"),
])

fn texts(pages: [Page], language: Language) -> List<Text> {
  pages.map(page => page.screen.text(language, :longest) else "withheld")
}

test "a menu that fits exactly has no More, and the main menu has no Back" {
  pages = menu_pages(top, crops, Format { limit: 52 })
  expect texts(pages, :swahili) == ["Jambo\n1. Mahindi\n2. Maharagwe\n3. Chai\n4. Viazi vikuu"]
}

test "English breaks where Swahili has to" {
  pages = menu_pages(top, crops, Format { limit: 51 })
  expect texts(pages, :english)
    == ["Hi\n1. Maize\n2. Beans\n3. Tea\n98. More", "Hi\n4. Yam\n0. Back"]
  expect texts(pages, :swahili)[1] == "Jambo\n4. Viazi vikuu\n0. Rudi"
}

test "a label that can't fit costs only its own screen" {
  options = options_for([Words("A", ""), Words("B", "B".repeat(60)), Words("C", "")])
  pages = menu_pages(top, options, Format { limit: 60 })
  expect texts(pages, :english) == ["Hi\n1. A\n98. More", "withheld", "Hi\n3. C\n0. Back"]
}

test "a service's questions offer Back, and its last screen doesn't" {
  content = Content {
    label: Words("Pay", "Lipa"),
    questions: [Question { prompt: Words("Amount", "Kiasi") }],
  }

  answers = content.questions.map(asked => answer.longest_answer(asked, []))
  stages = service_stages(Choice { id: 1, parent: 0, kind: :service, content }, answers, Format {})
  expect stages.flat_map(pages => texts(pages, :swahili)) == ["Kiasi\n0. Rudi", "Lipa"]
}

type Width = Int where 1 <= it <= 30
type SmallLimit = Int where 20 <= it <= 120

// Counts by arithmetic alone. "\n98. More" has 9 characters, "\n98. Zaidi" 10 and each Back 8.
fn fits_by_counting(widths: [(Width, Width)], from: Int, to: Int, limit: Int) -> Bool {
  var english = 2, swahili = 5
  for at in from..to {
    english += "\n{at + 1}. ".size + widths[at].0
    swahili += "\n{at + 1}. ".size + widths[at].1
  }

  if to < widths.size { (english, swahili) = (english + 9, swahili + 10) }
  max(english, swahili) + 8 * Int(from > 0) <= limit
}

// Tries every way to break the menu, and gives none if no way fits.
fn fewest_pages(widths: [(Width, Width)], limit: Int) -> Int? {
  var fewest: List<Int?> = [0]
  for to in 1..=widths.size {
    var counts = List<Int>()
    for from in 0..to {
      if fewest[from] is some(count) and fits_by_counting(widths, from, to, limit) {
        counts.push(count + 1)
      }
    }

    fewest.push(counts.min())
  }

  fewest[widths.size]
}

test "a menu fits if any way of breaking it does, on the fewest pages" (
  first: (Width, Width),
  rest: List<(Width, Width)>,
  limit: SmallLimit,
) {
  widths = [first] + rest
  labels = widths.map(((english, swahili)) => Words("e".repeat(english), "s".repeat(swahili)))
  pages = menu_pages(top, options_for(labels), Format { limit })
  match fewest_pages(widths, limit) {
    some(count) => expect pages.size == count and pages.all(page => page.screen.fits())
    none => expect pages.any(page => not page.screen.fits())
  }
}

test "a Pick one has the screens that a menu with its words and labels would" (
  widths: List<(Width, Width)>,
  limit: SmallLimit,
) {
  labels = widths.map(((english, swahili)) => Words("e".repeat(english), "s".repeat(swahili)))
  labels_used = labels[..min(labels.size, question.most_options)]
  menu = menu_pages(Choice { ..top, parent: 0 }, options_for(labels_used), Format { limit })
  pages = question_pages(picking(top.content.message, labels_used), [], Format { limit })
  expect pages.map(page => page.screen) == menu.map(page => page.screen)
}
