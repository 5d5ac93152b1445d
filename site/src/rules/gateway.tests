import codec
import sha256
import ./fixtures { Spot, airtime, bundles, shop, shop_with }
import ./findings
import ./journey { Pace, all_journeys }
import ./outline { Content, Outline, Pin, main_menu }
import ./phrase { Insert }
import ./plain_gateway { PlainFile, exported_file, exported_text }
import ./question { Question }
import ./sample
import ./words { Language, Words }

fn with_labels(first: Words, second: Words) -> Design {
  inserts: List<Insert> = [Insert { name: "name", typical: "Ali", longest: "Nyambura" }]
  var design = Design { outline: shop(), format: Format { inserts } }
  design.outline.rewrite(airtime, Content { label: first })
  design.outline.rewrite(bundles, Content { label: second })
  design
}

const plain = Words("Data", "Data")

test "a value of unknown length, in either language, stops the export" {
  expect script_for(with_labels(Words(`Hi {name}`, `Jambo {name}`), plain)) is not none

  slip = each(`Hi {nmae}`, `Hi {name`, `Hi {}`, `Hi {{name}}`)
  expect script_for(with_labels(Words(slip, "Jambo"), plain)) is none
  expect script_for(with_labels(Words("Hi", slip), plain)) is none
}

test "two lines can't make a name between them" {
  expect script_for(with_labels(Words(`Save {`, "Weka"), Words(`now}`, "Sasa"))) is none
}

test "a screen that's too long stops the export" {
  expect script_for(with_labels(Words("Hi", "a".repeat(160)), plain)) is none
}

type Piece = open | close | name | value | space | line_break | tab | no_break_space | apostrophe

test "whenever the export is refused, the checks have a fault that says why" (
  english: List<Piece>,
  swahili: List<Piece>,
) {
  words = Words(spelled(english), spelled(swahili))
  var design = with_labels(plain, plain)
  design.format.limit = 32
  match each("label", "heading", "question", "back", "more") {
    "label" => design.outline.rewrite(airtime, Content { label: words })
    "heading" => design.outline.rewrite(main_menu, Content { message: words })
    "question" => design.outline.rewrite(airtime, Content {
      label: plain,
      questions: [Question { prompt: words }],
    })
    "back" => design.format.back = words
    else => design.format.more = words
  }

  found = findings.review(design, design.plan(), [])
  expect script_for(design) is not none or found.any(it => it.severity == :fault)
}

fn spelled(pieces: [Piece]) -> Text {
  pieces
    .map(piece => [`{`, `}`, "name", `{name}`, " ", "\n", "\t", "\u{a0}", "’"][Int(piece)])
    .join("")
}

// Worked out from the standard's table, and not from the page's own list.
fn is_in_the_table(character: Char) -> Bool {
  if character is ' '..='~' { return not "[\\]^`\{|}~".contains("{character}") }
  "\n\r¡£¤¥§¿ÄÅÆÇÉÑÖØÜßàäåæèéìñòöøùüΓΔΘΛΞΠΣΦΨΩ".contains("{character}")
}

fn check_character(character: Char, spot: Spot, language: Language) {
  design = shop_with(spot, language, "a{character}b")
  spoils_a_name = spot == :value_name and character is '{' | '}'
  is_fine = is_in_the_table(character) or not (spot.is_read or spoils_a_name)
  expect (script_for(design) is not none) == is_fine
  expect findings.review(design, design.plan(), []).all(it => it.severity != :fault) == is_fine
}

test "wherever a customer would read it, a costly character is a fault and stops the export" {
  for character in "’€[|}\u{a0}ç😀é@".chars {
    for spot in Spot.all { check_character(character, spot, :swahili) }
  }
}

test "just the characters of the GSM table are exported" {
  for character in '\u{0}'..='\u{3ff}' { check_character(character, :label, :english) }
}

test "any costly character in any text is a fault" (
  character: Char,
  spot: Spot,
  language: Language,
) {
  check_character(character, spot, language)
}

type Field = empty | space | short | long

fn Field.typed(self) -> Str { ["", " ", "ab", "abcdef"][Int(self)] }

test "a value passes the checks only if the designer has named it and given its longest" (
  rows: List<(Field, Field, Field)>,
  used: Field,
) {
  var design = with_labels(Words("Hi", "Jambo \{{used.typed()}}"), plain)
  design.format.inserts = rows.map(((name, typical, longest)) => Insert {
    name: name.typed(),
    typical: typical.typed(),
    longest: longest.typed(),
  })

  is_given = used is :short | :long and rows.any(row => row.0 == used and row.2 is :short | :long)
  are_all_filled_in = rows.all(row => row.0 is :short | :long and row.2 is :short | :long)
  passes = findings.review(design, design.plan(), []).all(it => it.severity != :fault)
  if passes { expect is_given }
  if is_given and are_all_filled_in { expect passes }
}

// The rest is a customer of a plain gateway, which knows nothing but the file.
fn PlainFile.text(self, name: Str, language: Language) -> Text {
  var text = copy if language == :english { @screens[name].english } else { @screens[name].swahili }
  for value, length in @longest_values { text = text.replace("\{{value}}", "é".repeat(length)) }
  text
}

// Sends the number that's printed beside these words, if they're on this screen.
fn PlainFile.pick(
  self,
  edit at: Text,
  edit sent: List<Text>,
  label: Str,
  language: Language,
) -> Bool {
  text = @text(at, language)
  line = text.lines().first_where(it => it.contains(". {label}")) else return false
  number = line.cut('.').0
  sent.push(number)
  at = copy @screens[at].replies[number]
  true
}

type Few = Int where 0 <= it <= 3
type Padding = Int where 0 <= it <= 14

data Addition {
  menu: Few,
  is_menu: Bool,
  pin: Pin?,
  questions: Few,
  english: Padding,
  swahili: Padding,
  has_value: Bool,
}

type Additions = List<Addition> where it.size <= 30

// Each label begins with its choice's id, as in "#7 ".
fn design_from(additions: Additions) -> Design {
  var outline = Outline(Words(`Hi {name}`, "Karibu")), menus: List<Int> = [main_menu]
  for index, it in additions {
    value = if it.has_value { `{name}` } else { "" }
    content = Content {
      label: Words(
        "#{index + 1} e{"e".repeat(it.english)}",
        "#{index + 1} s{"s".repeat(it.swahili)}{value}",
      ),
      message: Words("OK", `Sawa {name}`),
      questions: List.filled(it.questions, Question { prompt: Words(`PIN, {name}?`, "Siri") }),
    }

    id = outline.add(
      menus[it.menu % menus.size],
      if it.is_menu { :menu } else { :service },
      content,
    )
    if it.is_menu { menus.push(id) }
    if it.pin is some(pin) { outline.pin_if_free(id, pin) }
  }

  // The name is listed twice, and its longest value is a "typical" one.
  inserts: List<Insert> = [
    Insert { name: "name", typical: "Nyambura W", longest: "Jo" },
    Insert { name: "name", typical: "Ali", longest: "Amina" },
  ]

  Design { outline, format: Format { limit: 68, inserts } }
}

test "run from the file alone, every screen fits, and both languages take the counted replies" (
  additions: Additions,
) {
  design = design_from(additions)
  file = exported_file(design)
  expect file.limit == 68 and file.longest_values.get("name") == 10

  for language in Language.all {
    for name, _ in file.screens { expect file.text(name, language).char_count() <= 68 }
    for journey in all_journeys(design.plan()) {
      var at = copy file.start, sent = List<Text>()
      for id in design.outline.path(journey.service.id)[1..] {
        while not file.pick(edit at, edit sent, "#{id} ", language) {
          expect file.pick(edit at, edit sent, design.format.more.written(language), language)
        }
      }

      while file.screens[at].answer is some(next) {
        sent.push("1234")
        at = copy next
      }

      expect sent == journey.steps.map(step => step.reply)
      expect at.starts_with("{journey.service.id}.") and file.screens[at].replies.is_empty()
    }
  }
}

// Down to the end of the line that has this number, or the whole of a question.
fn PlainFile.characters_read(self, name: Str, sent: Str, language: Language) -> Int {
  lines = @text(name, language).lines().map(line => Text(line))
  last = lines.find_where(line => line.starts_with("{sent}. ")) else (lines.size - 1)
  lines[..last + 1].join("\n").char_count()
}

test "timed from the file alone, each journey takes as long as its estimate" (
  additions: Additions,
) {
  design = design_from(additions)
  file = exported_file(design)
  pace = Pace { seconds_a_screen: 5, seconds_a_key: 3, characters_a_second: 4 }
  for journey in all_journeys(design.plan()) {
    for language in Language.all {
      var at = copy file.start, screens = 1, keys = 0, characters = 0
      for step in journey.steps {
        characters += file.characters_read(at, step.reply, language)
        keys += step.reply.size + 1
        screens += 1
        at = copy file.screens[at].answer else file.screens[at].replies[step.reply]
      }

      expect journey.seconds(language, pace) == 5 * screens + 3 * keys + characters.ceil_div(4)
    }
  }
}

test "a question's only listed reply is Back, so that an amount of 98 is an answer" {
  amount = exported_file(Design { outline: shop() }).screens["{airtime}.1"]
  expect amount.replies.keys() == ["0"]
  expect amount.answer == "{airtime}.2"
}

test "the sample, which has no amounts, exports the file that it did before there were any" {
  expect codec.hex(sha256.sha256(exported_text(sample.sacco())))
    == "ff5b43917a931bbfb1ab9eec8e246fbcf46b5149517d6ccbf6af831a34e7601f"
}
