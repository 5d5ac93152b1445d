import json
import ./design { Design }
import ./findings
import ./fixtures { airtime, picking, shop }
import ./gateway { script_for }
import ./outline { Content }
import ./paging { Format }
import ./plain
import ./plain_gateway { exported_text }
import ./words { Words }

const inserts: List<Insert> = [Insert { name: "name", typical: "Ali", longest: "Nyambura" }]

const payee = Question {
  ..picking(Words("Who?", "Nani?"), [Words(`{name}`, "Mimi"), Words("Other", "Mwingine pia")]),
  name: "payee",
}

const amount = Question { prompt: Words("Amount", "Kiasi"), most: 6, name: " amount " }

fn asking(questions: [Question], message: Str) -> Design {
  var design = Design { outline: shop(), format: Format { inserts } }
  content = Content { label: Words("Pay", "Lipa"), questions, message: Words(message, message) }
  design.outline.rewrite(airtime, content)
  design
}

fn faults(design: Design) -> List<Text> {
  findings.review(design, design.plan(), []).map(it => "{it.title}: {it.detail}")
}

test "an answer takes Most digits, or each language's own longest label with values at their longest" {
  screen = asking([payee, amount], `{payee} {amount}`).plan().stop(airtime).stages[2][0].screen
  expect screen.text(:english, :longest) == "Nyambura 999999"
  expect screen.text(:swahili, :longest) == "Mwingine pia 999999"
}

test "an amount takes room for its commas too, and a Pick one's label is never one" {
  (most, longest) = each((3, "999"), (4, "9,999"), (6, "999,999"), (7, "9,999,999"))
  picked = Question { ..picking(payee.prompt, [Words("05000", "")]), name: "fee", is_amount: true }
  typed = Question { ..amount, usual: 1, most, is_amount: true }
  screen = asking([picked, typed], `{fee} {amount}`).plan().stop(airtime).stages[2][0].screen
  expect screen.text(each(Language.english, Language.swahili), :longest) == "05000 {longest}"
}

test "a name can't be used in its own question, an earlier one or any option" {
  own = Question { ..amount, prompt: Words("Amount", `Kiasi {amount}`) }
  earlier = Question { ..payee, prompt: Words(`Who gets {amount}?`, "Nani?") }
  sure = Question { prompt: Words(`{amount}?`, `{payee}?`), kind: :confirm }
  later = picking(Words("Fee", "Ada"), [Words(`Add to {amount}`, "Ongeza")])
  design =
    asking([[payee, own, sure], [earlier, amount, sure], [payee, amount, later]][each(0..3)], "OK")
  expect faults(design) == [
    "Pay: \{amount} can only be used in the words of the questions "
      + "after question 2, and in the last message.",
  ]
  expect script_for(design) is none
}

test "a name can't be used in the words that Settings adds, even on that service's own screens" {
  var design = asking([amount, Question { prompt: amount.prompt, kind: :confirm }], "OK")
  words = Words("OK", `Sawa {amount}`)
  match each("back", "yes", "no", "cancelled") {
    "back" => design.format.back = words
    "yes" => design.format.yes = words
    "no" => design.format.no = words
    else => design.format.cancelled = words
  }

  expect faults(design) is [only]
    and only.ends_with(`{amount} isn't an inserted value, so its length is unknown.`)
  expect script_for(design) is none
}

test "a name that means two things stops the export, even if it's never used" {
  twice = asking([amount, Question { ..payee, name: "amount" }], "OK")
  expect faults(twice) == ["Pay: Questions 1 and 2 are both named amount."]
  shared = asking([Question { ..amount, name: "name" }], "OK")
  expect faults(shared) == ["Pay: Question 1 is named name, and so is a value in Settings."]
  expect script_for(twice) is none and script_for(shared) is none
}

test "the export has an answer's name, its lengths and its options' words" {
  script = json.parse(exported_text(asking([payee, amount], `{payee} {amount}`)))
  (first, second) = (script.at("screens").at("1.1"), script.at("screens").at("1.2"))
  expect first.at("name").text() == "payee" and first.at("replies").at("2").text() == "1.2"
  expect first.at("options").at("1").at("english").text() == `{name}`
  expect first.at("answer").opt_text() is none
  expect (second.at("name").text(), second.at("most").int()) == ("amount", 6)
  expect script.at("longest_values").entries().list().size == 1
}

test "the export marks just the Digits questions whose switch is on" {
  questions = [
    Question { ..payee, is_amount: true },
    Question { ..amount, is_amount: true },
    Question { ..amount, name: "phone" },
    Question { ..amount, kind: :confirm, is_amount: true },
  ]
  text = exported_text(asking(questions, "OK"))
  expect json.parse(text).at("screens").at("1.2").at("is_amount").bool()
  expect text.split_text("is_amount").list().size == 2
}

test "a Confirm has no name, and a question without one isn't named by empty braces" {
  sure = Question { ..amount, kind: :confirm }
  expect faults(asking([amount, sure], `{amount}`)) == []
  expect faults(asking([sure], `{amount}`))
    == [`Pay: {amount} isn't an inserted value, so its length is unknown.`]
  expect faults(asking([Question { ..amount, name: " " }], `{}`))
    == [`Pay: {} isn't an inserted value, so its length is unknown.`]
}

test "an answer's name isn't sent, so it needn't be plain" {
  design = asking([Question { ..amount, name: "o’clock" }], `At {o’clock}`)
  expect faults(design) == [] and plain.with_plain_characters(design) == design
}
