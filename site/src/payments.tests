// Whole services with each kind of question, from the editor to the handset and the export.
import json
import test_tabs { BrowserTab, css, open_tab, role, wait }
import ./helpers { enter, export, open_at, screens, select, send, shown, stored }
import ./rules/design { Design }
import ./rules/fixtures { picking }
import ./rules/plain_gateway { Call, PlainFile }
import ./rules/question { Question }
import ./rules/sample { maize, sample_with, send_money }
import ./rules/words { Language, Words }

with test_tabs

const read_back = Words(`Send Ksh {amount} to {phone}?`, `Tuma Ksh {amount} kwa {phone}?`)

const sent =
  Words(`Sent Ksh {amount}. Balance Ksh {balance}.`, `Umetuma Ksh {amount}. Salio Ksh {balance}.`)

const towns: List<Text> = [
  "Kitale", "Eldoret", "Nakuru", "Kisumu", "Mombasa", "Machakos", "Nyeri", "Meru",
]

fn checked_payment() -> Design {
  sample_with(send_money, it => {
    it.questions[0] = Question { ..it.questions[0], name: "phone", fewest: 10, most: 10 }
    it.questions[1] = Question { ..it.questions[1], name: "amount", fewest: 2, most: 6 }
    it.questions[2] = Question { ..it.questions[2], fewest: 4, most: 4 }
    it.questions.insert(2, Question { prompt: read_back, kind: :confirm })
  })
}

fn payment_with_amount() -> Design {
  sample_with(send_money, it => {
    it.questions[0].name = "phone"
    it.questions[1] = Question {
      ..it.questions[1],
      name: "amount",
      fewest: 2,
      most: 7,
      is_amount: true,
    }

    it.questions.insert(2, Question { prompt: read_back, kind: :confirm })
    it.message = sent
  })
}

fn market_prices(has_confirm: Bool) -> Design {
  labels = towns.map(town => Words("{town} market", "Soko la {town}"))
  sample_with(maize, it => {
    it.questions.push(Question {
      ..picking(Words("Which market?", "Soko gani?"), labels),
      name: "town",
    })

    if has_confirm {
      it.questions.push(Question { prompt: Words(`{town}?`, `{town}?`), kind: :confirm })
    }

    it.message = Words(`{town}: Ksh {price}`, `{town}: Ksh {price}`)
  })
}

fn write(tab: BrowserTab, title: Str, words: Words) {
  tab.type("{title} in English", words.english)
  tab.type("{title} in Swahili", words.swahili)
}

fn counts(tab: BrowserTab) -> List<Text> {
  tab.texts(css(".screens .length")).map(text => Text(text.cut(' ').0))
}

fn journey(tab: BrowserTab) -> List<Text> {
  tab.texts(css(".summary strong, .summary small, .seconds, .verdict"))
}

fn faulty_rows(tab: BrowserTab) -> List<Text> {
  tab.texts(css(`.choice:has(.danger:not([aria-label^="Likely to time out"])) .name`))
}

// Ends on the editor, with this row selected.
fn can_export(tab: BrowserTab, row: Str) -> Bool {
  before = tab.downloads().size
  export(tab)
  select(tab, row)
  tab.downloads().size > before
}

fn exported(tab: BrowserTab) -> PlainFile {
  export(tab)
  json.decode<PlainFile>(tab.downloads().last()?.body else panic("the export was refused"))
}

// The first line that these replies lead to, which has to be the same on the handset and a gateway.
fn dialed(tab: BrowserTab, file: PlainFile, replies: Str, language: Language = :english) -> Text {
  var call = Call { at: file.start }
  expect call.refusals(file, replies) == []
  text = call.text(file, Map.of(["balance"], name => (Text(name), Text("4,250.00"))), language)

  tab.click(language.title)
  tab.paste("Reply", "*384*55*{replies.replace(" ", "*")}#")
  tab.press("enter")
  expect shown(tab) == text.replace("\n", " ")
  text.cut('\n').0
}

test "a payment gains lengths, names and a Confirm, which is counted and timed" {
  set_time_limit(240s)
  tab = open_tab("/")
  select(tab, "Send money")
  expect journey(tab)[..4] == ["4 replies", "2 › 3 answers", "43 s", "44 s"]
  tab.type("Name of answer 1", "phone")
  tab.type("Name of answer 2", "amount")
  for (number, fewest, most) in [(1, 10, 10), (2, 2, 6), (3, 4, 4)] {
    enter(tab, "Fewest digits in answer {number}", "{fewest}")
    enter(tab, "Most digits in answer {number}", "{most}")
  }

  tab.click("Add a question")
  tab.type("Kind of question 4", "Confirm")
  write(tab, "Question 4", read_back)
  tab.click("Move question 4 up")
  enter(tab, "Most digits in answer 2", "3")
  expect tab.value("Most digits in answer 2") == "6"

  tab.reload()
  select(tab, "Send money")
  expect stored(tab) == checked_payment() and counts(tab)[4..6] == ["51", "58"]
  expect journey(tab) == ["5 replies", "2 › 2 answers › 1 › 1 answer", "50 s", "50 s", "Tight"]
}

test "the handset checks each answer, reads them back, and only pays after a Yes" {
  set_time_limit(240s)
  tab = open_at("Send money", checked_payment())
  tab.click("Longest values")
  send(tab, "2 7 0712345678 5 1234567 500")
  expect shown(tab) == "Send Ksh 500 to 0712345678? 1. Yes 2. No 0. Back"
  send(tab, "0 750")
  tab.click("Swahili")
  send(tab, "3 98")
  expect shown(tab) == "Tuma Ksh 750 kwa 0712345678? 1. Ndiyo 2. Hapana 0. Rudi"
  send(tab, "2")
  expect shown(tab) == "Imeghairiwa." and tab.attribute("Reply", "placeholder") == "Session ended"
  expect tab.texts(css(".trail .digit")) == ["2", "0712345678", "500", "0", "750", "2"]

  tab.click("English")
  tab.click("Longest values")
  send(tab, "*384*55*2*0712345678*500*1*1234#")
  expect shown(tab) == "Paid. Your balance is Ksh 4,250.00."
  for code in ["*384*55*2*0712345678*500*2*1234#", "*384*55*2*0712345678*500*1234#"] {
    send(tab, code)
    expect shown(tab) == "These digits lead nowhere."
  }
}

test "so does a gateway that has only the exported file and the values" {
  set_time_limit(120s)
  tab = open_at("Send money", checked_payment())
  export(tab)
  file = json.decode<PlainFile>(tab.downloads()[0].body)
  values =
    Map.of([("name", "Amina"), ("balance", "4,250.00")], pair => (Text(pair.0), Text(pair.1)))

  var call = Call { at: file.start }
  expect call.refusals(file, "2 7 0712345678 5 1234567 500") == ["7", "5", "1234567"]
  expect call.text(file, values, :english).starts_with("Send Ksh 500 to 0712345678?\n")
  expect call.refusals(file, "0 750 3 98") == ["3", "98"]
  expect call.text(file, values, :swahili).starts_with("Tuma Ksh 750 kwa 0712345678?\n")
  expect call.refusals(file, "2 0 1 1234") == ["0", "1", "1234"]
  expect call.text(file, values, :swahili) == "Imeghairiwa."

  for (ending, refused) in [("2 1234", 1), ("1234", 1), ("1 1234", 0)] {
    call = Call { at: file.start }
    expect call.refusals(file, "2 0712345678 500 {ending}").size == refused
  }

  expect call.text(file, values, :english) == "Paid. Your balance is Ksh 4,250.00."
}

test "an answer is counted at its own Most, whatever another service calls by its name" {
  set_time_limit(240s)
  tab = open_at("Send money", checked_payment())
  tab.type(
    "Question 3 in Swahili",
    `{name}, thibitisha kutuma Ksh {amount} kwa nambari {phone}. Salio lako ni Ksh {balance}.`,
  )
  expect counts(tab)[5] == "129"
  enter(tab, "Most digits in answer 2", "37")
  expect counts(tab)[5] == "160" and can_export(tab, "Send money")

  enter(tab, "Most digits in answer 2", "38")
  expect tab.texts(css(".withheld"))
    == ["Not generated until the other language fits.", "Not generated. Cut 1 character."]
  expect not can_export(tab, "Send money")

  enter(tab, "Most digits in answer 2", "37")
  select(tab, "Buy airtime")
  tab.type("Name of answer 1", "amount")
  expect can_export(tab, "Send money") and faulty_rows(tab) == [] and counts(tab)[5] == "160"
}

test "a Pick one is written option by option" {
  set_time_limit(240s)
  tab = open_tab("/")
  select(tab, "Maize")
  tab.click("Add a question")
  write(tab, "Question 1", Words("Which market?", "Soko gani?"))
  tab.type("Kind of question 1", "Pick one")
  tab.type("Name of answer 1", "town")
  for at, town in towns {
    tab.click("Add an option to question 1")
    tab.paste("Label of option {at + 1} of question 1 in English", "{town} market")
    tab.paste("Label of option {at + 1} of question 1 in Swahili", "Soko la {town}")
  }

  write(tab, "Last message", Words(`{town}: Ksh {price}`, `{town}: Ksh {price}`))
  expect stored(tab) == market_prices(false)
}

test "a Pick one breaks across screens, and its journey takes the last option" {
  set_time_limit(240s)
  tab = open_at("Maize", market_prices(false))
  expect screens(tab, "en")[0].ends_with("6. Machakos market 7. Nyeri market 98. More 0. Back")
  expect screens(tab, "sw")[1] == "Soko gani? 8. Soko la Meru 0. Rudi"
  expect counts(tab) == ["152", "157", "36", "34", "27", "28"]
  expect journey(tab) == ["4 replies", "4 › 1 › 98 › 8", "39 s", "39 s", "In time"]
  expect tab.texts(css(".figures dd"))[3] == "3 of 3"

  tab.click("Watch Maize")
  wait(15s)
  expect tab.texts(css(".trail .digit")) == ["4", "1", "98", "8"]
  send(tab, "*384*55*4*1*8#")
  expect shown(tab) == "Meru market: Ksh 3,800"
  tab.click("Swahili")
  expect shown(tab) == "Soko la Meru: Ksh 3,800"
  send(tab, "*384*55*4*1*9#")
  expect shown(tab) == "These digits lead nowhere."
}

test "Back from a Confirm returns to the first screen of the Pick one before it" {
  set_time_limit(120s)
  tab = open_at("Maize", market_prices(true))
  send(tab, "4 1 98 8")
  expect shown(tab) == "Meru market? 1. Yes 2. No 0. Back"
  send(tab, "0")
  expect shown(tab).starts_with("Which market? 1. Kitale market")
  send(tab, "2")
  expect shown(tab) == "Eldoret market? 1. Yes 2. No 0. Back"
  send(tab, "0 0")
  expect shown(tab) == "Market prices 1. Maize 2. Beans 0. Back"
}

test "a misused name marks its row and blocks the export, until one Undo" {
  set_time_limit(240s)
  tab = open_at("Send money", checked_payment())
  for slip in ["too soon", "phone", "balance", "label", "other service"] {
    row = if slip == "other service" { "Buy airtime" } else { "Send money" }
    select(tab, row)
    match slip {
      "too soon" => tab.click("Move question 3 up")
      "label" => tab.type("Label in Swahili", `Tuma {amount}`)
      "other service" => tab.type("Last message in English", `Sent to {phone}`)
      else => tab.type("Name of answer 4", slip)
    }

    expect faulty_rows(tab) == [row] and not can_export(tab, row)
    tab.click("Undo")
    expect faulty_rows(tab) == [] and stored(tab) == checked_payment()
  }

  expect can_export(tab, "Send money")
}

test "Use plain characters mends an option's label and the cancelling message" {
  set_time_limit(240s)
  tab = open_at("Maize", market_prices(true))
  label = "Label of option 8 of question 1 in Swahili"
  tab.type(label, "Soko la Murang’a")
  tab.click(role(:tab, "Settings"))
  tab.type("Cancelling message in English", "Cancelled…")
  export(tab)
  expect tab.downloads().is_empty()
    and tab.texts(css(".finding"))[..2] == [
      "Maize It has characters outside the basic GSM alphabet: ’",
      "Cancelling message It has characters outside the basic GSM alphabet: …",
    ]

  tab.click("Use plain characters")
  expect can_export(tab, "Maize") and tab.value(label) == "Soko la Murang'a"
  expect screens(tab, "en").last() == "Cancelled..."
}

test "five questions fit a phone, where each option's labels can still be read" {
  set_time_limit(120s)
  markets = market_prices(false).outline.get(maize)?.content.questions else []
  payment = checked_payment().outline.get(send_money)?.content.questions else []
  tab = open_at("Send money", sample_with(send_money, it => it.questions = markets + payment))
  tab.resize(each(360, 800), 800)
  expect tab.count(css(".question")) == 5
  expect not tab.overflows_horizontally(css("html"))
  expect not tab.overflows_horizontally(css("[role=tabpanel]"))
  expect tab.bounding_box("Label of option 6 of question 1 in Swahili").width > 140
  expect tab.bounding_box("Fewest digits in answer 2").y
    == tab.bounding_box("Most digits in answer 2").y
}

const amount_switch = "Amount of money in answer 2"

test "Amount of money starts off, and once it's on, the screens count its commas" {
  set_time_limit(240s)
  tab = open_tab("/")
  select(tab, "Send money")
  tab.type("Name of answer 1", "phone")
  tab.type("Name of answer 2", "amount")
  enter(tab, "Fewest digits in answer 2", "2")
  enter(tab, "Most digits in answer 2", "7")
  tab.click("Add a question")
  expect [1, 2, 3, 4].all(number => not tab.is_checked("Amount of money in answer {number}"))

  tab.type("Kind of question 4", "Confirm")
  write(tab, "Question 4", read_back)
  tab.click("Move question 4 up")
  write(tab, "Last message", sent)
  expect counts(tab)[4..6] == ["82", "89"] and not tab.is_visible("Amount of money in answer 3")
  tab.click(amount_switch)
  expect stored(tab) == payment_with_amount() and counts(tab)[4..6] == ["84", "91"]
  expect screens(tab, "sw")[2].starts_with("Tuma Ksh 9,999,999 kwa 9999")
}

test "an amount is typed as digits alone, listed as it was typed, and read back with commas" {
  set_time_limit(240s)
  tab = open_at("Send money", payment_with_amount())
  send(tab, "2 0712345678 5 12345678 00000500 1,000")
  expect shown(tab) == "Enter amount in Ksh 0. Back"
  send(tab, "0")
  expect shown(tab) == "Enter phone number 0. Back"

  tab.click("Restart")
  send(tab, "2 0712345678 50000")
  expect shown(tab) == "Send Ksh 50,000 to 0712345678? 1. Yes 2. No 0. Back"
  tab.click("Swahili")
  expect shown(tab) == "Tuma Ksh 50,000 kwa 0712345678? 1. Ndiyo 2. Hapana 0. Rudi"
  expect tab.texts(css(".trail .digit")) == ["2", "0712345678", "50000"]
  tab.click("English")
  send(tab, "1 1234")
  expect shown(tab) == "Sent Ksh 50,000. Balance Ksh 4,250.00."

  file = exported(tab)
  var call = Call { at: file.start }
  expect call.refusals(file, "2 0712345678 5 12345678 00000500 1,000 0")
    == ["5", "12345678", "00000500", "1,000"]
  expect call.text(file, Map(), :english) == "Enter phone number\n0. Back"
}

test "the handset and a gateway write each amount alike" {
  set_time_limit(240s)
  tab = open_at("Send money", payment_with_amount())
  file = exported(tab)
  for (typed, written) in [
    ("50000", "50,000"), ("999", "999"), ("1000", "1,000"), ("100000", "100,000"),
    ("1234567", "1,234,567"), ("000500", "500"), ("0001000", "1,000"), ("00", "0"),
  ] {
    expect dialed(tab, file, "2 0712345678 {typed}") == "Send Ksh {written} to 0712345678?"
  }

  expect dialed(tab, file, "2 0712345678 50000", language: :swahili)
    == "Tuma Ksh 50,000 kwa 0712345678?"
  expect dialed(tab, file, "2 0712345678 50000 1 1234") == "Sent Ksh 50,000. Balance Ksh 4,250.00."
  paid = "2 0712345678 0012500 1 1234"
  expect dialed(tab, file, paid) == "Sent Ksh 12,500. Balance Ksh 4,250.00."
  expect dialed(tab, file, paid, language: :swahili) == "Umetuma Ksh 12,500. Salio Ksh 4,250.00."
}

test "switching Amount of money off is one step to undo, and the switch outlasts a reload" {
  set_time_limit(120s)
  tab = open_at("Send money", payment_with_amount())
  tab.click(amount_switch)
  send(tab, "*384*55*2*0712345678*050000#")
  expect shown(tab) == "Send Ksh 050000 to 0712345678? 1. Yes 2. No 0. Back"
  tab.click("Undo")
  expect shown(tab) == "Send Ksh 50,000 to 0712345678? 1. Yes 2. No 0. Back"
  tab.reload()
  select(tab, "Send money")
  expect tab.is_checked(amount_switch)
}

test "a Pick one remembers Amount of money, and leaves its labels alone" {
  set_time_limit(240s)
  tab = open_at("Send money", payment_with_amount())
  tab.type("Kind of question 2", "Pick one")
  tab.click("Add an option to question 2")
  write(tab, "Label of option 1 of question 2", Words("5000", "5000"))
  expect not tab.is_visible(amount_switch)
  expect dialed(tab, exported(tab), "2 0712345678 1") == "Send Ksh 5000 to 0712345678?"
  select(tab, "Send money")
  tab.type("Kind of question 2", "Digits")
  expect tab.is_checked(amount_switch)
}

test "another service's answer of the same name has its own switch" {
  set_time_limit(240s)
  tab = open_at("Buy airtime", payment_with_amount())
  tab.type("Name of answer 1", "amount")
  write(tab, "Last message", Words(`Airtime: Ksh {amount}`, `Airtime: Ksh {amount}`))
  file = exported(tab)
  expect dialed(tab, file, "5 01000 1234") == "Airtime: Ksh 01000"
  expect dialed(tab, file, "2 0712345678 0012500 1 1234")
    == "Sent Ksh 12,500. Balance Ksh 4,250.00."
}

test "commas that take a screen over the limit withhold it, and block the export" {
  set_time_limit(240s)
  tab = open_at("Send money", payment_with_amount())
  tab.type("Last message in Swahili", "")
  tab.paste("Last message in Swahili", "{"a".repeat(151)}\{amount}")
  expect counts(tab)[9] == "160" and can_export(tab, "Send money")

  enter(tab, "Most digits in answer 2", "8")
  expect counts(tab)[9] == "161" and faulty_rows(tab) == ["Send money"]
  expect not can_export(tab, "Send money")
  tab.click(amount_switch)
  expect counts(tab)[9] == "159" and can_export(tab, "Send money")
}

test "the switch asks before its commas give a dead code the More that it needs" {
  set_time_limit(120s)
  labels = towns[..7].map(town => Words("{town} market", "Soko la {town}"))
  var design = sample_with(maize, it => {
    it.questions.push(Question { prompt: Words("Amount", "Kiasi"), name: "amount", most: 19 })
    it.questions.push(picking(Words(`Ksh {amount}`, `Ksh {amount}`), labels))
  })

  design.advertise(send_money, ["4", "1", "5", "98"])
  tab = open_at("Maize", design)
  expect counts(tab)[3] == "160"
  tab.click("Amount of money in answer 1")
  expect tab.texts(css("dialog .change")) is [only]
    and only.ends_with("After this, it lands partway through Maize.")
  tab.click("Cancel")
  expect not tab.is_checked("Amount of money in answer 1") and stored(tab) == design
}
