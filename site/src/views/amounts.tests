// Amount of money, from its switch to the handset and a gateway.
import test_tabs { BrowserTab, css, open_tab }
import ../helpers {
  can_export, counts, enter, exported, faulty_rows, open_at, screens, select, send, shown, stored,
  write,
}
import ../rules/design { Design }
import ../rules/fixtures { picking }
import ../rules/plain_gateway { Call, PlainFile }
import ../rules/question { Question }
import ../rules/sample { maize, read_back, sample_with, send_money, towns }
import ../rules/words { Language, Words }

with test_tabs

const amount_switch = "Amount of money in answer 2"

const sent =
  Words(`Sent Ksh {amount}. Balance Ksh {balance}.`, `Umetuma Ksh {amount}. Salio Ksh {balance}.`)

fn payment_with_amount() -> Design {
  sample_with(send_money, it => {
    it.questions[0].name = "phone"
    it.questions[1] = Question {
      ..it.questions[1],
      name: "amount",
      fewest: 2,
      most: 7,
      is_amount: true,
    }

    it.questions.insert(2, Question { prompt: read_back, kind: :confirm })
    it.message = sent
  })
}

// The first line that these replies lead to, which has to be the same on the handset and a gateway.
fn dialed(tab: BrowserTab, file: PlainFile, replies: Str, language: Language = :english) -> Text {
  var call = Call { at: file.start }
  expect call.refusals(file, replies) == []
  text = call.text(file, Map.of(["balance"], name => (Text(name), Text("4,250.00"))), language)

  tab.click(language.title)
  tab.paste("Reply", "*384*55*{replies.replace(" ", "*")}#")
  tab.press("enter")
  expect shown(tab) == text.replace("\n", " ")
  text.cut('\n').0
}

test "Amount of money starts off, and once it's on, the screens count its commas" {
  set_time_limit(240s)
  tab = open_tab("/")
  select(tab, "Send money")
  tab.type("Name of answer 1", "phone")
  tab.type("Name of answer 2", "amount")
  enter(tab, "Fewest digits in answer 2", "2")
  enter(tab, "Most digits in answer 2", "7")
  tab.click("Add a question")
  expect [1, 2, 3, 4].all(number => not tab.is_checked("Amount of money in answer {number}"))

  tab.type("Kind of question 4", "Confirm")
  write(tab, "Question 4", read_back)
  tab.click("Move question 4 up")
  write(tab, "Last message", sent)
  expect counts(tab)[4..6] == ["82", "89"] and not tab.is_visible("Amount of money in answer 3")
  tab.click(amount_switch)
  expect stored(tab) == payment_with_amount() and counts(tab)[4..6] == ["84", "91"]
  expect screens(tab, "sw")[2].starts_with("Tuma Ksh 9,999,999 kwa 9999")
}

test "an amount is typed as digits alone, listed as it was typed, and read back with commas" {
  set_time_limit(240s)
  tab = open_at("Send money", payment_with_amount())
  send(tab, "2 0712345678 5 12345678 00000500 1,000")
  expect shown(tab) == "Enter amount in Ksh 0. Back"
  send(tab, "0")
  expect shown(tab) == "Enter phone number 0. Back"

  tab.click("Restart")
  send(tab, "2 0712345678 50000")
  expect shown(tab) == "Send Ksh 50,000 to 0712345678? 1. Yes 2. No 0. Back"
  tab.click("Swahili")
  expect shown(tab) == "Tuma Ksh 50,000 kwa 0712345678? 1. Ndiyo 2. Hapana 0. Rudi"
  expect tab.texts(css(".trail .digit")) == ["2", "0712345678", "50000"]
  tab.click("English")
  send(tab, "1 1234")
  expect shown(tab) == "Sent Ksh 50,000. Balance Ksh 4,250.00."

  file = exported(tab)
  var call = Call { at: file.start }
  expect call.refusals(file, "2 0712345678 5 12345678 00000500 1,000 0")
    == ["5", "12345678", "00000500", "1,000"]
  expect call.text(file, Map(), :english) == "Enter phone number\n0. Back"
}

test "the handset and a gateway write each amount alike" {
  set_time_limit(240s)
  tab = open_at("Send money", payment_with_amount())
  file = exported(tab)
  for (typed, written) in [
    ("50000", "50,000"), ("999", "999"), ("1000", "1,000"), ("100000", "100,000"),
    ("1234567", "1,234,567"), ("000500", "500"), ("0001000", "1,000"), ("00", "0"),
  ] {
    expect dialed(tab, file, "2 0712345678 {typed}") == "Send Ksh {written} to 0712345678?"
  }

  expect dialed(tab, file, "2 0712345678 50000", language: :swahili)
    == "Tuma Ksh 50,000 kwa 0712345678?"
  expect dialed(tab, file, "2 0712345678 50000 1 1234") == "Sent Ksh 50,000. Balance Ksh 4,250.00."
  paid = "2 0712345678 0012500 1 1234"
  expect dialed(tab, file, paid) == "Sent Ksh 12,500. Balance Ksh 4,250.00."
  expect dialed(tab, file, paid, language: :swahili) == "Umetuma Ksh 12,500. Salio Ksh 4,250.00."
}

test "switching Amount of money off is one step to undo, and the switch outlasts a reload" {
  set_time_limit(120s)
  tab = open_at("Send money", payment_with_amount())
  tab.click(amount_switch)
  send(tab, "*384*55*2*0712345678*050000#")
  expect shown(tab) == "Send Ksh 050000 to 0712345678? 1. Yes 2. No 0. Back"
  tab.click("Undo")
  expect shown(tab) == "Send Ksh 50,000 to 0712345678? 1. Yes 2. No 0. Back"
  tab.reload()
  select(tab, "Send money")
  expect tab.is_checked(amount_switch)
}

test "a Pick one remembers Amount of money, and leaves its labels alone" {
  set_time_limit(240s)
  tab = open_at("Send money", payment_with_amount())
  tab.type("Kind of question 2", "Pick one")
  tab.click("Add an option to question 2")
  write(tab, "Label of option 1 of question 2", Words("5000", "5000"))
  expect not tab.is_visible(amount_switch)
  expect dialed(tab, exported(tab), "2 0712345678 1") == "Send Ksh 5000 to 0712345678?"
  select(tab, "Send money")
  tab.type("Kind of question 2", "Digits")
  expect tab.is_checked(amount_switch)
}

test "another service's answer of the same name has its own Amount of money" {
  set_time_limit(240s)
  tab = open_at("Buy airtime", payment_with_amount())
  tab.type("Name of answer 1", "amount")
  write(tab, "Last message", Words(`Airtime: Ksh {amount}`, `Airtime: Ksh {amount}`))
  file = exported(tab)
  expect dialed(tab, file, "5 01000 1234") == "Airtime: Ksh 01000"
  expect dialed(tab, file, "2 0712345678 0012500 1 1234")
    == "Sent Ksh 12,500. Balance Ksh 4,250.00."
}

test "commas that take a screen over the limit withhold it, and block the export" {
  set_time_limit(240s)
  tab = open_at("Send money", payment_with_amount())
  tab.type("Last message in Swahili", "")
  tab.paste("Last message in Swahili", "{"a".repeat(151)}\{amount}")
  expect counts(tab)[9] == "160" and can_export(tab, "Send money")

  enter(tab, "Most digits in answer 2", "8")
  expect counts(tab)[9] == "161" and faulty_rows(tab) == ["Send money"]
  expect not can_export(tab, "Send money")
  tab.click(amount_switch)
  expect counts(tab)[9] == "159" and can_export(tab, "Send money")
}

test "Amount of money asks before its commas give a dead code the More that it needs" {
  set_time_limit(120s)
  labels = towns[..7].map(town => Words("{town} market", "Soko la {town}"))
  var design = sample_with(maize, it => {
    it.questions.push(Question { prompt: Words("Amount", "Kiasi"), name: "amount", most: 19 })
    it.questions.push(picking(Words(`Ksh {amount}`, `Ksh {amount}`), labels))
  })

  design.advertise(send_money, ["4", "1", "5", "98"])
  tab = open_at("Maize", design)
  expect counts(tab)[3] == "160"
  tab.click("Amount of money in answer 1")
  expect tab.texts(css("dialog .change")) is [only]
    and only.ends_with("After this, it lands partway through Maize.")
  tab.click("Cancel")
  expect not tab.is_checked("Amount of money in answer 1") and stored(tab) == design
}
