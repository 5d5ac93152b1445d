// Whole services with each kind of question, from the editor to the handset and the export.
import json
import test_tabs { css, open_tab, role }
import ./helpers {
  can_export, counts, enter, export, faulty_rows, journey, open_at, screens, select, send, shown,
  stored, write,
}
import ./rules/plain_gateway { Call, PlainFile }
import ./rules/sample { checked_payment, market_prices, maize, read_back, sample_with, send_money }

with test_tabs

test "a payment gains lengths, names and a Confirm, which is counted and timed" {
  set_time_limit(240s)
  tab = open_tab("/")
  select(tab, "Send money")
  expect journey(tab)[..4] == ["4 replies", "2 › 3 answers", "43 s", "44 s"]
  tab.type("Name of answer 1", "phone")
  tab.type("Name of answer 2", "amount")
  for (number, fewest, most) in [(1, 10, 10), (2, 2, 6), (3, 4, 4)] {
    enter(tab, "Fewest digits in answer {number}", "{fewest}")
    enter(tab, "Most digits in answer {number}", "{most}")
  }

  tab.click("Add a question")
  tab.type("Kind of question 4", "Confirm")
  write(tab, "Question 4", read_back)
  tab.click("Move question 4 up")
  enter(tab, "Most digits in answer 2", "3")
  expect tab.value("Most digits in answer 2") == "6"

  tab.reload()
  select(tab, "Send money")
  expect stored(tab) == checked_payment() and counts(tab)[4..6] == ["51", "58"]
  expect journey(tab) == ["5 replies", "2 › 2 answers › 1 › 1 answer", "50 s", "50 s", "Tight"]
}

test "the handset checks each answer, reads them back, and only pays after a Yes" {
  set_time_limit(240s)
  tab = open_at("Send money", checked_payment())
  tab.click("Longest values")
  send(tab, "2 7 0712345678 5 1234567 500")
  expect shown(tab) == "Send Ksh 500 to 0712345678? 1. Yes 2. No 0. Back"
  send(tab, "0 750")
  tab.click("Swahili")
  send(tab, "3 98")
  expect shown(tab) == "Tuma Ksh 750 kwa 0712345678? 1. Ndiyo 2. Hapana 0. Rudi"
  send(tab, "2")
  expect shown(tab) == "Imeghairiwa." and tab.attribute("Reply", "placeholder") == "Session ended"
  expect tab.texts(css(".trail .digit")) == ["2", "0712345678", "500", "0", "750", "2"]

  tab.click("English")
  tab.click("Longest values")
  send(tab, "*384*55*2*0712345678*500*1*1234#")
  expect shown(tab) == "Paid. Your balance is Ksh 4,250.00."
  for code in ["*384*55*2*0712345678*500*2*1234#", "*384*55*2*0712345678*500*1234#"] {
    send(tab, code)
    expect shown(tab) == "These digits lead nowhere."
  }
}

test "so does a gateway that has only the exported file and the values" {
  set_time_limit(120s)
  tab = open_at("Send money", checked_payment())
  export(tab)
  file = json.decode<PlainFile>(tab.downloads()[0].body)
  values =
    Map.of([("name", "Amina"), ("balance", "4,250.00")], pair => (Text(pair.0), Text(pair.1)))

  var call = Call { at: file.start }
  expect call.refusals(file, "2 7 0712345678 5 1234567 500") == ["7", "5", "1234567"]
  expect call.text(file, values, :english).starts_with("Send Ksh 500 to 0712345678?\n")
  expect call.refusals(file, "0 750 3 98") == ["3", "98"]
  expect call.text(file, values, :swahili).starts_with("Tuma Ksh 750 kwa 0712345678?\n")
  expect call.refusals(file, "2 0 1 1234") == ["0", "1", "1234"]
  expect call.text(file, values, :swahili) == "Imeghairiwa."

  for (ending, refused) in [("2 1234", 1), ("1234", 1), ("1 1234", 0)] {
    call = Call { at: file.start }
    expect call.refusals(file, "2 0712345678 500 {ending}").size == refused
  }

  expect call.text(file, values, :english) == "Paid. Your balance is Ksh 4,250.00."
}

test "an answer is counted at its own Most, whatever another service calls by its name" {
  set_time_limit(240s)
  tab = open_at("Send money", checked_payment())
  tab.type(
    "Question 3 in Swahili",
    `{name}, thibitisha kutuma Ksh {amount} kwa nambari {phone}. Salio lako ni Ksh {balance}.`,
  )
  expect counts(tab)[5] == "129"
  enter(tab, "Most digits in answer 2", "37")
  expect counts(tab)[5] == "160" and can_export(tab, "Send money")

  enter(tab, "Most digits in answer 2", "38")
  expect tab.texts(css(".withheld"))
    == ["Not generated until the other language fits.", "Not generated. Cut 1 character."]
  expect not can_export(tab, "Send money")

  enter(tab, "Most digits in answer 2", "37")
  select(tab, "Buy airtime")
  tab.type("Name of answer 1", "amount")
  expect can_export(tab, "Send money") and faulty_rows(tab) == [] and counts(tab)[5] == "160"
}

test "a misused name marks its row and blocks the export, until one Undo" {
  set_time_limit(240s)
  tab = open_at("Send money", checked_payment())
  for slip in ["too soon", "phone", "balance", "label", "other service"] {
    row = if slip == "other service" { "Buy airtime" } else { "Send money" }
    select(tab, row)
    match slip {
      "too soon" => tab.click("Move question 3 up")
      "label" => tab.type("Label in Swahili", `Tuma {amount}`)
      "other service" => tab.type("Last message in English", `Sent to {phone}`)
      else => tab.type("Name of answer 4", slip)
    }

    expect faulty_rows(tab) == [row] and not can_export(tab, row)
    tab.click("Undo")
    expect faulty_rows(tab) == [] and stored(tab) == checked_payment()
  }

  expect can_export(tab, "Send money")
}

test "Use plain characters mends an option's label and the cancelling message" {
  set_time_limit(240s)
  tab = open_at("Maize", market_prices(true))
  label = "Label of option 8 of question 1 in Swahili"
  tab.type(label, "Soko la Murang’a")
  tab.click(role(:tab, "Settings"))
  tab.type("Cancelling message in English", "Cancelled…")
  export(tab)
  expect tab.downloads().is_empty()
    and tab.texts(css(".finding"))[..2] == [
      "Maize It has characters outside the basic GSM alphabet: ’",
      "Cancelling message It has characters outside the basic GSM alphabet: …",
    ]

  tab.click("Use plain characters")
  expect can_export(tab, "Maize") and tab.value(label) == "Soko la Murang'a"
  expect screens(tab, "en").last() == "Cancelled..."
}

test "five questions fit a phone, where each option's labels can still be read" {
  set_time_limit(120s)
  markets = market_prices(false).outline.get(maize)?.content.questions else []
  payment = checked_payment().outline.get(send_money)?.content.questions else []
  tab = open_at("Send money", sample_with(send_money, it => it.questions = markets + payment))
  tab.resize(each(360, 800), 800)
  expect tab.count(css(".question")) == 5
  expect not tab.overflows_horizontally(css("html"))
  expect not tab.overflows_horizontally(css("[role=tabpanel]"))
  expect tab.bounding_box("Label of option 6 of question 1 in Swahili").width > 140
  expect tab.bounding_box("Fewest digits in answer 2").y
    == tab.bounding_box("Most digits in answer 2").y
}
