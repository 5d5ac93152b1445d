// A Confirm, in a payment that's checked before it's sent.
import test_tabs { css, open_tab, role }
import ../helpers { counts, enter, exported, journey, open_at, select, send, shown, stored, write }
import ../rules/plain_gateway { Call }
import ../rules/sample { checked_payment, read_back }

with test_tabs

test "a payment gains lengths, names and a Confirm, which is counted and timed" {
  set_time_limit(240s)
  tab = open_tab("/")
  select(tab, "Send money")
  expect journey(tab)[..4] == ["4 replies", "2 › 3 answers", "43 s", "44 s"]
  tab.type("Name of answer 1", "phone")
  tab.type("Name of answer 2", "amount")
  for (number, fewest, most) in [(1, 10, 10), (2, 2, 6), (3, 4, 4)] {
    enter(tab, "Fewest digits in answer {number}", "{fewest}")
    enter(tab, "Most digits in answer {number}", "{most}")
  }

  tab.click("Add a question")
  tab.type("Kind of question 4", "Confirm")
  write(tab, "Question 4", read_back)
  tab.click("Move question 4 up")
  enter(tab, "Most digits in answer 2", "3")
  expect tab.value("Most digits in answer 2") == "6"

  tab.reload()
  select(tab, "Send money")
  expect stored(tab) == checked_payment() and counts(tab)[4..6] == ["51", "58"]
  expect journey(tab) == ["5 replies", "2 › 2 answers › 1 › 1 answer", "50 s", "50 s", "Tight"]
}

test "the handset checks each answer, reads them back, and only pays after a Yes" {
  set_time_limit(240s)
  tab = open_at("Send money", checked_payment())
  tab.click("Longest values")
  send(tab, "2 7 0712345678 5 1234567 500")
  expect shown(tab) == "Send Ksh 500 to 0712345678? 1. Yes 2. No 0. Back"
  send(tab, "0 750")
  tab.click("Swahili")
  send(tab, "3 98")
  expect shown(tab) == "Tuma Ksh 750 kwa 0712345678? 1. Ndiyo 2. Hapana 0. Rudi"
  send(tab, "2")
  expect shown(tab) == "Imeghairiwa." and tab.attribute("Reply", "placeholder") == "Session ended"
  expect tab.texts(css(".trail .digit")) == ["2", "0712345678", "500", "0", "750", "2"]

  tab.click("English")
  tab.click("Longest values")
  send(tab, "*384*55*2*0712345678*500*1*1234#")
  expect shown(tab) == "Paid. Your balance is Ksh 4,250.00."
  for code in ["*384*55*2*0712345678*500*2*1234#", "*384*55*2*0712345678*500*1234#"] {
    send(tab, code)
    expect shown(tab) == "These digits lead nowhere."
  }
}

test "a gateway with only the file and the values checks each answer, and only pays after a Yes" {
  set_time_limit(120s)
  tab = open_at("Send money", checked_payment())
  file = exported(tab)
  values =
    Map.of([("name", "Amina"), ("balance", "4,250.00")], pair => (Text(pair.0), Text(pair.1)))

  var call = Call { at: file.start }
  expect call.refusals(file, "2 7 0712345678 5 1234567 500") == ["7", "5", "1234567"]
  expect call.text(file, values, :english).starts_with("Send Ksh 500 to 0712345678?\n")
  expect call.refusals(file, "0 750 3 98") == ["3", "98"]
  expect call.text(file, values, :swahili).starts_with("Tuma Ksh 750 kwa 0712345678?\n")
  expect call.refusals(file, "2 0 1 1234") == ["0", "1", "1234"]
  expect call.text(file, values, :swahili) == "Imeghairiwa."

  for (ending, refused) in [("2 1234", 1), ("1234", 1), ("1 1234", 0)] {
    call = Call { at: file.start }
    expect call.refusals(file, "2 0712345678 500 {ending}").size == refused
  }

  expect call.text(file, values, :english) == "Paid. Your balance is Ksh 4,250.00."
}

test "a Confirm has the words from Settings, and its No ends the session" {
  set_time_limit(120s)
  tab = open_tab("/")
  select(tab, "Check balance")
  tab.type("Kind of question 1", "Confirm")
  tab.click(role(:tab, "Settings"))
  tab.type("Yes in English", "OK")
  tab.type("No in English", "Stop")
  tab.type("Cancelling message in English", "Bye")
  send(tab, "1 3")
  expect shown(tab) == "Enter your PIN 1. OK 2. Stop 0. Back"
  expect tab.is_visible("This screen doesn't take 3.")
  send(tab, "2 0")
  expect shown(tab) == "Bye"
  expect tab.is_visible("This session is over. Press Restart, or dial a code.")
}
