import test_tabs { BrowserTab, css, open_tab }
import ../helpers { enter, screens, select, send, shown }

with test_tabs

fn set_lengths(tab: BrowserTab, number: Int, fewest: Int, most: Int) {
  enter(tab, "Fewest digits in answer {number}", "{fewest}")
  enter(tab, "Most digits in answer {number}", "{most}")
}

fn lengths(tab: BrowserTab, number: Int) -> List<Text> {
  ["Fewest", "Usual", "Most"].map(field => tab.value("{field} digits in answer {number}"))
}

test "an entry that would put the usual length outside Fewest to Most is refused" {
  set_time_limit(120s)
  tab = open_tab("/")
  select(tab, "Send money")
  expect lengths(tab, 2) == ["1", "4", "40"]
  set_lengths(tab, 2, 2, 6)
  for (field, text) in [("Most", "3"), ("Fewest", "5"), ("Usual", "1"), ("Usual", "7")] {
    enter(tab, "{field} digits in answer 2", text)
    expect lengths(tab, 2) == ["2", "4", "6"]
  }

  expect tab.is_visible("The usual length has to be from Fewest to Most, and 7 isn't from 2 to 6.")
  set_lengths(tab, 2, 0, 41)
  enter(tab, "Usual digits in answer 2", "6")
  tab.reload()
  select(tab, "Send money")
  expect lengths(tab, 2) == ["2", "6", "6"]
}

test "the handset refuses a reply of another length, and says how many digits it needs" {
  set_time_limit(120s)
  tab = open_tab("/")
  select(tab, "Send money")
  set_lengths(tab, 1, 10, 10)
  set_lengths(tab, 2, 2, 6)
  send(tab, "2 7")
  expect tab.is_visible("This screen doesn't take 7. It needs 10 digits.")
  send(tab, "0712345678 1234567")
  expect tab.is_visible("This screen doesn't take 1234567. It needs 2 to 6 digits.")
  send(tab, "0")
  expect shown(tab) == "Enter phone number 0. Back"
}

test "a lower Fewest asks before it lets a dead code into the wrong service" {
  set_time_limit(120s)
  tab = open_tab("/")
  select(tab, "Send money")
  tab.click("Delete")
  tab.click("Change anyway")
  select(tab, "Buy airtime")
  send(tab, "*384*55*4*1#")
  expect shown(tab) == "Enter your PIN 0. Back"

  enter(tab, "Fewest digits in answer 1", "2")
  expect tab.count(css("dialog")) == 0 and shown(tab) == "These digits lead nowhere."
  enter(tab, "Fewest digits in answer 1", "1")
  expect tab.texts(css("dialog .change")) == [
    "*384*55*4*1# was advertised for Maize, and leads nowhere. "
      + "After this, it lands partway through Buy airtime.",
  ]
  tab.click("Cancel")
  expect lengths(tab, 1) == ["2", "4", "40"]
}

test "a question moves with its lengths and the focus, and each move is a step to undo" {
  set_time_limit(120s)
  tab = open_tab("/")
  select(tab, "Send money")
  expect tab.is_disabled("Move question 1 up") and tab.is_disabled("Move question 3 down")
  tab.click("Move question 1 down")
  tab.press("enter")
  expect screens(tab, "en")[..3]
    == ["Enter amount in Ksh 0. Back", "Enter your PIN 0. Back", "Enter phone number 0. Back"]
  expect lengths(tab, 3) == ["1", "10", "40"] and tab.is_focused("Move question 3 up")
  tab.click("Undo")
  expect tab.value("Question 2 in English") == "Enter phone number"
  tab.click("Move question 2 up")
  expect lengths(tab, 1) == ["1", "10", "40"] and tab.is_focused("Move question 1 down")
}

test "a question keeps its words and its lengths through a change of kind" {
  set_time_limit(120s)
  tab = open_tab("/")
  select(tab, "Send money")
  tab.type("Kind of question 1", "Confirm")
  expect screens(tab, "en")[0] == "Enter phone number 1. Yes 2. No 0. Back"
  expect screens(tab, "sw").last() == "Imeghairiwa."
  expect not tab.is_visible("Most digits in answer 1")
  expect tab.texts(css(".summary small")) == ["2 › 1 › 2 answers"]
  tab.type("Kind of question 1", "Digits")
  expect screens(tab, "en").size == 4 and lengths(tab, 1) == ["1", "10", "40"]
}
