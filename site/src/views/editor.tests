import test_tabs { css, open_tab }
import ../helpers { screens, select }

with test_tabs

test "a shorter Swahili label brings the menu onto one screen in both languages" {
  tab = open_tab("/")
  select(tab, "Mini statement")
  tab.type("Label in Swahili", "Taarifa")
  tab.click("Main menu")
  expect tab.texts(css(".length")) == ["159 / 160", "158 / 160"]
  tab.reload()
  expect screens(tab, "sw")[0].ends_with("7. Taarifa 9. Omba msaada")
}

test "a message that only overflows with the longest value isn't generated" {
  set_time_limit(120s)
  tab = open_tab("/")
  select(tab, "Ask for help")
  tab.type("Last message in Swahili", "a".repeat(146) + `{name}`)
  expect tab.texts(css(".withheld"))
    == ["Not generated until the other language fits.", "Not generated. Cut 2 characters."]
  expect screens(tab, "en") == []
}

test "a label's screen is shown as it's typed, and one that can't fit is named" {
  set_time_limit(120s)
  tab = open_tab("/")
  select(tab, "Beans")
  expect tab.texts(css(".listed-on pre"))[1] == "Bei za soko 1. Mahindi 2. Maharagwe 0. Rudi"
  tab.type("Label in Swahili", "a".repeat(137))
  expect tab.is_visible("Offered on screen 2 of Market prices")
  expect tab.texts(css(".listed-on .length")) == ["30 / 160", "160 / 160"]
  tab.type("Label in Swahili", "a".repeat(138))
  select(tab, "Market prices")
  expect tab.is_visible("The screen with option 2 is 1 character too long in Swahili.")
}

test "questions are added and removed" {
  tab = open_tab("/")
  select(tab, "Check balance")
  tab.click("Add a question")
  tab.type("Question 2 in English", "Which year?")
  tab.click("Remove question 1")
  expect tab.value("Question 1 in English") == "Which year?"
  expect screens(tab, "sw") == ["Which year? 0. Rudi", "Salio lako ni Ksh 9,999,999.00."]
}
