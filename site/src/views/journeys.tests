import test_tabs { css, open_tab, role, wait }
import ../helpers { select }

with test_tabs

test "the table lists every service, with the slowest first" {
  tab = open_tab("/")
  tab.click(role(:tab, "Journeys"))
  expect tab.count(css(".service")) == 16
  expect tab.texts(css(".service button"))[0] == "Electricity tokens"
  expect tab.texts(css(".service small"))[0] == "6 › 98 › 6 › 3 answers"
  expect (tab.texts(css(".daily"))[0], tab.texts(css(".replies"))[0]) == ("2,600", "6")

  // Seven screens take 14 seconds, and 29 keys take 29. At 15 a second, there are
  // 125 + 85 + 52 + 26 + 27 + 22 characters to read in English, and 132 + 133 + 71 + 28 + 26 + 33
  // in Swahili.
  expect tab.texts(css(".seconds"))[..2] == ["66 s", "72 s"]
  expect tab.texts(css(".verdict"))[..3] == ["Times out", "Tight", "In time"]
}

test "putting the most wanted first saves a reply, and the session" {
  set_time_limit(120s)
  tab = open_tab("/")
  select(tab, "Electricity tokens")
  tab.click("Watch Electricity tokens")
  wait(15s)
  expect tab.is_visible("Session timed out.")

  select(tab, "Pay a bill")
  tab.click("Put most wanted first")
  select(tab, "Electricity tokens")
  expect tab.texts(css(".summary strong, .seconds, .verdict"))
    == ["5 replies", "54 s", "56 s", "Tight"]
  expect tab.count(css(`.bars .risk-tight > [style="width: 70%;"]`)) == 1
  tab.click("Watch Electricity tokens")
  wait(15s)
  expect tab.texts(css(".clock, .words")) == ["4 s left", "Umelipa. Salio lako ni Ksh 4,250.00."]
}

test "a key or an edit stops a journey that's being played" {
  tab = open_tab("/")
  select(tab, "Beans")
  tab.click("Watch Beans")
  wait(1s)
  tab.click(each("Key 1", "Delete"))
  wait(10s)
  expect tab.texts(css(".trail")) == ["0 replies"]
}
