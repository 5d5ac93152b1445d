import test_tabs { BrowserTab, css, open_tab, role, wait }
import ../helpers { enter, select, send, shown }

with test_tabs

test "the same digits reach the same service in both languages" {
  tab = open_tab("/")
  send(tab, "6 98 6")
  expect shown(tab) == "Enter meter number 0. Back"
  tab.click("Restart")
  tab.click("Swahili")
  send(tab, "6 98")
  expect shown(tab)
    == "Ungependa kulipa bili gani? 5. Malipo ya televisheni 6. Tokeni za umeme 0. Rudi"
  send(tab, "6")
  expect shown(tab) == "Weka nambari ya mita 0. Rudi"
  expect tab.texts(css(".trail span")) == ["3 replies", "6", "98", "6"]
}

test "the keypad finishes a service, which stops the clock" {
  tab = open_tab("/")
  for button in ["Erase", "Key 1", "Key 5", "Erase", "Send", "Send", "Key 7", "Send"] {
    tab.click(button)
  }

  wait(2m)
  expect shown(tab) == "Your balance is Ksh 4,250.00."
  tab.click("Longest values")
  expect shown(tab) == "Your balance is Ksh 9,999,999.00."
}

test "the clock starts with the first key, and a session that has timed out takes no reply" {
  tab = open_tab("/")
  wait(2m)
  send(tab, "8")
  expect tab.is_visible("This screen doesn't take 8.")
  wait(59s)
  expect tab.texts(css(".clock")) == ["1 s left"]
  wait(1s)
  send(tab, "1")
  expect shown(tab) == "Session timed out." and tab.is_visible("0 replies")
  tab.click("Restart")
  expect tab.texts(css(".clock")) == ["60 s left"]
}

test "a shortcut is dialed by hand or from the list, and stops working once its service is deleted" {
  tab = open_tab("/")
  send(tab, "*384*55*3*1#")
  expect shown(tab) == "Enter amount in Ksh 0. Back"
  tab.click(role(:tab, "Shortcuts"))
  tab.click("Dial *384*55*4*1#")
  expect shown(tab) == "Today at Kitale: Ksh 3,800 a bag."
  send(tab, "*384*55*9#")
  select(tab, "Ask for help")
  tab.click("Delete")
  expect shown(tab) == "These digits lead nowhere."
}

const withheld = "This screen is too long to send."
const refusal = "This screen is too long to send, so no customer could reply to it."

fn open_with_limit(limit: Int) -> BrowserTab {
  tab = open_tab("/")
  tab.click(role(:tab, "Settings"))
  enter(tab, "Characters a screen", "{limit}")
  tab
}

test "a withheld screen takes no reply, but a whole code still gets past it" {
  tab = open_with_limit(60)
  send(tab, "1")
  expect shown(tab) == withheld and tab.is_visible("0 replies") and tab.is_visible(refusal)
  send(tab, "*384*55*1#")
  expect shown(tab) == "Enter your PIN 0. Back"
  tab.click("Restart")
  expect shown(tab) == withheld and not tab.is_visible(refusal)
}

// Each kind of screen on the way to Electricity tokens, by a field that's on it and the replies
// that reach it.
table Obstacle | row: Str             | field: Str                | replies: Int {
  first_page   | "Pay a bill"         | "Heading in Swahili"      | 1
  later_page   | "TV subscription"    | "Label in Swahili"        | 2
  question     | "Electricity tokens" | "Question 2 in English"   | 4
  last_message | "Electricity tokens" | "Last message in Swahili" | 6
}

test "by hand or watched, a journey goes as far as its first withheld screen, and no further" {
  set_time_limit(240s)
  obstacle = Obstacle.all[each(0..Obstacle.all.size)]
  tab = open_tab("/")
  tab.click(role(:tab, "Settings"))
  enter(tab, "Seconds a session", "600")
  select(tab, obstacle.row)
  tab.paste(obstacle.field, "a".repeat(160))
  stopped: List<Text> = [withheld, obstacle.replies.with_noun("reply", "replies"), refusal]
  state = css(".words, .trail span:first-child, .note")

  send(tab, "6 98 6 123 50 1234 0")
  expect tab.texts(state) == stopped

  select(tab, "Electricity tokens")
  tab.click("Watch Electricity tokens")
  wait(30s)
  expect tab.texts(state) == stopped and tab.value("Reply") == ""
}

test "a dialed code whose reply is empty or has a space leads nowhere" {
  set_time_limit(120s)
  tab = open_tab("/")
  for code in ["*384*55*2*0712 345 678#", "*384*55*5*1 000#", "*384*55*2**5*6#", "*384*55*2*#"] {
    enter(tab, "Reply", code)
    expect shown(tab) == "These digits lead nowhere."
    tab.click("Restart")
  }

  enter(tab, "Reply", " *384*55*2*0712345678# ")
  expect shown(tab) == "Enter amount in Ksh 0. Back"
  enter(tab, "Reply", "*384*55#")
  expect shown(tab).starts_with("Mavuno Sacco. Welcome, Amina 1. Check balance")
}
