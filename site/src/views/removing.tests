import test_tabs { BrowserTab, css, open_tab, role, wait }
import ../helpers { select, send, shown }

with test_tabs

type Gesture = double_click | double_tap

fn Gesture.make(self, tab: BrowserTab, control: Str) {
  match self {
    :double_click => tab.double_click(control)
    :double_tap => for _ in 0..2 { tab.tap(control) }
  }
}

fn questions(tab: BrowserTab) -> List<Text> {
  List.filled_by(tab.count(css(".question")), at => tab.value("Question {at + 1} in English"))
}

test "a double click or tap on a question's × leaves the next question, and is one step to undo" {
  set_time_limit(120s)
  tab = open_tab("/")
  select(tab, "Send money")
  each(Gesture.double_click, :double_tap).make(tab, "Remove question 2")
  expect questions(tab) == ["Enter phone number", "Enter your PIN"]
  send(tab, "*384*55*2*0712345678#")
  expect shown(tab) == "Enter your PIN 0. Back"
  tab.click("Undo")
  expect questions(tab) == ["Enter phone number", "Enter amount in Ksh", "Enter your PIN"]
  expect tab.is_disabled("Undo")
}

test "a double click or tap on a value's × leaves the next value" {
  set_time_limit(120s)
  tab = open_tab("/")
  tab.click(role(:tab, "Settings"))
  each(Gesture.double_click, :double_tap).make(tab, "Remove value 3")
  expect tab.count(css(".inserts button")) == 3
  expect [1, 2, 3].map(at => tab.value("Name of value {at}")) == ["name", "balance", "price"]
}

test "two clicks or taps a second apart remove two questions, and so do two quick keys" {
  set_time_limit(120s)
  tab = open_tab("/")
  select(tab, "Send money")
  control = "Remove question 2"
  match each("click", "tap", "key") {
    "click" => for _ in 0..2 {
      tab.click(control)
      wait(1s)
    }
    "tap" => for _ in 0..2 {
      tab.tap(control)
      wait(1s)
    }
    else => {
      tab.press_in(control, "enter")
      tab.press("enter")
    }
  }

  expect questions(tab) == ["Enter phone number"]
}
