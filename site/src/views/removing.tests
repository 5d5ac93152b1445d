import test_tabs { BrowserTab, css, open_tab, role, wait }
import ../helpers { load, select, send, shown, stored }
import ../rules/design { Design }
import ../rules/fixtures { picking }
import ../rules/outline { Content }
import ../rules/question { Question }
import ../rules/sample
import ../rules/words { Words }
import ../workspace { Panel }

with test_tabs

type Gesture = double_click | double_tap

fn Gesture.make(self, tab: BrowserTab, control: Str) {
  match self {
    :double_click => tab.double_click(control)
    :double_tap => {
      // The second tap is on the same spot, whatever is there by then.
      tab.hover(control)
      box = tab.bounding_box(control)
      for _ in 0..2 {
        tab.finger_down(css("body"), box.x + box.width / 2.0, box.y + box.height / 2.0)
        tab.finger_up()
      }
    }
  }
}

fn questions(tab: BrowserTab) -> List<Text> {
  List.filled_by(tab.count(css(".question")), at => tab.value("Question {at + 1} in English"))
}

test "a double click or tap on a question's × leaves the next question, and is one step to undo" {
  set_time_limit(120s)
  tab = open_tab("/")
  select(tab, "Send money")
  each(Gesture.double_click, :double_tap).make(tab, "Remove question 2")
  expect questions(tab) == ["Enter phone number", "Enter your PIN"]
  send(tab, "*384*55*2*0712345678#")
  expect shown(tab) == "Enter your PIN 0. Back"
  tab.click("Undo")
  expect questions(tab) == ["Enter phone number", "Enter amount in Ksh", "Enter your PIN"]
  expect tab.is_disabled("Undo")
}

test "a double click or tap on a value's × leaves the next value" {
  set_time_limit(120s)
  tab = open_tab("/")
  tab.click(role(:tab, "Settings"))
  each(Gesture.double_click, :double_tap).make(tab, "Remove value 3")
  expect tab.count(css(".inserts button")) == 3
  expect [1, 2, 3].map(at => tab.value("Name of value {at}")) == ["name", "balance", "price"]
}

test "two clicks or taps a second apart remove two questions, and so do two quick keys" {
  set_time_limit(120s)
  tab = open_tab("/")
  select(tab, "Send money")
  control = "Remove question 2"
  match each("click", "tap", "key") {
    "click" => for _ in 0..2 {
      tab.click(control)
      wait(1s)
    }
    "tap" => for _ in 0..2 {
      tab.tap(control)
      wait(1s)
    }
    else => {
      tab.press_in(control, "enter")
      tab.press("enter")
    }
  }

  expect questions(tab) == ["Enter phone number"]
}

test "a double click on Delete doesn't answer its question, and Cancel gives the focus back" {
  set_time_limit(120s)
  tab = open_tab("/")
  select(tab, "Send money")
  tab.double_click("Delete")
  wait(1s)
  tab.click("Cancel")
  expect tab.is_focused("Delete") and tab.is_disabled("Undo")
}

// The sample, with several of each thing that can be removed. Nothing asks before Ask for help
// goes.
fn crowded() -> Design {
  var design = sample.sacco()
  help = design.outline.choices.last() else panic("the sample has choices")
  towns = picking(Words {}, [Words("Kitale", ""), Words("Meru", ""), Words("Voi", "")])
  questions: List<Question> = [Question { usual: 5 }, towns, Question { usual: 6 }]
  design.outline.rewrite(help.id, Content { ..help.content, questions })
  design
}

fn things_in(design: Design) -> Int {
  asked = design.outline.choices.flat_map(choice => choice.content.questions)
  design.outline.choices.size
    + asked.sum(question => 1 + question.options.size)
    + design.format.inserts.size
    + design.shortcuts.size
}

fn start_over(tab: BrowserTab, panel: Panel) {
  tab.press("escape")
  load(tab, crowded())
  select(tab, "Ask for help")
  tab.click(role(:tab, panel.title))
}

// They're read off the page, so a button that's added later is tried too.
fn buttons_in_panel(tab: BrowserTab) -> List<Text> {
  names = tab.screen().split('[').list()[1..].map(rest => Text(rest.cut(']').0))
  names
    .flat_map(name => [
      css("[role=tabpanel] button[aria-label='{name}']"),
      css("[role=tabpanel] button:not([aria-label])", text: name),
    ])
    .filter(button => tab.count(button) == 1)
}

test "any button that removes something removes no more at a double click or tap" {
  set_time_limit(240s)
  (panel, removers) = each((Panel.editor, 7), (Panel.shortcuts, 3), (Panel.settings, 4))
  tab = open_tab("/")
  start_over(tab, panel)
  var tried = 0
  for button in buttons_in_panel(tab) {
    start_over(tab, panel)
    tab.click(button)
    after_one_click = stored(tab) else panic("no design is saved")
    if things_in(after_one_click) >= things_in(crowded()) { continue }

    tried += 1
    for gesture in Gesture.all {
      start_over(tab, panel)
      gesture.make(tab, button)
      expect stored(tab) == after_one_click
      tab.click("Undo")
      expect stored(tab) == crowded() and tab.is_disabled("Undo")
    }
  }

  expect tried == removers
}
