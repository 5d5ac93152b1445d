import json
import test_tabs { BrowserTab, css, open_tab, wait }
import ../helpers { export, screens, select, shown }
import ../rules/fixtures { picking }
import ../rules/outline { Content }
import ../rules/sample
import ../rules/words { Words }

with test_tabs

const maize = 8

fn open_with(labels: [Words]) -> BrowserTab {
  var design = sample.sacco()
  questions = [picking(Words("Where?", "Wapi?"), labels)]
  design.outline.rewrite(maize, Content { label: Words("Maize", "Mahindi"), questions })
  tab = open_tab("/")
  tab.store(:local, "design", json.encode(design))
  select(tab, "Maize")
  tab
}

fn alerts(tab: BrowserTab) -> List<Text> { tab.texts(css(".editor .alert")) }

test "a Pick one is a fault until it has options, and each has a label" {
  set_time_limit(120s)
  tab = open_with([])
  expect alerts(tab) == ["Question 1 has no options yet."]
  tab.click("Watch Maize")
  wait(15s)
  expect shown(tab) == "Where? 0. Back"
  expect tab.is_visible("This question has no options yet, so no customer could get past it.")

  tab.click("Add an option to question 1")
  expect alerts(tab) == ["Option 1 of question 1 has no label."]
  expect tab.is_focused("Label of option 1 of question 1 in English")
  export(tab)
  expect tab.downloads().is_empty()

  select(tab, "Maize")
  tab.type("Label of option 1 of question 1 in English", "Meru")
  expect alerts(tab) == ["Some Swahili is missing."]
  export(tab)
  expect json.parse(tab.downloads()[0].body)
      .at("screens")
      .at("8.1")
      .at("options")
      .at("1")
      .at("swahili")
      .text()
    == "Meru"
}

test "options are renumbered as they're moved and removed, and outlast a change of kind" {
  set_time_limit(120s)
  tab = open_with([Words("A", "a"), Words("B", "b"), Words("C", "c")])
  tab.press_in("Move A", "space")
  for key in ["down", "down", "space"] { tab.press(key) }
  expect screens(tab, "sw")[0] == "Wapi? 1. b 2. c 3. a 0. Rudi" and tab.is_focused("Move A")
  tab.click("Remove option 2 of question 1")
  tab.type("Label of option 2 of question 1 in English", "D")
  tab.type("Kind of question 1", "Digits")
  expect screens(tab, "en")[0] == "Where? 0. Back"
  tab.type("Kind of question 1", "Pick one")
  expect screens(tab, "en")[0] == "Where? 1. B 2. D 0. Back"
  for _ in 0..4 { tab.click("Undo") }
  expect screens(tab, "en")[0] == "Where? 1. B 2. C 3. A 0. Back"
}

test "the 97th option is the last" {
  set_time_limit(120s)
  tab = open_with(List.filled(96, Words("A", "a")))
  tab.click("Add an option to question 1")
  expect tab.count(css(".option")) == 97 and tab.is_disabled("Add an option to question 1")
}
