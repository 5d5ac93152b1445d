// A Pick one: writing and moving its options, and its screens and journey.
import json
import test_tabs { BrowserTab, css, open_tab, wait }
import ../helpers { counts, export, journey, open_at, screens, select, send, shown, stored, write }
import ../rules/fixtures { picking }
import ../rules/outline { Content }
import ../rules/sample { beans, maize, market_prices, towns }
import ../rules/words { Words }

with test_tabs

test "a Pick one is written option by option" {
  set_time_limit(240s)
  tab = open_tab("/")
  select(tab, "Maize")
  tab.click("Add a question")
  write(tab, "Question 1", Words("Which market?", "Soko gani?"))
  tab.type("Kind of question 1", "Pick one")
  tab.type("Name of answer 1", "town")
  for at, town in towns {
    tab.click("Add an option to question 1")
    tab.paste("Label of option {at + 1} of question 1 in English", "{town} market")
    tab.paste("Label of option {at + 1} of question 1 in Swahili", "Soko la {town}")
  }

  write(tab, "Last message", Words(`{town}: Ksh {price}`, `{town}: Ksh {price}`))
  expect stored(tab) == market_prices(false)
}

test "a Pick one breaks across screens, and its journey takes the last option" {
  set_time_limit(240s)
  tab = open_at("Maize", market_prices(false))
  expect screens(tab, "en")[0].ends_with("6. Machakos market 7. Nyeri market 98. More 0. Back")
  expect screens(tab, "sw")[1] == "Soko gani? 8. Soko la Meru 0. Rudi"
  expect counts(tab) == ["152", "157", "36", "34", "27", "28"]
  expect journey(tab) == ["4 replies", "4 › 1 › 98 › 8", "39 s", "39 s", "In time"]
  expect tab.texts(css(".figures dd"))[3] == "3 of 3"

  tab.click("Watch Maize")
  wait(15s)
  expect tab.texts(css(".trail .digit")) == ["4", "1", "98", "8"]
  send(tab, "*384*55*4*1*8#")
  expect shown(tab) == "Meru market: Ksh 3,800"
  tab.click("Swahili")
  expect shown(tab) == "Soko la Meru: Ksh 3,800"
  send(tab, "*384*55*4*1*9#")
  expect shown(tab) == "These digits lead nowhere."
}

test "Back from a Confirm returns to the first screen of the Pick one before it" {
  set_time_limit(120s)
  tab = open_at("Maize", market_prices(true))
  send(tab, "4 1 98 8")
  expect shown(tab) == "Meru market? 1. Yes 2. No 0. Back"
  send(tab, "0")
  expect shown(tab).starts_with("Which market? 1. Kitale market")
  send(tab, "2")
  expect shown(tab) == "Eldoret market? 1. Yes 2. No 0. Back"
  send(tab, "0 0")
  expect shown(tab) == "Market prices 1. Maize 2. Beans 0. Back"
}

fn open_with_options(labels: [Words], poster: [Text] = []) -> BrowserTab {
  var design = sample.sacco()
  if not poster.is_empty() { design.advertise(beans, poster) }
  questions = [picking(Words("Where?", "Wapi?"), labels)]
  design.outline.rewrite(maize, Content { label: Words("Maize", "Mahindi"), questions })
  open_at("Maize", design)
}

fn alerts(tab: BrowserTab) -> List<Text> { tab.texts(css(".editor .alert")) }

test "a Pick one is a fault until it has options, and each has a label" {
  set_time_limit(120s)
  tab = open_with_options([])
  expect alerts(tab) == ["Question 1 has no options yet."]
  tab.click("Watch Maize")
  wait(15s)
  expect shown(tab) == "Where? 0. Back"
  expect tab.is_visible("This question has no options yet, so no customer could get past it.")

  tab.click("Add an option to question 1")
  expect alerts(tab) == ["Option 1 of question 1 has no label."]
  expect tab.is_focused("Label of option 1 of question 1 in English")
  export(tab)
  expect tab.downloads().is_empty()

  select(tab, "Maize")
  tab.type("Label of option 1 of question 1 in English", "Meru")
  expect alerts(tab) == ["Some Swahili is missing."]
  export(tab)
  expect json.parse(tab.downloads()[0].body)
      .at("screens")
      .at("8.1")
      .at("options")
      .at("1")
      .at("swahili")
      .text()
    == "Meru"
}

test "options are renumbered as they're moved and removed, and outlast a change of kind" {
  set_time_limit(120s)
  tab = open_with_options([Words("A", "a"), Words("B", "b"), Words("C", "c")])
  tab.press_in("Move A", "space")
  for key in ["down", "down", "space"] { tab.press(key) }
  expect screens(tab, "sw")[0] == "Wapi? 1. b 2. c 3. a 0. Rudi" and tab.is_focused("Move A")
  tab.click("Remove option 2 of question 1")
  tab.type("Label of option 2 of question 1 in English", "D")
  tab.type("Kind of question 1", "Digits")
  expect screens(tab, "en")[0] == "Where? 0. Back"
  tab.type("Kind of question 1", "Pick one")
  expect screens(tab, "en")[0] == "Where? 1. B 2. D 0. Back"
  for _ in 0..4 { tab.click("Undo") }
  expect screens(tab, "en")[0] == "Where? 1. B 2. C 3. A 0. Back"
}

test "the 97th option is the last" {
  set_time_limit(120s)
  tab = open_with_options(List.filled(96, Words("A", "a")))
  tab.click("Add an option to question 1")
  expect tab.count(css(".option")) == 97 and tab.is_disabled("Add an option to question 1")
}

test "an option is dragged by its handle" {
  set_time_limit(120s)
  tab = open_with_options([Words("A", "a"), Words("B", "b"), Words("C", "c")])
  tab.resize(1400, 1400)
  tab.drag("Move C", "Move A")
  expect screens(tab, "en")[0] == "Where? 1. C 2. A 3. B 0. Back"
}

test "a new option or a new kind asks before it lets a dead code into this service" {
  set_time_limit(120s)
  tab = open_with_options([Words("A", "a")], poster: ["4", "1", "2"])
  if each(true, false) {
    tab.click("Add an option to question 1")
  } else {
    tab.type("Kind of question 1", "Confirm")
  }

  expect tab.texts(css("dialog code")) == ["*384*55*4*1*2#"]
  tab.click("Cancel")
  expect tab.value("Kind of question 1") == "pick_one" and tab.count(css(".option")) == 1
}

test "a finished label asks before it gives a dead code the More that it needs" {
  set_time_limit(120s)
  tab = open_with_options([Words("A", "a"), Words("B", "b".repeat(100))], poster: ["4", "1", "98"])
  field = "Label of option 1 of question 1 in Swahili"
  tab.paste(field, "a".repeat(100))
  expect tab.count(css("dialog")) == 0 and tab.texts(css(".screens h3")) == ["3 screens"]
  tab.press("enter")
  expect tab.texts(css("dialog code")) == ["*384*55*4*1*98#"]
  tab.click("Cancel")
  expect tab.value(field) == "a"
}
