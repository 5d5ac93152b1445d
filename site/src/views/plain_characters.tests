// Characters outside the GSM alphabet, and Use plain characters.
import json
import test_tabs { css, open_tab, role }
import ../helpers { can_export, enter, export, open_at, screens, select, show_checks }
import ../rules/sample { market_prices }

with test_tabs

test "a character that the network can't take blocks the export, but an accent that it can doesn't" {
  set_time_limit(120s)
  tab = open_tab("/")
  tab.type("Heading in English", "Mavuno [Sacco]")
  export(tab)
  expect tab.downloads().is_empty() and not tab.is_visible("Use plain characters")
  expect tab.texts(css(".finding"))[0]
    == "Main menu It has characters outside the basic GSM alphabet: [ ]"

  tab.click("Main menu")
  tab.type("Heading in English", "Mavuno Café (Sacco)")
  export(tab)
  expect tab.downloads().size == 1
}

test "Use plain characters mends a pasted label in one step" {
  set_time_limit(120s)
  tab = open_tab("/")
  fault = "Beans It has characters outside the basic GSM alphabet: ’ – …"
  select(tab, "Beans")
  tab.type("Label in Swahili", "Ng’ombe – bei…")
  expect tab.texts(css(".listed-on .length"))[1] == "48 / 160"
  export(tab)
  expect tab.downloads().is_empty() and tab.texts(css(".finding"))[0] == fault

  tab.click("Use plain characters")
  expect not tab.is_visible("Use plain characters")
  select(tab, "Beans")
  expect tab.value("Label in Swahili") == "Ng'ombe - bei..."
  expect tab.texts(css(".listed-on .length"))[1] == "50 / 160"
  export(tab)
  expect tab.downloads().size == 1

  tab.click("Undo")
  expect tab.value("Label in Swahili") == "Ng’ombe – bei…"
  tab.click(css("[role=tab] .badge"))
  expect tab.texts(css(".finding"))[0] == fault
}

test "Use plain characters mends a value" {
  set_time_limit(120s)
  tab = open_tab("/")
  tab.click(role(:tab, "Settings"))
  tab.type("Longest value 1", "Wanjiku Ng’ang’a")
  export(tab)
  expect tab.downloads().is_empty()
  tab.click("Use plain characters")
  tab.click(role(:tab, "Settings"))
  expect tab.value("Longest value 1") == "Wanjiku Ng'ang'a"
  export(tab)
  expect json.parse(tab.downloads()[0].body).at("longest_values").at("name").int() == 16
}

test "Use plain characters mends an option's label and the cancelling message" {
  set_time_limit(240s)
  tab = open_at("Maize", market_prices(true))
  label = "Label of option 8 of question 1 in Swahili"
  tab.type(label, "Soko la Murang’a")
  tab.click(role(:tab, "Settings"))
  tab.type("Cancelling message in English", "Cancelled…")
  export(tab)
  expect tab.downloads().is_empty()
    and tab.texts(css(".finding"))[..2] == [
      "Maize It has characters outside the basic GSM alphabet: ’",
      "Cancelling message It has characters outside the basic GSM alphabet: …",
    ]

  tab.click("Use plain characters")
  expect can_export(tab, "Maize") and tab.value(label) == "Soko la Murang'a"
  expect screens(tab, "en").last() == "Cancelled..."
}

test "a value's characters only count once it's used, even if just the cancelling message uses it" {
  set_time_limit(240s)
  tab = open_tab("/")
  show_checks(tab)
  at_first = tab.texts(css(".finding"))
  tab.click(role(:tab, "Settings"))
  tab.click("Add a value")
  tab.type("Name of value 5", "desk")
  tab.type("Typical value 5", "Meru")
  tab.type("Longest value 5", "Murang’a")
  show_checks(tab)
  expect tab.texts(css(".finding")) == at_first and not tab.is_visible("Use plain characters")

  message = `Imeghairiwa. Piga {desk}.`
  tab.click(role(:tab, "Settings"))
  tab.type("Cancelling message in Swahili", message)
  show_checks(tab)
  fault = `Cancelling message The value {desk} has characters outside the basic GSM alphabet: ’`
  expect tab.texts(css(".finding")) == [Text(fault)] + at_first

  tab.click("Use plain characters")
  expect tab.texts(css(".finding")) == at_first
  tab.click(role(:tab, "Settings"))
  expect tab.value("Longest value 5") == "Murang'a"
  expect tab.value("Cancelling message in Swahili") == message
}

test "Use plain characters asks first if its full stops move a break that a shortcut counts on" {
  set_time_limit(120s)
  tab = open_tab("/")

  // Market prices still fits on one screen, so two Backs from Beans reach the main menu.
  select(tab, "Beans")
  tab.click("Add a question")
  tab.type("Label in Swahili", "…".repeat(43))
  tab.click(role(:tab, "Shortcuts"))
  enter(tab, "A code that's already advertised", "4*2*0*0*2")
  tab.click(css("[role=tab] .badge"))
  tab.click("Use plain characters")
  expect tab.texts(css("dialog .change"))
    == ["*384*55*4*2*0*0*2# opens Send money. After this, it opens Beans."]
  tab.click("Cancel")
  expect tab.is_visible("Use plain characters")
}
