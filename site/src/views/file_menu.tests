import test_tabs { BrowserTab, css, open_tab, role }
import ../helpers { export, listed, pick_from_file_menu, screens }

with test_tabs

fn choose_file(tab: BrowserTab, name: Str, bytes: [u8]) {
  tab.add_file(name, "application/json", bytes)
  tab.drop_files(css(".drop-zone"), [name])
}

test "a downloaded design opens again, and a damaged one changes nothing" {
  tab = open_tab("/")
  before = listed(tab)
  pick_from_file_menu(tab, "Download this design")
  saved = tab.downloads()[0].body
  pick_from_file_menu(tab, "Start an empty design")
  pick_from_file_menu(tab, "Open a design…")
  choose_file(tab, "cut.json", saved[..100])
  expect tab.is_visible("That isn't a design from this page, or it's damaged.")
  choose_file(tab, "whole.json", saved)
  expect listed(tab) == before
  tab.click("Undo")
  expect screens(tab, "sw") == ["Karibu"]
}

test "nothing replaces the designer's own work without asking" {
  set_time_limit(120s)
  tab = open_tab("/")
  tab.type("Heading in English", "Mine")
  item = each("Start an empty design", "Load the sample", "Open a design…")
  for answer in ["Keep mine", "Replace it"] {
    expect tab.value("Heading in English") == "Mine"
    pick_from_file_menu(tab, item)
    if item == "Open a design…" { choose_file(tab, "other.json", json.encode(blank())) }
    expect tab.is_visible("Replace your design?") and tab.is_focused("Keep mine")
    tab.click(answer)
    tab.reload()
  }

  expect tab.value("Heading in English").contains("Welcome")
}

test "an empty design has nothing to count, and can't be exported" {
  tab = open_tab("/")
  pick_from_file_menu(tab, "Start an empty design")
  expect tab.texts(css(".figures dd")) == ["1 of 1", "–", "0", "0 of 0"]
  tab.click(role(:tab, "Journeys"))
  expect tab.is_visible("Add a service to see how long it takes.")
  export(tab)
  expect tab.downloads().is_empty()
  expect tab.texts(css(".finding")) == ["Main menu It has no choices yet."]
}
