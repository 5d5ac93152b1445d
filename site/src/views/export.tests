// When the page exports the screens, refuses to, or asks first.
import json
import test_tabs { css, open_tab, role }
import ../helpers { advertise_and_delete_beans, delete_send_money, export, select }

with test_tabs

test "the export has each screen's words, and where each reply leads" {
  tab = open_tab("/")
  export(tab)
  script = json.parse(tab.downloads()[0].body)
  all = script.at("screens")
  expect all.entries().list().size == 48 and script.at("longest_values").at("name").int() == 16
  expect all.at("0.1").at("replies").at("98").text() == "0.2"
  expect all.at("0.2").at("swahili").text()
    == "Mavuno Sacco. Karibu, \{name}\n7. Taarifa fupi ya akaunti\n9. Omba msaada\n0. Rudi"
  expect all.at("0.2").at("replies").at("1").text() == "1.1"
  expect all.at("1.1").at("answer").text() == "1.2"
  expect (all.at("1.1").at("fewest").int(), all.at("1.1").at("most").int()) == (1, 40)
  expect all.at("1.2").at("replies").entries().list().is_empty()
}

test "a value of unknown length stops the export, and the checks say why" {
  tab = open_tab("/")
  tab.type("Heading in Swahili", `Karibu {jina}`)
  export(tab)
  expect tab.downloads().is_empty()
  expect tab.texts(css(".finding"))[0]
    == `Main menu {jina} isn't an inserted value, so its length is unknown.`
}

test "a question with no words stops the export, and the page says so and shows Checks" {
  tab = open_tab("/")
  select(tab, "Beans")
  tab.click("Add a question")
  export(tab)
  expect tab.downloads().is_empty()
  expect tab.is_visible("Some screens can't be sent as they are. Mend those, and then export.")
  expect tab.texts(css(".finding"))[0] == "Beans A question has no words."
}

test "the export asks while a shortcut is broken, and says what each such code does" {
  set_time_limit(120s)
  tab = delete_send_money()
  tab.click("Change anyway")
  export(tab)
  expect tab.texts(css("dialog h2, dialog p, dialog button")) == [
    "Export with 2 broken shortcuts?",
    "*384*55*3*1# opens Maize. It was advertised for Emergency loan. "
      + "*384*55*4*1# lands partway through Buy airtime. It was advertised for Maize.",
    "Cancel",
    "Export anyway",
  ]
  tab.click("Cancel")
  expect tab.downloads().is_empty()
  export(tab)
  tab.click("Export anyway")
  expect tab.downloads().map(file => file.name) == ["menu-screens.json"]

  tab.click(role(:tab, "Shortcuts"))
  tab.click("Repair it by pinning Loans to 3")
  tab.click("Repair it by pinning Market prices to 4")
  export(tab)
  expect tab.downloads().size == 2
}

test "the export's question lapses when another tab edits, and a fault blocks it unasked" {
  set_time_limit(120s)
  tab = advertise_and_delete_beans()
  export(tab)
  expect tab.is_visible("Export anyway")
  open_tab("/").type("Heading in English", "€")
  expect not tab.is_visible("Export anyway")
  export(tab)
  expect not tab.is_visible("Export anyway") and tab.downloads().is_empty()
}
