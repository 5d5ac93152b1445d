import test_tabs { css, open_tab, role }
import ../helpers { enter, screens, select }

with test_tabs

test "Back and More are reworded, and may use a new value" {
  tab = open_tab("/")
  tab.click(role(:tab, "Settings"))
  tab.click("Add a value")
  tab.type("Name of value 5", "n")
  tab.type("Longest value 5", "12")
  tab.click("Remove value 4")
  tab.type("More in English", `{n} more`)
  tab.type("Back in Swahili", "Nyuma")
  tab.click("Main menu")
  expect screens(tab, "en")[0].ends_with("98. 12 more")
  expect screens(tab, "sw")[1].ends_with("0. Nyuma")
  select(tab, "Maize")
  expect tab.texts(css(".editor .alert"))
    == [`{price} isn't an inserted value, so its length is unknown.`]
}

test "the customer's pace sets a journey's time" {
  tab = open_tab("/")
  tab.click(role(:tab, "Settings"))
  enter(tab, "Seconds to load a screen", "5")
  enter(tab, "Seconds to press a key", "3")
  enter(tab, "Characters read a second", "1")
  select(tab, "Check balance")

  // Three screens and seven keys take 36 seconds. There are 56 + 22 characters to read in English,
  // and 55 + 33 in Swahili.
  expect tab.texts(css(".seconds")) == ["114 s", "124 s"]
}
