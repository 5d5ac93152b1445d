import test_tabs { css, open_tab, role }
import ../helpers { enter, select, show_checks }

with test_tabs

test "the figures follow the demand, the timeout and the shortcuts" {
  tab = open_tab("/")

  // The menus have 6 screens, and 16 services ask 26 questions. 20,600 sessions take 71,250
  // replies.
  expect tab.texts(css(".figures dd")) == ["48 of 48", "3.5", "2,600", "3 of 3"]
  select(tab, "Electricity tokens")
  enter(tab, "Times wanted a day", "12600")
  expect tab.texts(css(".figures dd"))[1..3] == ["4.3", "12,600"]
  tab.click(role(:tab, "Settings"))
  enter(tab, "Seconds a session", "72")
  select(tab, "Maize")
  tab.click("Delete")
  tab.click("Change anyway")
  expect tab.texts(css(".figures dd")) == ["47 of 47", "4.4", "0", "2 of 3"]
}

test "a longer value is counted wherever it's used, and each check leads to its choice" {
  set_time_limit(120s)
  tab = open_tab("/")
  tab.click(role(:tab, "Settings"))
  tab.type("Longest value 3", "m".repeat(133))
  expect tab.texts(css(".figures dd"))[0] == "46 of 48"
  tab.click(css("[role=tab] .badge", text: "4"))
  expect tab.texts(css(".finding")) == [
    "Maize A screen is 1 character too long in English.",
    "Beans A screen is 1 character too long in English.",
    "Electricity tokens Likely to time out: 72 s of 60 s in Swahili.",
    "TV subscription Little time to spare: 57 s of 60 s in Swahili.",
  ]
  tab.click(css(".finding strong", text: "Beans"))
  expect tab.value("Label in Swahili") == "Maharagwe"
}

test "a higher limit joins the main menu's screens, and senseless settings are refused" {
  tab = open_tab("/")
  tab.click(role(:tab, "Settings"))
  enter(tab, "Characters a screen", "0")
  enter(tab, "Service code", "hello")
  expect tab.is_disabled("Undo")
  enter(tab, "Characters a screen", "182")
  tab.click(role(:tab, "Screens"))
  expect tab.texts(css(".length")) == ["159 / 182", "174 / 182"]
}

test "the outline marks just the row whose words have a fault, whatever kind of row it is" {
  set_time_limit(120s)
  tab = open_tab("/")
  mark = `[role=img][aria-label="It has characters outside the basic GSM alphabet: [ ]"]`
  marked_rows = css(".top:has({mark}), .choice:has({mark}) .name")
  tab.type("Heading in English", "Mavuno [Sacco]")
  expect tab.texts(marked_rows) == ["Main menu"]
  select(tab, "Loans")
  tab.type("Heading in Swahili", "[]")
  select(tab, "Beans")
  tab.type("Label in Swahili", "[]")
  expect tab.texts(marked_rows) == ["Main menu", "Loans", "Beans"]
}

test "a journey is only listed while it leaves less than a fifth of the session" {
  set_time_limit(120s)
  tab = open_tab("/")
  all_clear = "Every screen fits, every journey has time to spare, and every shortcut works."
  tab.click(role(:tab, "Settings"))
  enter(tab, "Seconds a session", "89")
  show_checks(tab)
  expect tab.texts(css(".finding"))
    == ["Electricity tokens Little time to spare: 72 s of 89 s in Swahili."]
  expect not tab.is_visible(all_clear)

  tab.click(role(:tab, "Settings"))
  enter(tab, "Seconds a session", "90")
  show_checks(tab)
  expect tab.texts(css(".finding")) == [] and tab.is_visible(all_clear)
}

test "an unknown name, an unclosed brace and a stray one are each a fault, in that order" {
  set_time_limit(120s)
  tab = open_tab("/")
  select(tab, "Beans")
  tab.type("Last message in English", `{price} {bei} } {market`)
  show_checks(tab)
  expect tab.texts(css(".finding"))[..3] == [
    `Beans {bei} isn't an inserted value, so its length is unknown.`,
    `Beans A { has no } to close it.`,
    `Beans It has characters outside the basic GSM alphabet: }`,
  ]
  expect tab.texts(css(".finding strong"))[3] == "Electricity tokens"
}
