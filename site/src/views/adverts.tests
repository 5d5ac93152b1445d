import json
import test_tabs { BrowserTab, css, open_tab, role }
import ../helpers {
  advertise_and_delete_beans, delete_send_money, enter, listed, open_at, select, verdicts,
}
import ../rules/outline { Content }
import ../rules/sample { loans, send_money }
import ../rules/words { Words }

with test_tabs

test "a change that would break shortcuts waits, and Escape drops it" {
  tab = delete_send_money()
  expect tab.texts(css("dialog .change")) == [
    "*384*55*3*1# opens Emergency loan. After this, it opens Maize.",
    "*384*55*4*1# opens Maize. After this, it lands partway through Buy airtime.",
  ]
  tab.press("escape")
  expect listed(tab)[1] == "2 Send money" and tab.is_disabled("Undo")
}

test "pins keep the shortcuts through the change" {
  tab = delete_send_money()
  expect tab.is_visible("Nothing breaks if you also pin Loans to 3 and Market prices to 4.")
  tab.click("Pin and change")
  expect listed(tab)[..3] == ["1 Check balance", "2 Buy airtime", "3 Loans"]
  expect verdicts(tab) == ["Works", "Works", "Works"]
}

test "shortcuts that were broken anyway stay flagged until they're repaired" {
  tab = delete_send_money()
  tab.click("Change anyway")
  expect verdicts(tab)
    == ["Works", "Broken: it opens Maize", "Broken: it lands partway through Buy airtime"]
  tab.click("Repair it by pinning Loans to 3")
  tab.click("Forget *384*55*4*1#")
  expect verdicts(tab) == ["Works", "Works"]
}

test "a shortcut is recorded from the editor or by its code, and only once" {
  tab = open_tab("/")
  select(tab, "Beans")
  tab.click("Advertise")
  tab.click(role(:tab, "Shortcuts"))
  field = "A code that's already advertised"
  enter(tab, field, "*384*55*4*2#")
  expect tab.is_visible("That code is already listed.")
  enter(tab, field, "*384*55*8#")
  expect tab.is_visible("That code leads nowhere in these menus.")
  enter(tab, field, "6*6")
  expect tab.texts(css(".advert strong"))[3..] == ["Beans", "Electricity tokens"]
}

test "a whole code with an empty reply or a space isn't listed, though the short forms are" {
  set_time_limit(120s)
  tab = open_tab("/")
  tab.click(role(:tab, "Shortcuts"))
  field = "A code that's already advertised"
  for code in ["*384*55**4*2#", "*384*55*4 2#"] {
    enter(tab, field, code)
    expect tab.count(css(".advert")) == 3 and tab.is_visible("Type a code such as *384*55*2*1#.")
  }

  for short in ["4 2", "4*2"] {
    enter(tab, field, short)
    expect tab.texts(css(".advert code, .advert strong"))[6..] == ["*384*55*4*2#", "Beans"]
    tab.click("Undo")
  }
}

// This code needs the main menu to have a second screen.
fn advertise_with_more() -> BrowserTab {
  tab = open_tab("/")
  tab.click(role(:tab, "Shortcuts"))
  enter(tab, "A code that's already advertised", "*384*55*98*7#")
  tab
}

const lost_more = "*384*55*98*7# opens Mini statement. After this, it leads nowhere."

const heading = "Heading in Swahili"
const first_heading = `Mavuno Sacco. Karibu, {name}`

fn working(tab: BrowserTab) -> Text { tab.texts(css(".figures dd"))[3] }

test "a rewording that breaks nothing is typed in full, and undone in one step" {
  set_time_limit(120s)
  tab = advertise_with_more()
  tab.click(role(:tab, "Screens"))
  tab.type(heading, `Karibu Mavuno Sacco yetu, {name}`)
  tab.press("tab")
  expect tab.count(css("dialog")) == 0 and working(tab) == "4 of 4"
  expect tab.texts(css(".length")) == ["134 / 160", "146 / 160", "81 / 160", "92 / 160"]
  tab.click("Undo")
  expect tab.value(heading) == first_heading
}

test "rewording asks before it breaks a shortcut that has More in it" {
  set_time_limit(120s)
  tab = advertise_with_more()
  tab.click(role(:tab, "Screens"))
  tab.type("Heading in English", "Welcome")
  expect tab.count(css("dialog .change")) == 0 and tab.value("Heading in English") == "Welcome"

  // A heading may have several lines, so Enter doesn't finish it.
  tab.type(heading, "Karibu sana")
  tab.press("enter")
  expect tab.count(css("dialog")) == 0 and tab.texts(css(".screens h3")) == ["1 screen"]
  tab.press("tab")
  tab.press("space")
  expect tab.texts(css("dialog .change")) == [lost_more]
  tab.click("Cancel")
  expect tab.value(heading) == first_heading and working(tab) == "4 of 4"

  tab.type(heading, "Karibu")
  tab.reload()
  expect tab.value(heading) == first_heading and working(tab) == "4 of 4"

  tab.type(heading, "Karibu")
  tab.press("tab")
  tab.click("Change anyway")
  tab.reload()
  expect tab.value(heading) == "Karibu"
  expect verdicts(tab) == ["Works", "Works", "Works", "Broken: it leads nowhere"]
}

test "so does a setting that moves the breaks" {
  tab = advertise_with_more()
  tab.click(role(:tab, "Settings"))
  enter(tab, "Characters a screen", "182")
  expect tab.texts(css("dialog .change")) == [lost_more]
  tab.click("Cancel")
  expect tab.value("Characters a screen") == "160"
  expect verdicts(tab) == ["Works", "Works", "Works", "Works"]
}

test "a new service code asks first, and the codes on the posters stay listed as broken" {
  tab = open_tab("/")
  tab.click(role(:tab, "Settings"))
  enter(tab, "Service code", "*999#")
  expect tab.texts(css("dialog .change")).first()
    == "*384*55*1# opens Check balance. After this, it has the wrong service code."
  tab.click("Change anyway")
  tab.reload()
  expect verdicts(tab) == List.filled(3, Text("Broken: it has the wrong service code"))
  tab.click("Dial *384*55*4*1#")
  expect tab.is_visible("These menus are at *999#.") and tab.is_visible("0 replies")

  select(tab, "Maize")
  tab.click("Advertise")
  expect tab.texts(css(".figures dd")).last() == "1 of 4"
  expect verdicts(tab)[3] == "Works" and tab.texts(css(".advert code"))[3] == "*999*4*1#"
}

test "a new choice asks before it takes the number on an old poster" {
  set_time_limit(120s)
  tab = advertise_and_delete_beans()
  expect verdicts(tab)[3] == "Broken: it leads nowhere"
  select(tab, "Market prices")
  tab.click("Add a service")
  expect tab.texts(css("dialog .change")) == [
    "*384*55*4*2# was advertised for Beans (deleted), and leads nowhere. "
      + "After this, it opens Untitled service.",
  ]
  expect tab.texts(css("dialog button")) == ["Cancel", "Change anyway"]
  tab.click("Cancel")
  expect listed(tab)[6..9] == ["4 Market prices", "1 Maize", "5 Buy airtime"]
  expect tab.texts(css(".editor h2")) == ["Market prices"]

  tab.click("Add a service")
  tab.click("Change anyway")
  expect listed(tab)[6..9] == ["4 Market prices", "1 Maize", "2 Untitled service"]
  expect tab.texts(css(".editor h2")) == ["Untitled service"] and tab.is_focused("Label in English")
  enter(tab, "Number", "3")
  expect tab.count(css("dialog")) == 0 and listed(tab)[8] == "3 Untitled service"
  expect verdicts(tab)[3] == "Broken: it leads nowhere"
}

test "the offered pins ask too, if it's they that would send a dead code astray" {
  var design = sample.sacco()
  design.outline.rewrite(send_money, Content { label: Words("Send money", "Tuma pesa") })
  design.advertise(loans, ["2", "9"])
  tab = open_at("Send money", design)
  tab.click("Delete")
  expect tab.texts(css("dialog code")) == ["*384*55*3*1#", "*384*55*4*1#"]
  tab.click("Pin and change")
  expect tab.texts(css("dialog .change")) == [
    "*384*55*2*9# was advertised for Loans, and leads nowhere. "
      + "After this, it lands partway through Buy airtime.",
  ]
  expect tab.stored(:local, "design") == json.encode(design)
  tab.click("Change anyway")
  expect verdicts(tab)
    == ["Works", "Works", "Works", "Broken: it lands partway through Buy airtime"]
}
