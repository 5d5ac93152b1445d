import test_tabs { css, open_tab, role }
import ../helpers { delete_send_money, enter, select, verdicts }

with test_tabs

test "shortcuts that were broken anyway stay flagged until they're repaired" {
  tab = delete_send_money()
  tab.click("Change anyway")
  expect verdicts(tab)
    == ["Works", "Broken: it opens Maize", "Broken: it lands partway through Buy airtime"]
  tab.click("Repair it by pinning Loans to 3")
  tab.click("Forget *384*55*4*1#")
  expect verdicts(tab) == ["Works", "Works"]
}

test "a shortcut is recorded from the editor or by its code, and only once" {
  tab = open_tab("/")
  select(tab, "Beans")
  tab.click("Advertise")
  tab.click(role(:tab, "Shortcuts"))
  field = "A code that's already advertised"
  enter(tab, field, "*384*55*4*2#")
  expect tab.is_visible("That code is already listed.")
  enter(tab, field, "*384*55*8#")
  expect tab.is_visible("That code leads nowhere in these menus.")
  enter(tab, field, "6*6")
  expect tab.texts(css(".advert strong"))[3..] == ["Beans", "Electricity tokens"]
}

test "a whole code with an empty reply or a space isn't listed, though the short forms are" {
  set_time_limit(120s)
  tab = open_tab("/")
  tab.click(role(:tab, "Shortcuts"))
  field = "A code that's already advertised"
  for code in ["*384*55**4*2#", "*384*55*4 2#"] {
    enter(tab, field, code)
    expect tab.count(css(".advert")) == 3 and tab.is_visible("Type a code such as *384*55*2*1#.")
  }

  for short in ["4 2", "4*2"] {
    enter(tab, field, short)
    expect tab.texts(css(".advert code, .advert strong"))[6..] == ["*384*55*4*2#", "Beans"]
    tab.click("Undo")
  }
}
