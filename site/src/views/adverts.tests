import test_tabs { css, open_tab, role }
import ../helpers { enter, select }

with test_tabs

test "a shortcut is recorded from the editor or by its code, and only once" {
  tab = open_tab("/")
  select(tab, "Beans")
  tab.click("Advertise")
  tab.click(role(:tab, "Shortcuts"))
  field = "A code that's already advertised"
  enter(tab, field, "*384*55*4*2#")
  expect tab.is_visible("That code is already listed.")
  enter(tab, field, "*384*55*8#")
  expect tab.is_visible("That code leads nowhere in these menus.")
  enter(tab, field, "6*6")
  expect tab.texts(css(".advert strong"))[3..] == ["Beans", "Electricity tokens"]
}

test "a whole code with an empty reply or a space isn't listed, though the short forms are" {
  set_time_limit(120s)
  tab = open_tab("/")
  tab.click(role(:tab, "Shortcuts"))
  field = "A code that's already advertised"
  for code in ["*384*55**4*2#", "*384*55*4 2#"] {
    enter(tab, field, code)
    expect tab.count(css(".advert")) == 3 and tab.is_visible("Type a code such as *384*55*2*1#.")
  }

  for short in ["4 2", "4*2"] {
    enter(tab, field, short)
    expect tab.texts(css(".advert code, .advert strong"))[6..] == ["*384*55*4*2#", "Beans"]
    tab.click("Undo")
  }
}

test "a code is only listed if it stops at a choice, though it may pass through More" {
  set_time_limit(120s)
  tab = open_tab("/")
  tab.click(role(:tab, "Shortcuts"))
  field = "A code that's already advertised"
  for code in ["*384*55#", "*384*55*98#", "*384*55*2*0712#"] {
    enter(tab, field, code)
    expect tab.is_visible("That code doesn't stop at one of the choices.")
    expect tab.count(css(".advert")) == 3
  }

  enter(tab, field, "6*98*6")
  expect tab.texts(css(".advert code, .advert strong, .advert .badge"))[9..]
    == ["*384*55*6*98*6#", "Electricity tokens", "Works"]
}
