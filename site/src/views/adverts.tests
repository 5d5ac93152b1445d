import test_tabs { BrowserTab, css, open_tab, role }
import ../helpers { enter, listed, select }

with test_tabs

fn delete_send_money() -> BrowserTab {
  tab = open_tab("/")
  select(tab, "Send money")
  tab.click("Delete")
  tab
}

fn verdicts(tab: BrowserTab) -> List<Text> {
  tab.click(role(:tab, "Shortcuts"))
  tab.texts(css(".advert .badge"))
}

test "a change that would break shortcuts waits, and Escape drops it" {
  tab = delete_send_money()
  expect tab.texts(css("dialog .change")) == [
    "*384*55*3*1# opens Emergency loan. After this, it opens Maize.",
    "*384*55*4*1# opens Maize. After this, it lands partway through Buy airtime.",
  ]
  tab.press("escape")
  expect listed(tab)[1] == "2 Send money" and tab.is_disabled("Undo")
}

test "pins keep the shortcuts through the change" {
  tab = delete_send_money()
  expect tab.is_visible("Nothing breaks if you also pin Loans to 3 and Market prices to 4.")
  tab.click("Pin and change")
  expect listed(tab)[..3] == ["1 Check balance", "2 Buy airtime", "3 Loans"]
  expect verdicts(tab) == ["Works", "Works", "Works"]
}

test "shortcuts that were broken anyway stay flagged until they're repaired" {
  tab = delete_send_money()
  tab.click("Change anyway")
  expect verdicts(tab)
    == ["Works", "Broken: it opens Maize", "Broken: it lands partway through Buy airtime"]
  tab.click("Repair it by pinning Loans to 3")
  tab.click("Forget *384*55*4*1#")
  expect verdicts(tab) == ["Works", "Works"]
}

test "a waiting change lapses when another tab edits the design" {
  tab = delete_send_money()
  expect tab.is_visible("Change anyway")
  open_tab("/").type("Heading in English", "Hello")
  expect not tab.is_visible("Change anyway") and listed(tab)[1] == "2 Send money"
}

test "a shortcut is recorded from the editor or by its code, and only once" {
  tab = open_tab("/")
  select(tab, "Beans")
  tab.click("Advertise")
  tab.click(role(:tab, "Shortcuts"))
  field = "A code that's already advertised"
  enter(tab, field, "*384*55*4*2#")
  expect tab.is_visible("That code is already listed.")
  enter(tab, field, "*384*55*8#")
  expect tab.is_visible("That code leads nowhere in these menus.")
  enter(tab, field, "6*6")
  expect tab.texts(css(".advert strong"))[3..] == ["Beans", "Electricity tokens"]
}
