// The repairs that Shortcuts offers after Change anyway.
import test_tabs { css, open_tab }
import ../helpers { delete_send_money, select, verdicts }

with test_tabs

test "shortcuts that were broken anyway stay flagged until they're repaired" {
  tab = delete_send_money()
  tab.click("Change anyway")
  expect verdicts(tab)
    == ["Works", "Broken: it opens Maize", "Broken: it lands partway through Buy airtime"]
  tab.click("Repair it by pinning Loans to 3")
  tab.click("Forget *384*55*4*1#")
  expect verdicts(tab) == ["Works", "Works"]
}

test "a repair may take two pins, and undoing it keeps what was typed before it" {
  set_time_limit(120s)
  tab = open_tab("/")
  select(tab, "Maize")
  tab.click("Move down")
  tab.click("Change anyway")
  select(tab, "Market prices")
  tab.click("Move down")
  expect tab.count(css("dialog")) == 0

  one_broken: List<Text> = ["Works", "Works", "Broken: it lands partway through Buy airtime"]
  repair = "Repair it by pinning Market prices to 4 and Maize to 1"
  place = "Where *384*55*4*1# is advertised"
  expect verdicts(tab) == one_broken and tab.texts(css(".repair")) == [repair]
  tab.type(place, "Depot walls")
  tab.click(repair)
  expect verdicts(tab) == ["Works", "Works", "Works"]

  tab.click("Undo")
  expect verdicts(tab) == one_broken and tab.texts(css(".repair")) == [repair]
  expect tab.value(place) == "Depot walls"
}
