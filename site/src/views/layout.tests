// The page on a phone and a tablet.
import test_tabs { css, open_tab, role }
import ../helpers { open_at, select }
import ../rules/sample { checked_payment, maize, market_prices, sample_with, send_money }

with test_tabs

test "every panel fits a phone and a tablet" {
  set_time_limit(120s)
  tab = open_tab("/")
  select(tab, "Electricity tokens")
  tab.resize(each(360, 800), 800)
  for panel in ["Screens", "Journeys", "Shortcuts", "Settings"] {
    tab.click(role(:tab, panel))
    expect not tab.overflows_horizontally(css("html"))
    expect not tab.overflows_horizontally(css("[role=tabpanel]"))
  }
}

test "five questions fit a phone, where each option's labels can still be read" {
  set_time_limit(120s)
  markets = market_prices(false).outline.get(maize)?.content.questions else []
  payment = checked_payment().outline.get(send_money)?.content.questions else []
  tab = open_at("Send money", sample_with(send_money, it => it.questions = markets + payment))
  tab.resize(each(360, 800), 800)
  expect tab.count(css(".question")) == 5
  expect not tab.overflows_horizontally(css("html"))
  expect not tab.overflows_horizontally(css("[role=tabpanel]"))
  expect tab.bounding_box("Label of option 6 of question 1 in Swahili").width > 140
  expect tab.bounding_box("Fewest digits in answer 2").y
    == tab.bounding_box("Most digits in answer 2").y
}
