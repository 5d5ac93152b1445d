import test_tabs { css, open_tab }
import ./helpers { screens, select }

with test_tabs

test "the sample's main menu breaks at the same option in both languages" {
  tab = open_tab("/")
  expect screens(tab, "en")[1]
    == "Mavuno Sacco. Welcome, Wanjiku Nyambura 7. Mini statement 9. Ask for help 0. Back"
  expect screens(tab, "sw")[0].ends_with("5. Nunua muda wa maongezi 6. Lipa bili 98. Zaidi")
  expect tab.texts(css(".length")) == ["134 / 160", "142 / 160", "81 / 160", "88 / 160"]
  expect tab.attribute(css("figure:last-child .gauge span"), "style") == "width: 55%;"
}

test "the outline adds up each menu's demand, and shows the screens of the selected choice" {
  tab = open_tab("/")
  expect tab.texts(css(".choice .demand"))[2..6] == ["3,650", "1,900", "450", "1,300"]
  select(tab, "Check balance")
  expect screens(tab, "sw")
    == ["Weka nambari yako ya siri 0. Rudi", "Salio lako ni Ksh 9,999,999.00."]
}

test "clicking and typing at random breaks nothing" {
  set_time_limit(120s)
  open_tab("/").run_random_steps(80)
}
