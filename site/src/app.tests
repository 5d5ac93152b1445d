import test_tabs { css, open_tab }
import ./helpers { screens, select }

with test_tabs

test "the sample's main menu breaks at the same option in both languages" {
  tab = open_tab("/")
  expect screens(tab, "en")[1]
    == "Mavuno Sacco. Welcome, Wanjiku Nyambura 7. Mini statement 9. Ask for help 0. Back"
  expect screens(tab, "sw")[0].ends_with("5. Nunua muda wa maongezi 6. Lipa bili 98. Zaidi")
  expect tab.texts(css(".length")) == ["134 / 160", "142 / 160", "81 / 160", "88 / 160"]
  expect tab.attribute(css("figure:last-child .gauge span"), "style") == "width: 55%;"
}

test "the outline adds up each menu's demand, and shows the screens of the selected choice" {
  tab = open_tab("/")
  expect tab.texts(css(".choice .demand"))[2..6] == ["3,650", "1,900", "450", "1,300"]
  select(tab, "Check balance")
  expect screens(tab, "sw")
    == ["Weka nambari yako ya siri 0. Rudi", "Salio lako ni Ksh 9,999,999.00."]
}

test "a damaged save gives way to the sample, and is kept" {
  tab = open_tab("/")
  damaged = `{"outline":{"choices":[],"next_id":1}}`
  tab.store(:local, "design", damaged)
  tab.reload()
  tab.type("Heading in English", "Hello")
  expect screens(tab, "en")[0].starts_with("Hello 1. Check balance")
  expect tab.stored(:local, "design.unread") == damaged
}

test "a save that can't be read is reported, and can be downloaded" {
  tab = open_tab("/")
  expect not tab.is_visible("Download what was saved")
  damaged = each(`{"outline":{"choices":[],"next_id":1}}`, `{"outline":{"cho`)
  tab.store(:local, "design", damaged)
  tab.reload()
  tab.click("Download what was saved")
  expect tab.downloads()[0].body == damaged.bytes
}

test "clicking and typing at random breaks nothing" {
  set_time_limit(120s)
  open_tab("/").run_random_steps(80)
}
