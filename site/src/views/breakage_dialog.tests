// The question before an edit that would break a shortcut, or send a dead one astray.
import json
import test_tabs { css, role }
import ../helpers {
  advertise_and_delete_beans, advertise_with_more, delete_send_money, enter, listed, lost_more,
  open_at, select, verdicts,
}
import ../rules/outline { Content }
import ../rules/sample { loans, send_money }
import ../rules/words { Words }

with test_tabs

test "a change that would break shortcuts waits, and Escape drops it" {
  tab = delete_send_money()
  expect tab.texts(css("dialog .change")) == [
    "*384*55*3*1# opens Emergency loan. After this, it opens Maize.",
    "*384*55*4*1# opens Maize. After this, it lands partway through Buy airtime.",
  ]
  tab.press("escape")
  expect listed(tab)[1] == "2 Send money" and tab.is_disabled("Undo")
}

test "pins keep the shortcuts through the change" {
  tab = delete_send_money()
  expect tab.is_visible("Nothing breaks if you also pin Loans to 3 and Market prices to 4.")
  tab.click("Pin and change")
  expect listed(tab)[..3] == ["1 Check balance", "2 Buy airtime", "3 Loans"]
  expect verdicts(tab) == ["Works", "Works", "Works"]
}

test "a setting that moves the breaks asks before it breaks a shortcut that has More in it" {
  tab = advertise_with_more()
  tab.click(role(:tab, "Settings"))
  enter(tab, "Characters a screen", "182")
  expect tab.texts(css("dialog .change")) == [lost_more]
  tab.click("Cancel")
  expect tab.value("Characters a screen") == "160"
  expect verdicts(tab) == ["Works", "Works", "Works", "Works"]
}

test "a new choice asks before it takes the number on an old poster" {
  set_time_limit(120s)
  tab = advertise_and_delete_beans()
  expect verdicts(tab)[3] == "Broken: it leads nowhere"
  select(tab, "Market prices")
  tab.click("Add a service")
  expect tab.texts(css("dialog .change")) == [
    "*384*55*4*2# was advertised for Beans (deleted), and leads nowhere. "
      + "After this, it opens Untitled service.",
  ]
  expect tab.texts(css("dialog button")) == ["Cancel", "Change anyway"]
  tab.click("Cancel")
  expect listed(tab)[6..9] == ["4 Market prices", "1 Maize", "5 Buy airtime"]
  expect tab.texts(css(".editor h2")) == ["Market prices"]

  tab.click("Add a service")
  tab.click("Change anyway")
  expect listed(tab)[6..9] == ["4 Market prices", "1 Maize", "2 Untitled service"]
  expect tab.texts(css(".editor h2")) == ["Untitled service"] and tab.is_focused("Label in English")
  enter(tab, "Number", "3")
  expect tab.count(css("dialog")) == 0 and listed(tab)[8] == "3 Untitled service"
  expect verdicts(tab)[3] == "Broken: it leads nowhere"
}

test "the offered pins ask too, if it's they that would send a dead code astray" {
  var design = sample.sacco()
  design.outline.rewrite(send_money, Content { label: Words("Send money", "Tuma pesa") })
  design.advertise(loans, ["2", "9"])
  tab = open_at("Send money", design)
  tab.click("Delete")
  expect tab.texts(css("dialog code")) == ["*384*55*3*1#", "*384*55*4*1#"]
  tab.click("Pin and change")
  expect tab.texts(css("dialog .change")) == [
    "*384*55*2*9# was advertised for Loans, and leads nowhere. "
      + "After this, it lands partway through Buy airtime.",
  ]
  expect tab.stored(:local, "design") == json.encode(design)
  tab.click("Change anyway")
  expect verdicts(tab)
    == ["Works", "Works", "Works", "Broken: it lands partway through Buy airtime"]
}

test "one question names both a code that would break and a dead one that would go astray" {
  set_time_limit(120s)
  tab = advertise_and_delete_beans()
  select(tab, "Maize")
  enter(tab, "Number", "2")
  expect tab.texts(css("dialog h2"))
    == ["This would break 1 advertised shortcut, and send 1 more to the wrong choice"]
  expect tab.texts(css("dialog .change")) == [
    "*384*55*4*1# opens Maize. After this, it leads nowhere.",
    "*384*55*4*2# was advertised for Beans (deleted), and leads nowhere. "
      + "After this, it opens Maize.",
  ]
  expect tab.texts(css("dialog li:first-child small")) == ["Posters at the depots"]
  expect tab.texts(css("dialog button")) == ["Cancel", "Change anyway"]
}
