// Two tabs that have the same design open.
import test_tabs { open_tab }
import ../helpers { delete_send_money, listed }

with test_tabs

test "two tabs share the design, and neither can undo the other's work" {
  (first, second) = (open_tab("/"), open_tab("/"))
  first.type("Heading in English", "Hello")
  second.type("Heading in Swahili", "Jambo")
  expect (first.value("Heading in English"), first.value("Heading in Swahili"))
    == ("Hello", "Jambo")
  expect first.is_disabled("Undo")
}

test "a waiting change lapses when another tab edits the design" {
  tab = delete_send_money()
  expect tab.is_visible("Change anyway")
  open_tab("/").type("Heading in English", "Hello")
  expect not tab.is_visible("Change anyway") and listed(tab)[1] == "2 Send money"
}
