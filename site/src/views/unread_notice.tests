import test_tabs { open_tab }
import ../helpers { screens }

with test_tabs

test "a damaged save gives way to the sample, and is kept" {
  tab = open_tab("/")
  damaged = `{"outline":{"choices":[],"next_id":1}}`
  tab.store(:local, "design", damaged)
  tab.reload()
  tab.type("Heading in English", "Hello")
  expect screens(tab, "en")[0].starts_with("Hello 1. Check balance")
  expect tab.stored(:local, "design.unread") == damaged
}

test "a save that can't be read is reported, and can be downloaded" {
  tab = open_tab("/")
  expect not tab.is_visible("Download what was saved")
  damaged = each(`{"outline":{"choices":[],"next_id":1}}`, `{"outline":{"cho`)
  tab.store(:local, "design", damaged)
  tab.reload()
  tab.click("Download what was saved")
  expect tab.downloads()[0].body == damaged.bytes
}
