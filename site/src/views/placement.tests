import test_tabs { BrowserTab, css, open_tab, role, wait }
import ../helpers { enter, listed, screens, select }

with test_tabs

test "a new menu and its service appear on the screens" {
  tab = open_tab("/")
  tab.click("Add a menu")
  expect tab.is_focused("Label in English")
  tab.type("Label in English", "Savings")
  tab.click("Add a service")
  tab.type("Label in English", "Deposit")
  expect listed(tab).last_items(3) == ["8 Savings", "1 Deposit", "9 Ask for help"]
  select(tab, "Savings")
  expect screens(tab, "en") == ["Savings 1. Deposit 0. Back"]
  tab.click("Delete")
  expect listed(tab).last_items(2) == ["7 Mini statement", "9 Ask for help"]
}

test "a pinned number stays through sorting, moving and deleting" {
  tab = open_tab("/")
  select(tab, "Health insurance")
  tab.click("Pin it")
  expect tab.is_disabled("Move up")
  select(tab, "Pay a bill")
  tab.click("Put most wanted first")
  expect listed(tab)[11..15]
    == ["1 Electricity tokens", "2 Water", "3 Health insurance", "4 School fees"]
  select(tab, "Water")
  tab.click("Move down")
  expect listed(tab)[12..15] == ["2 School fees", "3 Health insurance", "4 Water"]
  select(tab, "Electricity tokens")
  tab.click("Delete")
  expect listed(tab)[11..14] == ["1 School fees", "2 Water", "3 Health insurance"]
}

test "a choice that's unpinned stays where it is" {
  tab = open_tab("/")
  select(tab, "School fees")
  tab.click("Pin it")
  select(tab, "Water")
  tab.click("Move down")
  select(tab, "School fees")
  tab.click("Pin it")
  expect not tab.is_checked("Pin it")
  expect listed(tab)[11..14] == ["1 Health insurance", "2 School fees", "3 Water"]
}

test "a pin that's taken or reserved is refused, whether it's typed or moved in" {
  tab = open_tab("/")
  select(tab, "Mini statement")
  enter(tab, "Number", "9")
  expect tab.is_visible("Ask for help is already pinned to that number in that menu.")
  enter(tab, "Number", "98")
  expect tab.value("Number") == "7" and tab.is_disabled("Undo")

  select(tab, "Water")
  tab.click("Pin it")
  tab.click("Move to")
  tab.click(role(:menuitem, "Main menu"))
  expect tab.is_visible("Check balance is already pinned to that number in that menu.")
  expect listed(tab)[11] == "1 Water"
}

test "a row is dragged into another menu" {
  tab = open_tab("/")
  tab.drag(css(".choice .name", text: "Mini statement"), css(".choice .name", text: "Loans"))
  expect listed(tab)[6] == "4 Mini statement"
}

test "the keyboard shows what a pin does, as the mouse does" {
  tab = open_tab("/")
  select(tab, "Water")
  tab.focus("Number")
  tab.press("tab")
  wait(1s)
  expect tab.texts(role(:tooltip)) == ["A pinned number stays the same, whatever moves around it."]

  // The outline's warnings can't take the focus, but Checks lists them.
  expect tab.count(css("[data-tip]:not(button, input, .choice > *)")) == 0
}

test "Move up and Move down are disabled when only pinned rows lie that way" {
  tab = open_tab("/")
  select(tab, "Mini statement")
  expect tab.is_disabled("Move down") and tab.is_enabled("Move up")
  select(tab, "Send money")
  expect tab.is_disabled("Move up") and tab.is_enabled("Move down")
}

test "a move that changes no number leaves no step to undo, by keyboard or by dragging" {
  set_time_limit(120s)
  tab = open_tab("/")
  select(tab, "Mini statement")
  tab.press("alt+shift+down")
  expect tab.is_disabled("Undo")
  tab.drag(css(".choice .name", text: "Mini statement"), css(".choice .name", text: "Ask for help"))
  tab.drag(css(".choice .name", text: "Beans"), css(".choice .name", text: "Market prices"))
  expect tab.is_disabled("Undo")

  select(tab, "Mini statement")
  tab.press("alt+shift+up")
  expect tab.is_enabled("Undo") and listed(tab)[10] == "6 Mini statement"
}

fn type_and_pin(tab: BrowserTab, number: Str, by_touch: Bool) {
  tab.type("Number", number)
  if by_touch { tab.tap("Pin it") } else { tab.click("Pin it") }
}

test "Pin it pins the number that's just been typed, or refuses it" {
  set_time_limit(120s)
  by_touch = each(false, true)
  tab = open_tab("/")
  select(tab, "Buy airtime")
  type_and_pin(tab, "8", by_touch)
  expect tab.is_checked("Pin it") and listed(tab)[9] == "5 Pay a bill"
  expect listed(tab).last_items(3) == ["6 Mini statement", "8 Buy airtime", "9 Ask for help"]
  tab.click("Undo")
  expect listed(tab)[9] == "5 Buy airtime" and not tab.is_checked("Pin it")
  expect tab.is_disabled("Undo")

  type_and_pin(tab, "9", by_touch)
  expect tab.is_visible("Ask for help is already pinned to that number in that menu.")
  expect tab.value("Number") == "5" and not tab.is_checked("Pin it") and tab.is_disabled("Undo")

  tab.click("Pin it")
  expect listed(tab)[9] == "5 Buy airtime" and tab.is_checked("Pin it")
}

// All that an entry in Number can lead to: the design, a refusal or a question, and a step to undo.
fn after_entry(tab: BrowserTab, entry: Str, finish: fn()) -> (Text, Text?) {
  tab.store(:local, "design", none)
  tab.reload()
  select(tab, "Buy airtime")
  tab.type("Number", entry)
  finish()

  // Text that's no number stays in its field until the focus leaves.
  if entry.to_int() is none { tab.focus("Label in English") }
  (tab.screen(), tab.stored(:local, "design"))
}

test "whatever new entry is in Number, any press on Pin it does just what Enter does" {
  set_time_limit(240s)

  // It's free, it's its own, it breaks a shortcut, it's pinned, it's reserved, or it's no number.
  entry = each("8", "05", "3", "1", "98", "x", "")
  tab = open_tab("/")
  entered = after_entry(tab, entry, () => tab.press("enter"))
  words = css(".placement label", text: "Pin it")
  expect after_entry(tab, entry, () => tab.click(role(:switch, "Pin it"))) == entered
  expect after_entry(tab, entry, () => tab.click(words)) == entered
  expect after_entry(tab, entry, () => tab.tap(words)) == entered
}

test "Pin it is a plain switch if the number isn't new, if it's on, or if the entry is over" {
  set_time_limit(120s)
  tab = open_tab("/")
  select(tab, "Buy airtime")
  type_and_pin(tab, "5", false)
  expect tab.is_checked("Pin it") and tab.value("Number") == "5"
  type_and_pin(tab, "8", false)
  expect not tab.is_checked("Pin it")

  enter(tab, "Number", "8")
  tab.click("Pin it")
  expect not tab.is_checked("Pin it")

  // The question takes the rest of this press, so the switch never hears of it.
  type_and_pin(tab, "3", false)
  wait(1s)
  tab.click("Cancel")
  tab.press_in("Pin it", "space")
  expect tab.is_checked("Pin it") and tab.value("Number") == "7"
}

test "a sort, a drag or a number that can change nothing says why, and leaves no step to undo" {
  set_time_limit(120s)
  tab = open_tab("/")
  before = listed(tab)
  select(tab, "Market prices")
  tab.click("Put most wanted first")
  expect tab.is_visible("The most wanted are already first, apart from any that are pinned.")

  tab.drag(
    css(".choice .name", text: "Check balance"),
    css(".choice .name", text: "Mini statement"),
  )
  expect tab.is_visible("Check balance is pinned to 1. Unpin it to move it.")

  select(tab, "Beans")
  enter(tab, "Number", "0")
  expect tab.is_visible("Pin a number from 1 to 97. Back has 0, and More has 98.")
  expect tab.value("Number") == "2" and listed(tab) == before and tab.is_disabled("Undo")
}
