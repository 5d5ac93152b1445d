// Undo and Redo. Each other edit's step is tested beside that edit.
import test_tabs { open_tab }
import ../helpers { select }

with test_tabs

test "typing in one field is one step to undo" {
  tab = open_tab("/")
  select(tab, "Beans")
  tab.type("Label in English", "Pea")
  tab.type("Label in English", "Peas")
  tab.type("Label in Swahili", "Njegere")
  tab.click("Undo")
  expect (tab.value("Label in English"), tab.value("Label in Swahili")) == ("Peas", "Maharagwe")
  tab.press("ctrl+z")
  expect tab.value("Label in English") == "Beans" and tab.is_disabled("Undo")
  tab.click("Redo")
  expect tab.value("Label in English") == "Peas"
}
