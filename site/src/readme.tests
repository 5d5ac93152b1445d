import test_tabs { open_tab }
import ./helpers { enter, export, pick_from_file_menu, send, shown, write }
import ./rules/words { Words }

const readme: [u8] = embed "../../README.md"

test "README.md's example exports just the file that it shows" with test_tabs {
  set_time_limit(120s)
  tab = open_tab("/")
  pick_from_file_menu(tab, "Start an empty design")
  tab.click("Add a service")
  write(tab, "Label", Words("Send money", "Tuma pesa"))
  tab.click("Add a question")
  write(tab, "Question 1", Words("Enter amount", "Weka kiasi"))
  tab.type("Name of answer 1", "amount")
  enter(tab, "Most digits in answer 1", "6")
  tab.click("Amount of money in answer 1")
  write(tab, "Last message", Words(`Sent Ksh {amount}.`, `Umetuma Ksh {amount}.`))
  send(tab, "1 2500")
  expect shown(tab) == "Sent Ksh 2,500."

  export(tab)
  file = tab.downloads()[0]
  expect file.name == "menu-screens.json"
  expect readme.utf8_lossy().cut_text("```json\n").1?.cut_text("\n```").0 == file.text().trim()
}
