// Naming an answer, so that later words can repeat it.
import test_tabs { css, open_tab }
import ../helpers { can_export, counts, enter, faulty_rows, open_at, select, stored }
import ../rules/sample { checked_payment }

with test_tabs

test "the editor shows the names that each question and the last message can use" {
  set_time_limit(120s)
  tab = open_tab("/")
  select(tab, "Send money")
  expect tab.count(css(".repeatable")) == 0
  tab.type("Name of answer 1", "phone")
  tab.type("Name of answer 3", "pin")
  expect tab.texts(css(".repeatable code")) == [`{phone}`, `{phone}`, `{phone} {pin}`]
  tab.type("Kind of question 1", "Confirm")
  expect tab.texts(css(".repeatable code")) == [`{pin}`]
}

test "an answer is counted at its own Most, whatever another service calls by its name" {
  set_time_limit(240s)
  tab = open_at("Send money", checked_payment())
  tab.type(
    "Question 3 in Swahili",
    `{name}, thibitisha kutuma Ksh {amount} kwa nambari {phone}. Salio lako ni Ksh {balance}.`,
  )
  expect counts(tab)[5] == "129"
  enter(tab, "Most digits in answer 2", "37")
  expect counts(tab)[5] == "160" and can_export(tab, "Send money")

  enter(tab, "Most digits in answer 2", "38")
  expect tab.texts(css(".withheld"))
    == ["Not generated until the other language fits.", "Not generated. Cut 1 character."]
  expect not can_export(tab, "Send money")

  enter(tab, "Most digits in answer 2", "37")
  select(tab, "Buy airtime")
  tab.type("Name of answer 1", "amount")
  expect can_export(tab, "Send money") and faulty_rows(tab) == [] and counts(tab)[5] == "160"
}

test "a misused name marks its row and blocks the export, until one Undo" {
  set_time_limit(240s)
  tab = open_at("Send money", checked_payment())
  for slip in ["too soon", "phone", "balance", "label", "other service"] {
    row = if slip == "other service" { "Buy airtime" } else { "Send money" }
    select(tab, row)
    match slip {
      "too soon" => tab.click("Move question 3 up")
      "label" => tab.type("Label in Swahili", `Tuma {amount}`)
      "other service" => tab.type("Last message in English", `Sent to {phone}`)
      else => tab.type("Name of answer 4", slip)
    }

    expect faulty_rows(tab) == [row] and not can_export(tab, row)
    tab.click("Undo")
    expect faulty_rows(tab) == [] and stored(tab) == checked_payment()
  }

  expect can_export(tab, "Send money")
}
