// Codes that were advertised before the service code changed.
import test_tabs { BrowserTab, css, open_tab, role }
import ../helpers { enter, export, listed, select, show_checks, shown, verdicts }

with test_tabs

test "a new service code asks first, and the codes on the posters stay listed as broken" {
  tab = open_tab("/")
  tab.click(role(:tab, "Settings"))
  enter(tab, "Service code", "*999#")
  expect tab.texts(css("dialog .change")).first()
    == "*384*55*1# opens Check balance. After this, it has the wrong service code."
  tab.click("Change anyway")
  tab.reload()
  expect verdicts(tab) == List.filled(3, Text("Broken: it has the wrong service code"))
  tab.click("Dial *384*55*4*1#")
  expect tab.is_visible("These menus are at *999#.") and tab.is_visible("0 replies")

  select(tab, "Maize")
  tab.click("Advertise")
  expect tab.texts(css(".figures dd")).last() == "1 of 4"
  expect verdicts(tab)[3] == "Works" and tab.texts(css(".advert code"))[3] == "*999*4*1#"
}

fn with_service_code(code: Str) -> BrowserTab {
  tab = open_tab("/")
  tab.click(role(:tab, "Settings"))
  enter(tab, "Service code", code)
  tab
}

// The old service code's 55 is now the first reply, and Loans is about to take it.
fn number_loans_55() -> BrowserTab {
  tab = with_service_code("*384#")
  tab.click("Change anyway")
  select(tab, "Loans")
  enter(tab, "Number", "55")
  tab
}

test "an edit asks before it sends an old poster into the wrong service, which is then named" {
  set_time_limit(120s)
  tab = number_loans_55()
  expect tab.texts(css("dialog .change")) == [
    "*384*55*1# was advertised for Check balance, and leads nowhere. "
      + "After this, it opens Emergency loan.",
    "*384*55*3*1# was advertised for Emergency loan, and leads nowhere. "
      + "After this, it lands partway through Repay a loan.",
  ]
  tab.click("Cancel")
  expect listed(tab)[2] == "3 Loans"

  enter(tab, "Number", "55")
  tab.click("Change anyway")
  expect verdicts(tab) == [
    "Broken: it opens Emergency loan",
    "Broken: it lands partway through Repay a loan",
    "Broken: it leads nowhere",
  ]
  show_checks(tab)
  expect tab.is_visible("Advertised for Check balance, but it opens Emergency loan.")
  export(tab)
  expect tab.texts(css("dialog p")) == [
    "*384*55*1# opens Emergency loan. It was advertised for Check balance. "
      + "*384*55*3*1# lands partway through Repay a loan. It was advertised for Emergency loan. "
      + "*384*55*4*1# leads nowhere. It was advertised for Maize.",
  ]
}

test "an old poster that opens its own choice works, and is protected like any other" {
  set_time_limit(120s)
  tab = number_loans_55()
  tab.click("Change anyway")
  select(tab, "Check balance")
  tab.click("Move to")
  tab.click(role(:menuitem, "Loans"))
  expect tab.texts(css("dialog .change")) == [
    "*384*55*4*1# was advertised for Maize, and leads nowhere. "
      + "After this, it lands partway through Repay a loan.",
  ]
  tab.click("Change anyway")
  expect tab.is_visible("Advertised") and verdicts(tab)[0] == "Works"
  tab.click("Dial *384*55*1#")
  expect shown(tab) == "Enter your PIN 0. Back"
  enter(tab, "A code that's already advertised", "55 1")
  expect tab.is_visible("That code is already listed.")

  select(tab, "Loans")
  enter(tab, "Number", "56")
  expect tab.texts(css("dialog .change"))
    == ["*384*55*1# opens Check balance. After this, it leads nowhere."]
}

test "a longer service code says which choice an old poster would open" {
  set_time_limit(120s)
  tab = with_service_code("*384*55*3#")
  expect tab.texts(css("dialog .change")) == [
    "*384*55*1# opens Check balance. After this, it has the wrong service code.",
    "*384*55*3*1# opens Emergency loan. After this, it opens Check balance.",
    "*384*55*4*1# opens Maize. After this, it has the wrong service code.",
  ]
  tab.click("Change anyway")
  expect verdicts(tab) == [
    "Broken: it has the wrong service code",
    "Broken: it opens Check balance",
    "Broken: it has the wrong service code",
  ]
}
