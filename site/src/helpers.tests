import test_tabs { BrowserTab, css, role }

pub fn select(tab: BrowserTab, name: Str) { tab.click(css(".choice .name", text: name)) }

pub fn screens(tab: BrowserTab, language: Str) -> List<Text> {
  tab.texts(css(".screens pre[lang={language}]"))
}

// Each row of the outline, as its number and its name.
pub fn listed(tab: BrowserTab) -> List<Text> {
  (numbers, names) = (tab.texts(css(".choice .digit")), tab.texts(css(".choice .name")))
  List.filled_by(names.size, at => "{numbers[at]} {names[at]}")
}

pub fn enter(tab: BrowserTab, field: Str, text: Str) {
  tab.type(field, text)
  tab.press("enter")
}

pub fn export(tab: BrowserTab) {
  tab.click("File")
  tab.click("Export screens for the gateway")
}

// What's on the handset's display.
pub fn shown(tab: BrowserTab) -> Text { tab.texts(css(".words"))[0] }

pub fn send(tab: BrowserTab, replies: Str) {
  for digits in replies.words() { enter(tab, "Reply", digits) }
}

// What Shortcuts says of each code.
pub fn verdicts(tab: BrowserTab) -> List<Text> {
  tab.click(role(:tab, "Shortcuts"))
  tab.texts(css(".advert .badge"))
}
