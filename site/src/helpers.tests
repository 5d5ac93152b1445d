// Steps and readings that the page's tests share.
import json
import test_tabs { BrowserTab, css, open_tab, role }
import ./rules/design { Design, from_text }
import ./rules/plain_gateway { PlainFile }
import ./rules/words { Words }

// The page takes this as another tab's edit, so it leaves nothing to undo.
pub fn load(tab: BrowserTab, design: Design) { tab.store(:local, "design", json.encode(design)) }

pub fn open_with(design: Design) -> BrowserTab {
  tab = open_tab("/")
  load(tab, design)
  tab
}

pub fn open_at(name: Str, design: Design) -> BrowserTab {
  tab = open_with(design)
  select(tab, name)
  tab
}

pub fn stored(tab: BrowserTab) -> Design? { from_text(try tab.stored(:local, "design")) }

pub fn select(tab: BrowserTab, name: Str) { tab.click(css(".choice .name", text: name)) }

pub fn screens(tab: BrowserTab, language: Str) -> List<Text> {
  tab.texts(css(".screens pre[lang={language}]"))
}

// Each row of the outline, as its number and its name.
pub fn listed(tab: BrowserTab) -> List<Text> {
  (numbers, names) = (tab.texts(css(".choice .digit")), tab.texts(css(".choice .name")))
  List.filled_by(names.size, at => "{numbers[at]} {names[at]}")
}

pub fn enter(tab: BrowserTab, field: Str, text: Str) {
  tab.type(field, text)
  tab.press("enter")
}

pub fn pick_from_file_menu(tab: BrowserTab, item: Str) {
  tab.click("File")
  tab.click(item)
}

pub fn export(tab: BrowserTab) { pick_from_file_menu(tab, "Export screens for the gateway") }

// What's on the handset's display.
pub fn shown(tab: BrowserTab) -> Text { tab.texts(css(".words"))[0] }

pub fn send(tab: BrowserTab, replies: Str) {
  for digits in replies.words() { enter(tab, "Reply", digits) }
}

// Its tab also has the number of findings, if there are any.
pub fn show_checks(tab: BrowserTab) { tab.click(css("[role=tab]", showing: "Checks")) }

// What Shortcuts says of each code.
pub fn verdicts(tab: BrowserTab) -> List<Text> {
  tab.click(role(:tab, "Shortcuts"))
  tab.texts(css(".advert .badge"))
}

pub fn write(tab: BrowserTab, title: Str, words: Words) {
  tab.type("{title} in English", words.english)
  tab.type("{title} in Swahili", words.swahili)
}

// The characters on each of the selected choice's screens, in English and then Swahili.
pub fn counts(tab: BrowserTab) -> List<Text> {
  tab.texts(css(".screens .length")).map(text => Text(text.cut(' ').0))
}

// The selected service's replies, its route, its two times and its rating.
pub fn journey(tab: BrowserTab) -> List<Text> {
  tab.texts(css(".summary strong, .summary small, .seconds, .verdict"))
}

pub fn faulty_rows(tab: BrowserTab) -> List<Text> {
  tab.texts(css(`.choice:has(.danger:not([aria-label^="Likely to time out"])) .name`))
}

// Ends on the editor, with this row selected.
pub fn can_export(tab: BrowserTab, row: Str) -> Bool {
  before = tab.downloads().size
  export(tab)
  select(tab, row)
  tab.downloads().size > before
}

// Exports, and reads the file as a gateway would.
pub fn exported(tab: BrowserTab) -> PlainFile {
  export(tab)
  json.decode<PlainFile>(tab.downloads().last()?.body else panic("the export was refused"))
}

// This would break two shortcuts, so the question is left open.
pub fn delete_send_money() -> BrowserTab {
  tab = open_tab("/")
  select(tab, "Send money")
  tab.click("Delete")
  tab
}

// This leaves *384*55*4*2# leading nowhere.
pub fn advertise_and_delete_beans() -> BrowserTab {
  tab = open_tab("/")
  select(tab, "Beans")
  tab.click("Advertise")
  tab.click("Delete")
  tab.click("Change anyway")
  tab
}

// This code needs the main menu to have a second screen.
pub fn advertise_with_more() -> BrowserTab {
  tab = open_tab("/")
  tab.click(role(:tab, "Shortcuts"))
  enter(tab, "A code that's already advertised", "*384*55*98*7#")
  tab
}

// What the question says of that code, if an edit would leave the main menu with one screen.
pub const lost_more = "*384*55*98*7# opens Mini statement. After this, it leads nowhere."
