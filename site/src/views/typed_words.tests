// Typed words are saved while they're harmless, and asked about once they're finished.
import test_tabs { BrowserTab, css, open_tab, role }
import ../helpers {
  advertise_with_more, export, lost_more, open_with, screens, select, stored, verdicts,
}
import ../rules/design { Design }
import ../rules/harm { harmed_shortcuts }
import ../rules/outline { main_menu }
import ../rules/sample { send_money }

with test_tabs

const heading = "Heading in Swahili"
const first_heading = `Mavuno Sacco. Karibu, {name}`

fn working(tab: BrowserTab) -> Text { tab.texts(css(".figures dd"))[3] }

test "a rewording that breaks nothing is typed in full, and undone in one step" {
  set_time_limit(120s)
  tab = advertise_with_more()
  tab.click(role(:tab, "Screens"))
  tab.type(heading, `Karibu Mavuno Sacco yetu, {name}`)
  tab.press("tab")
  expect tab.count(css("dialog")) == 0 and working(tab) == "4 of 4"
  expect tab.texts(css(".length")) == ["134 / 160", "146 / 160", "81 / 160", "92 / 160"]
  tab.click("Undo")
  expect tab.value(heading) == first_heading
}

test "rewording asks before it breaks a shortcut that has More in it" {
  set_time_limit(120s)
  tab = advertise_with_more()
  tab.click(role(:tab, "Screens"))
  tab.type("Heading in English", "Welcome")
  expect tab.count(css("dialog .change")) == 0 and tab.value("Heading in English") == "Welcome"

  // A heading may have several lines, so Enter doesn't finish it.
  tab.type(heading, "Karibu sana")
  tab.press("enter")
  expect tab.count(css("dialog")) == 0 and tab.texts(css(".screens h3")) == ["1 screen"]
  tab.press("tab")
  tab.press("space")
  expect tab.texts(css("dialog .change")) == [lost_more]
  tab.click("Cancel")
  expect tab.value(heading) == first_heading and working(tab) == "4 of 4"

  tab.type(heading, "Karibu")
  tab.reload()
  expect tab.value(heading) == first_heading and working(tab) == "4 of 4"

  tab.type(heading, "Karibu")
  tab.press("tab")
  tab.click("Change anyway")
  tab.reload()
  expect tab.value(heading) == "Karibu"
  expect verdicts(tab) == ["Works", "Works", "Works", "Broken: it leads nowhere"]
}

// Each kind of field that can move a break, with words to start from and others that are as long.
table Field | title: Str           | first: Str             | second: Str {
  heading   | "Heading in Swahili" | `Karibu, {name}`       | `Habari, {name}`
  label     | "Label in Swahili"   | "Taarifa"              | "Maelezo"
  back      | "Back in Swahili"    | "Rudi"                 | "Toka"
  more      | "More in Swahili"    | "Zaidi"                | "Mbele"
  name      | "Name of value 1"    | "name"                 | "name"
  typical   | "Typical value 1"    | "Amina Wanjiku Otieno" | "Otieno Wanjiku Amina"
  longest   | "Longest value 1"    | "Nyambura"             | "Odhiambo"
}

fn Field.written(self, take design: Design, text: Str) -> Design {
  id = if self == :label { send_money } else { main_menu }
  var content = copy design.outline.get(id)?.content else panic("the sample has this choice")
  match self {
    :heading => content.message.swahili = text
    :label => content.label.swahili = text
    :back => design.format.back.swahili = text
    :more => design.format.more.swahili = text
    :name => design.format.inserts[0].name = text
    :typical => design.format.inserts[0].typical = text
    :longest => design.format.inserts[0].longest = text
  }

  design.outline.rewrite(id, content)
  design
}

// The sample, with a limit and a code that a lone letter in this field would break.
fn Field.on_the_edge(self) -> Design {
  for limit in reverse 80..=200 {
    var design = @written(sample.sacco(), @first)
    design.format.limit = limit
    screens = design.plan().stop(main_menu).page_count()
    design.advertise(send_money, List.filled(screens - 1, Text("98")) + ["2"])
    if not harmed_shortcuts(design, @written(design, "x")).is_empty() { return design }
  }

  panic("no limit puts this field on the edge")
}

// Opens the design at the panel that has this field.
fn Field.shown_in(self, design: Design) -> BrowserTab {
  tab = open_with(design)
  match self {
    :heading => {}
    :label => select(tab, "Send money")
    else => tab.click(role(:tab, "Settings"))
  }

  tab
}

fn is_asking(tab: BrowserTab) -> Bool { tab.is_visible("Change anyway") }

test "every field keeps each key, and asks about the finished words before it saves them" {
  set_time_limit(240s)
  field = Field.all[each(0..Field.all.size)]
  design = field.on_the_edge()
  reworded = field.written(design, field.second)
  tab = field.shown_in(design)
  finish = if field == :heading { "tab" } else { "enter" }

  tab.type(field.title, field.second)
  tab.press(finish)
  expect not is_asking(tab) and stored(tab) == reworded

  tab.type(field.title, "x")
  expect not is_asking(tab) and tab.value(field.title) == "x" and stored(tab) == reworded
  tab.press(finish)
  expect is_asking(tab) and stored(tab) == reworded
  tab.click("Cancel")
  expect tab.value(field.title) == field.second and stored(tab) == reworded

  tab.type(field.title, "x")
  tab.press("tab")
  tab.click("Change anyway")
  expect stored(tab) == field.written(design, "x")
  tab.click("Undo")
  expect stored(tab) == reworded
}

test "Cancel also takes back the keys that were harmless, and leaves Undo and Redo as they were" {
  set_time_limit(120s)
  design = Field.label.on_the_edge()
  tab = Field.label.shown_in(design)
  tab.click("Pin it")
  tab.click("Undo")

  tab.press_in("Label in Swahili", "end")
  tab.press("s")
  expect stored(tab) == Field.label.written(design, "Taarifas")
  for _ in 0..4 { tab.press("backspace") }
  expect tab.value("Label in Swahili") == "Taar" and stored(tab) == design
  tab.press("enter")
  tab.press("escape")
  expect tab.value("Label in Swahili") == "Taarifa" and stored(tab) == design
  expect tab.is_disabled("Undo") and tab.is_enabled("Redo")
}

test "a click on any other control asks too, and saves nothing until it's answered" {
  set_time_limit(240s)
  design = Field.label.on_the_edge()
  tab = Field.label.shown_in(design)
  tab.click("Pin it")
  pinned = stored(tab)
  for control in [
    "File",
    "Undo",
    "Delete",
    "Add a service",
    role(:tab, "Settings"),
    css(".choice .name", text: "Beans"),
  ] {
    tab.type("Label in Swahili", "x")
    tab.click(control)
    expect is_asking(tab) and stored(tab) == pinned
    tab.click("Cancel")
    expect tab.value("Label in Swahili") == "Taarifa" and stored(tab) == pinned
  }
}

test "words that aren't accepted stay out of another tab's export, and give way to its edit" {
  set_time_limit(120s)
  design = Field.heading.on_the_edge()
  first = Field.heading.shown_in(design)
  second = open_tab("/")
  first.type("Heading in Swahili", "x")
  export(second)
  expect second.downloads()[0].text().contains(`Karibu, {name}`)

  second.type("Heading in English", "Hello")
  expect first.value("Heading in Swahili") == `Karibu, {name}`
  first.press("tab")
  expect not is_asking(first) and first.value("Heading in English") == "Hello"
  expect first.is_disabled("Undo")
}
