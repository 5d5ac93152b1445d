// Breaks a menu or a service into pages. Each break is chosen once for both languages, so an option
// is on the same page in each.
import ./numbering { Option }
import ./outline { Choice, Id }
import ./phrase { Insert }
import ./screen { Line, Screen }
import ./words { Words }

pub type Limit = Int where 20 <= it <= 1000, "Enter from 20 to 1,000 characters."

pub data Format {
  limit: Limit = 160,
  inserts: List<Insert> = [],
  back: Words = Words("Back", "Rudi"),
  more: Words = Words("More", "Zaidi"),
}

pub data Page { screen: Screen, options: List<Option> = [] }

pub spec fn Page.offers(self, id: Id) -> Bool {
  any option in @options { option.choice.id == id }
}

// A menu with no heading, or a service with no message, shows its label.
fn message_line(choice: Choice, format: Format) -> Line {
  content = choice.content
  Line(
    none,
    if content.message.is_blank() { content.label } else { content.message },
    format.inserts,
  )
}

// Under the heading, each option's number is printed beside its own label.
spec fn prints_its_options(page: Page, format: Format) -> Bool {
  every at, option in page.options { page.screen.lines.get(at + 1) == option_line(option, format) }
}

spec fn is_message_of(choice: Choice, line: Line, format: Format) -> Bool {
  (label, message) = (choice.content.label, choice.content.message)
  line.says(none, if message.is_blank() { label } else { message }, format.inserts)
}

// The heading, the options, More and Back, and no other line.
pub spec fn is_menu_page(
  page: Page,
  menu: Choice,
  is_first: Bool,
  is_last: Bool,
  format: Format,
) -> Bool {
  (lines, inserts) = (page.screen.lines, format.inserts)
  has_back = not is_first or menu.parent is not none
  lines.size == 1 + page.options.size + Int(not is_last) + Int(has_back)
    and is_message_of(menu, lines[0], format)
    and (every at, option in page.options {
      lines[at + 1].says(option.number, option.choice.content.label, inserts)
    })
    and (is_last or lines[page.options.size + 1].says(numbering.more, format.more, inserts))
    and (not has_back or lines[lines.size - 1].says(numbering.back, format.back, inserts))
}

// A question and Back, or after the last question, just the message.
pub spec fn is_service_page(page: Page, service: Choice, index: Int, format: Format) -> Bool {
  lines = page.screen.lines
  if service.content.questions.get(index) is some(question) {
    lines.size == 2
      and lines[0].says(none, question.prompt, format.inserts)
      and lines[1].says(numbering.back, format.back, format.inserts)
  } else {
    lines.size == 1 and is_message_of(service, lines[0], format)
  }
}

// A page is only ever too long when it can't be split any further.
pub spec fn is_sound(page: Page, format: Format) -> Bool {
  page.screen.limit == format.limit
    and prints_its_options(page, format)
    and page.screen.lines.all(line => line.has_room_for(format.inserts))
    and (page.screen.fits() or page.options.size <= 1)
}

fn option_line(option: Option, format: Format) -> Line {
  Line(option.number, option.choice.content.label, format.inserts)
}

// The page that shows `options[from..to]`. Only the main menu's first page has no Back.
fn page_between(menu: Choice, options: [Option], from: Size, to: Size, format: Format) -> Page {
  require from <= to <= options.size
  claim result.options == options[from..to] and result.screen.limit == format.limit
  claim prints_its_options(result, format)
  claim every line in result.screen.lines { line.has_room_for(format.inserts) }
  claim is_menu_page(result, menu, from == 0, to == options.size, format)

  var lines: List<Line> = [message_line(menu, format)]
  lines.append(options[from..to].map(option => option_line(option, format)))
  if to < options.size {
    lines.push(Line(numbering.more, format.more, format.inserts))
  }

  if from > 0 or menu.parent is not none {
    lines.push(Line(numbering.back, format.back, format.inserts))
  }

  Page { screen: Screen(lines, format.limit), options: options[from..to] }
}

// The last page needs no More, so all that's left may fit even though one option fewer wouldn't.
fn fullest_page(menu: Choice, options: [Option], from: Size, format: Format) -> Page {
  require from < options.size
  claim 0 < result.options.size <= options.size - from
  claim result.options == options[from..from + result.options.size]
  claim is_sound(result, format)
  claim is_menu_page(result, menu, from == 0, from + result.options.size == options.size, format)

  rest = page_between(menu, options, from, options.size, format)
  if rest.screen.fits() { return rest }

  var page = page_between(menu, options, from, from + 1, format)
  for to in from + 2..options.size {
    fuller = page_between(menu, options, from, to, format)
    if not fuller.screen.fits() { break }
    page = fuller
  }

  page
}

pub fn menu_pages(menu: Choice, options: [Option], format: Format) -> List<Page> {
  claim result.flat_map(page => page.options) == options
  claim every page in result { is_sound(page, format) }
  claim not result.is_empty()
  claim every at, page in result {
    is_menu_page(page, menu, at == 0, at == result.size - 1, format)
  }

  if options.is_empty() { return [page_between(menu, options, 0, 0, format)] }

  var pages = List<Page>(), from = 0
  while from < options.size {
    invariant pages.is_empty() == (from == 0)
    invariant every at, done in pages {
      is_menu_page(done, menu, at == 0, at == pages.size - 1 and from == options.size, format)
    }

    page = fullest_page(menu, options, from, format)
    from += page.options.size
    pages.push(page)
  }

  pages
}

// A service asks its questions, and then ends the session with its message.
pub fn service_pages(service: Choice, format: Format) -> List<Page> {
  claim every page in result { is_sound(page, format) and page.options.is_empty() }

  claim result.flat_map(page => page.options).is_empty()
  claim result.size == service.content.questions.size + 1
  claim every at, page in result { is_service_page(page, service, at, format) }

  back = Line(numbering.back, format.back, format.inserts)
  var pages = List<Page>()
  for question in service.content.questions {
    prompt = Line(none, question.prompt, format.inserts)
    pages.push(Page { screen: Screen([prompt, back], format.limit) })
  }

  pages.push(Page { screen: Screen([message_line(service, format)], format.limit) })
  pages
}
