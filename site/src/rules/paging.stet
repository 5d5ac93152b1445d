// Breaks a menu or a service into pages. Each break is chosen once for both languages, so an option
// is on the same page in each.
import ./answer { Answer, repeatable_at }
import ./numbering { Option }
import ./outline { Choice, Id }
import ./phrase { Insert }
import ./question { Question, no, yes }
import ./screen { Line, Screen }
import ./words { Words }

pub type Limit = Int where 20 <= it <= 1000, "Enter from 20 to 1,000 characters."

// texts.stet lists the words that are here.
pub data Format {
  limit: Limit = 160,
  inserts: List<Insert> = [],
  back: Words = Words("Back", "Rudi"),
  more: Words = Words("More", "Zaidi"),
  yes: Words = Words("Yes", "Ndiyo"),
  no: Words = Words("No", "Hapana"),
  cancelled: Words = Words("Cancelled.", "Imeghairiwa."),
}

// A numbered line of a list, which in a menu stands for a choice.
pub data Item { number: Int, label: Words, choice: Id? = none }

pub fn item_for(option: Option) -> Item {
  Item { number: option.number, label: option.choice.content.label, choice: option.choice.id }
}

pub data Page { screen: Screen, items: List<Item> = [] }

pub spec fn Page.offers(self, id: Id) -> Bool {
  any item in @items { item.choice == id }
}

// The pages of a menu, of one question or of a closing message.
pub type Stage = List<Page>

// A menu with no heading, or a service with no message, shows its label.
fn message_line(choice: Choice, answers: [Answer], format: Format) -> Line {
  content = choice.content
  words = if content.message.is_blank() { content.label } else { content.message }
  Line.repeating(words, format.inserts, answers)
}

spec fn is_message_of(choice: Choice, line: Line, answers: [Answer], format: Format) -> Bool {
  (label, message) = (choice.content.label, choice.content.message)
  line.repeats(if message.is_blank() { label } else { message }, format.inserts, answers)
}

// A heading, each item's number beside its own label, More and Back, and no other line.
pub spec fn is_list_page(page: Page, has_more: Bool, has_back: Bool, format: Format) -> Bool {
  (lines, inserts) = (page.screen.lines, format.inserts)
  lines.size == 1 + page.items.size + Int(has_more) + Int(has_back)
    and (every at, item in page.items { lines[at + 1].says(item.number, item.label, inserts) })
    and (not has_more or lines[page.items.size + 1].says(numbering.more, format.more, inserts))
    and (not has_back or lines[lines.size - 1].says(numbering.back, format.back, inserts))
}

// Only the main menu's first page has no Back.
pub spec fn is_menu_page(
  page: Page,
  menu: Choice,
  is_first: Bool,
  is_last: Bool,
  format: Format,
) -> Bool {
  is_list_page(page, not is_last, not is_first or menu.parent is not none, format)
    and is_message_of(menu, page.screen.lines[0], [], format)
}

// Every option is there once, in order, numbered from 1.
pub spec fn are_options_of(items: [Item], asked: Question) -> Bool {
  items.size == asked.options.size and every at, item in items {
    item.number == at + 1 and item.label == asked.options[at].label
  }
}

// Each page has the question's words, the replies that its kind offers, and Back.
spec fn is_question_stage(
  pages: [Page],
  asked: Question,
  answers: [Answer],
  format: Format,
) -> Bool {
  inserts = format.inserts
  (every page in pages {
    page.screen.lines.first() is some(prompt) and prompt.repeats(asked.prompt, inserts, answers)
  })
    and match asked.kind {
      :digits =>
        pages is [page] and page.items.is_empty() and is_list_page(page, false, true, format)
      :pick_one => are_options_of(pages.flat_map(page => page.items), asked)
        and every at, page in pages { is_list_page(page, at < pages.size - 1, true, format) }
      :confirm => pages is [page]
        and page.items.is_empty()
        and page.screen.lines is [_, first, second, back]
        and first.says(yes, format.yes, inserts)
        and second.says(no, format.no, inserts)
        and back.says(numbering.back, format.back, inserts)
    }
}

// Each question has a stage. After them comes just the last message, and then the cancelling one.
pub spec fn is_service_stage(
  pages: [Page],
  service: Choice,
  index: Int,
  answers: [Answer],
  format: Format,
) -> Bool {
  questions = service.content.questions
  if questions.get(index) is some(asked) { return is_question_stage(pages, asked, answers, format) }

  pages is [page]
    and page.items.is_empty()
    and page.screen.lines is [line]
    and if index == questions.size {
      is_message_of(service, line, answers, format)
    } else {
      line.repeats(format.cancelled, format.inserts, [])
    }
}

// A page is only ever too long when it can't be split any further. Yes and No aren't items, since a
// Confirm is never split.
pub spec fn is_sound(page: Page, answers: [Answer], format: Format) -> Bool {
  page.screen.limit == format.limit
    and page.screen.has_room_for(format.inserts, answers)
    and (page.screen.fits() or page.items.size <= 1)
}

fn page_of(heading: Line, items: [Item], has_more: Bool, has_back: Bool, format: Format) -> Page {
  claim result.items == items and result.screen.limit == format.limit
  claim is_list_page(result, has_more, has_back, format) and result.screen.lines[0] == heading

  var lines: List<Line> = [heading]
  lines.append(items.map(item => Line(item.number, item.label, format.inserts)))
  if has_more {
    lines.push(Line(numbering.more, format.more, format.inserts))
  }

  if has_back {
    lines.push(Line(numbering.back, format.back, format.inserts))
  }

  Page { screen: Screen(lines, format.limit), items }
}

// The last page needs no More, so all that's left may fit even though one item fewer wouldn't.
fn fullest_page(heading: Line, items: [Item], has_back: Bool, format: Format) -> Page {
  require not items.is_empty()
  claim 0 < result.items.size <= items.size and result.items == items[..result.items.size]
  claim result.screen.limit == format.limit and (result.screen.fits() or result.items.size <= 1)
  claim is_list_page(result, result.items.size < items.size, has_back, format)
    and result.screen.lines[0] == heading

  rest = page_of(heading, items, false, has_back, format)
  if rest.screen.fits() { return rest }

  var page = page_of(heading, items[..1], items.size > 1, has_back, format)
  for count in 2..items.size {
    fuller = page_of(heading, items[..count], true, has_back, format)
    if not fuller.screen.fits() { break }
    page = fuller
  }

  page
}

// Every page repeats the heading. Each but the first has Back, whether or not that one does.
fn list_pages(heading: Line, items: [Item], starts_with_back: Bool, format: Format) -> Stage {
  claim not result.is_empty() and result.flat_map(page => page.items) == items
  claim every page in result {
    page.screen.limit == format.limit and (page.screen.fits() or page.items.size <= 1)
  }

  claim every at, page in result {
    is_list_page(page, at < result.size - 1, at > 0 or starts_with_back, format)
      and page.screen.lines[0] == heading
  }

  if items.is_empty() {
    return [page_of(heading, items, false, starts_with_back, format)]
  }

  var pages = List<Page>(), from = 0
  while from < items.size {
    invariant pages.is_empty() == (from == 0)
    invariant every at, done in pages {
      is_list_page(
        done,
        at < pages.size - 1 or from < items.size,
        at > 0 or starts_with_back,
        format,
      ) and done.screen.lines[0] == heading
    }

    page = fullest_page(heading, items[from..], from > 0 or starts_with_back, format)
    from += page.items.size
    pages.push(page)
  }

  pages
}

pub fn menu_pages(menu: Choice, options: [Option], format: Format) -> Stage {
  claim result.flat_map(page => page.items) == options.map(item_for)
  claim every page in result { is_sound(page, [], format) }
  claim not result.is_empty()
  claim every at, page in result {
    is_menu_page(page, menu, at == 0, at == result.size - 1, format)
  }

  list_pages(message_line(menu, [], format), options.map(item_for), menu.parent is not none, format)
}

fn one_page(take lines: List<Line>, format: Format) -> Stage {
  [Page { screen: Screen(lines, format.limit) }]
}

fn items_of(asked: Question) -> List<Item> {
  claim are_options_of(result, asked)

  List.filled_by(asked.options.size, at => Item { number: at + 1, label: asked.options[at].label })
}

fn question_pages(asked: Question, answers: [Answer], format: Format) -> Stage {
  claim not result.is_empty() and every page in result { is_sound(page, answers, format) }
  claim is_question_stage(result, asked, answers, format)

  inserts = format.inserts
  prompt = Line.repeating(asked.prompt, inserts, answers)
  back = Line(numbering.back, format.back, inserts)
  match asked.kind {
    :digits => one_page([prompt, back], format)
    :pick_one => list_pages(prompt, items_of(asked), true, format)
    :confirm =>
      one_page([prompt, Line(yes, format.yes, inserts), Line(no, format.no, inserts), back], format)
  }
}

// A service asks its questions, and then ends the session with its message, unless a No ends it
// first.
pub fn service_stages(service: Choice, answers: [Answer], format: Format) -> List<Stage> {
  require answers.size == service.content.questions.size
  claim result.size == service.content.questions.size + 1 + Int(service.content.can_be_cancelled())
  claim every at, pages in result {
    not pages.is_empty()
      and every page in pages { is_sound(page, repeatable_at(answers, at), format) }
  }

  claim every at, pages in result {
    is_service_stage(pages, service, at, repeatable_at(answers, at), format)
  }

  var stages = List<Stage>()
  for at, asked in service.content.questions {
    stages.push(question_pages(asked, answers[..at], format))
  }

  stages.push(one_page([message_line(service, answers, format)], format))
  if service.content.can_be_cancelled() {
    stages.push(one_page([Line.repeating(format.cancelled, format.inserts, [])], format))
  }

  stages
}
