// Where a customer's replies lead. Nothing here is told the language, which is why the same digits
// reach the same service in both.
import ./answer
import ./numbering { Option }
import ./outline { Id, main_menu }
import ./paging { Format, Page }
import ./plan { Listing, Plan, Stop, has_a_page_for, option_has_a_stop }
import ./question { Question, is_answer, is_digits }
import ./screen { Line, Screen }
import ./tree { is_tree }

part proofs/session

// A menu has one stage. A service has one for each question, then its last message, and
// then its cancelling message if it has a Confirm.
pub data Position { stop: Id, stage: Int = 0, page: Int = 0 }

// It's the first screen of its choice.
pub fn Position.is_opening(self) -> Bool { @stage == 0 and @page == 0 }

pub const start = Position { stop: main_menu }

pub spec fn page_in(plan: Plan, at: Position) -> Page? {
  plan.stops.get(at.stop)?.stages.get(at.stage)?.get(at.page)
}

pub spec fn is_screen(plan: Plan, at: Position) -> Bool {
  plan.stops.get(at.stop) is some(stop)
    and 0 <= at.stage < stop.stages.size
    and 0 <= at.page < stop.stages[at.stage].size
}

// The page before, or the first of the question before, or else the page that offers this choice.
pub spec fn after_back(plan: Plan, at: Position) -> Position? {
  if at.page > 0 { return Position { ..at, page: at.page - 1 } }
  if at.stage > 0 { return Position { stop: at.stop, stage: at.stage - 1 } }
  menu = try plan.stops.get(at.stop)?.choice.parent
  page = try plan.stops.get(menu)?.menu_pages().find_where(it => it.offers(at.stop))
  Position { stop: menu, page }
}

// Where a reply leads. It picks an option only if it's that number just as it's printed.
pub spec fn after_reply(plan: Plan, at: Position, digits: [u8]) -> Position? {
  stop = try plan.stops.get(at.stop)
  pages = try stop.stages.get(at.stage)
  (is_service, questions) = (stop.choice.kind == :service, stop.choice.content.questions)
  if is_service and at.stage >= questions.size { return none }
  if digits == "0" { return after_back(plan, at) }
  if digits == "98" and at.page < pages.size - 1 { return Position { ..at, page: at.page + 1 } }

  if is_service {
    asked = questions[at.stage]
    if asked.accepts(digits) { return Position { stop: at.stop, stage: at.stage + 1 } }
    is_no = asked.kind == :confirm and digits == "2"
    return if is_no { Position { stop: at.stop, stage: questions.size + 1 } } else { none }
  }

  chosen = try stop.options.first_where(option => digits == "{option.number}")
  Position { stop: chosen.choice.id }
}

pub spec fn after_replies(plan: Plan, replies: [Text]) -> Position? {
  latest = replies.last() else return start
  after_reply(plan, try after_replies(plan, replies[..replies.size - 1]), latest)
}

pub fn screen_at(plan: Plan, at: Position) -> read Screen {
  plan.stop(at.stop).stages[at.stage][at.page].screen
}

pub fn question_at(plan: Plan, at: Position) -> read Question? {
  choice = plan.stop(at.stop).choice
  if choice.kind == :service { choice.content.questions.get(at.stage) } else { none }
}

// A service's last message ends the session, and so does its cancelling message.
pub fn is_end(plan: Plan, at: Position) -> Bool {
  stop = plan.stop(at.stop)
  stop.choice.kind == :service and at.stage >= stop.choice.content.questions.size
}

// An option's number works on every page of its menu. So a shortcut never needs More, and a longer
// label can't break one by pushing its option to the next page.
fn choose(menu: Stop, number: Int) -> Position? {
  claim every option in menu.options {
    option.number != number or result == Position { stop: option.choice.id }
  }

  claim if result is some(next) {
    any option in menu.options { option.number == number and option.choice.id == next.stop }
  }

  chosen = try menu.options.first_where(option => option.number == number)
  Position { stop: chosen.choice.id }
}

fn go_back(plan: Plan, at: Position) -> Position? {
  claim result == after_back(plan, at)

  if at.page > 0 { return Position { ..at, page: at.page - 1 } }
  if at.stage > 0 { return Position { stop: at.stop, stage: at.stage - 1 } }
  listing = try plan.listing(at.stop)
  Position { stop: listing.menu, page: listing.page }
}

// `digits` is the text of one reply. Returns none if this screen doesn't take it.
pub fn reply(plan: Plan, at: Position, digits: Str) -> Position? {
  claim if is_screen(plan, at) { result == after_reply(plan, at, digits) }

  if is_end(plan, at) or not is_digits(digits) { return none }
  if digits == "{numbering.back}" { return go_back(plan, at) }

  stop = plan.stop(at.stop)
  if digits == "{numbering.more}" and at.page < stop.stages[at.stage].size - 1 {
    return Position { ..at, page: at.page + 1 }
  }

  if question_at(plan, at) is some(asked) {
    if asked.takes(digits) { return Position { stop: at.stop, stage: at.stage + 1 } }
    cancelled = Position { stop: at.stop, stage: stop.choice.content.questions.size + 1 }
    return if asked.is_declined_by(digits) { cancelled } else { none }
  }

  prove every option in stop.options {
    (digits == "{option.number}") == reads_as(digits, option.number)
  } by {
    one_spelling(digits, option.number)
  }

  if digits.starts_with("0") { return none }
  choose(stop, try digits.to_int())
}

// Where these replies lead from the first screen, or none if one of them isn't taken.
pub fn follow(plan: Plan, replies: [Text]) -> Position? {
  claim result == after_replies(plan, replies)

  var at = start
  for sent, digits in replies {
    invariant after_replies(plan, replies[..sent]) == at and (at == start or is_screen(plan, at))

    proof never_leaves_the_plan(plan, at, digits)
    proof refusal_is_final(plan, replies, sent + 1)
    at = try reply(plan, at, digits)
  }

  at
}

// An option's number opens that choice, from any page of its menu.
pub proof fn number_opens_its_choice(plan: Plan, at: Position, option: Option) {
  require plan.stops.get(at.stop) is some(menu) and menu.options.has(option) and at.stage == 0
  claim after_reply(plan, at, "{option.number}") == Position { stop: option.choice.id }
}

// On each screen of a Pick one, an option's number is beside its own label in both languages. Sent
// from any of that question's screens, it picks that option, and leads on.
pub proof fn number_picks_its_label(
  plan: Plan,
  at: Position,
  asked: Question,
  page: Page,
  row: Int,
) {
  require is_screen(plan, at) and question_at(plan, at) == asked and asked.kind == :pick_one
  require plan.stops[at.stop].stages[at.stage].has(page) and 0 <= row < page.items.size

  spec number = page.items[row].number
  claim asked.options.get(number - 1) is some(option)
    and page.screen.lines.get(row + 1) is some(line)
    and line.says(number, option.label, plan.format.inserts)
  claim after_reply(plan, at, "{number}") == Position { stop: at.stop, stage: at.stage + 1 }

  stop = plan.stops[at.stop]
  pages = stop.stages[at.stage]
  prove paging.is_service_stage(
    pages,
    stop.choice,
    at.stage,
    answer.repeatable_at(stop.longest_answers, at.stage),
    plan.format,
  )
  prove pages.flat_map(it => it.items).has(page.items[row])
}

// Replies lead nowhere if any of them is empty, or has a space or anything else but digits.
pub proof fn only_digits_lead_anywhere(plan: Plan, replies: [Text]) {
  claim after_replies(plan, replies) is none or every sent in replies { is_digits(sent) }

  if not replies.is_empty() { only_digits_lead_anywhere(plan, replies[..replies.size - 1]) }
}

// No reply strands a customer on a screen that doesn't exist.
pub proof fn never_leaves_the_plan(plan: Plan, at: Position, digits: [u8]) {
  claim if is_screen(plan, at) and after_reply(plan, at, digits) is some(next) {
    is_screen(plan, next)
  }

  stop = plan.stops.get(at.stop) else return
  prove every option in stop.options { plan.stops.has(option.choice.id) } by {
    option_has_a_stop(plan, at.stop, option)
  }
}

// No screen prints a number that it would then refuse.
pub proof fn printed_number_is_taken(plan: Plan, at: Position, line: Line, number: Int) {
  require is_tree(plan.outline.choices) and is_screen(plan, at)
  require plan.stops[at.stop].stages[at.stage][at.page].screen.lines.has(line)
    and line.number == number
  claim after_reply(plan, at, "{number}") is not none

  stop = plan.stops[at.stop]
  only_prints_what_it_offers(stop, plan.format, at, line, number)
  if stop.options.first_where(it => it.number == number) is some(option) {
    number_opens_its_choice(plan, at, option)
  } else if number == numbering.back {
    back_leads_somewhere(plan, at)
  }
}
