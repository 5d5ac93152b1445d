part of session

spec fn reads_as(digits: [u8], number: Int) -> Bool {
  not digits.starts_with("0") and parsed_int(digits) == number
}

proof fn one_spelling(digits: [u8], number: Int) {
  require number > 0 and is_answer(digits)
  claim (digits == "{number}") == reads_as(digits, number)

  one_decimal(digits)
}

pub proof fn refusal_is_final(plan: Plan, replies: [Text], sent: Int) {
  require 0 <= sent <= replies.size
  claim if after_replies(plan, replies[..sent]) is none { after_replies(plan, replies) is none }

  if sent < replies.size { refusal_is_final(plan, replies[..replies.size - 1], sent) }
}

proof fn only_prints_what_it_offers(
  stop: Stop,
  format: Format,
  at: Position,
  line: Line,
  number: Int,
) {
  require stop.is_laid_out(format) and 0 <= at.stage < stop.stages.size

  spec pages = stop.stages[at.stage]

  require 0 <= at.page < pages.size
  require pages[at.page].screen.lines.has(line) and line.number == number

  claim match stop.choice.kind {
    :service => stop.choice.content.questions.get(at.stage) is some(asked)
      and (number == numbering.back
        or asked.offers(number)
        or (number == numbering.more and at.page < pages.size - 1))
    :menu => stop.options.any(option => option.number == number)
      or (number == numbering.more and at.page < pages.size - 1)
      or (number == numbering.back and (at.page > 0 or stop.choice.parent is not none))
  }

  row = pages[at.page].screen.lines.find(line) else return
  if pages[at.page].items.get(row - 1) is some(item) {
    prove pages.flat_map(page => page.items).has(item) and item.number == number
  }
}

proof fn back_leads_somewhere(plan: Plan, at: Position) {
  require is_tree(plan.outline.choices) and plan.stops.has(at.stop)
  require at.page > 0 or at.stage > 0 or at.stop != main_menu
  claim after_back(plan, at) is not none

  choice = plan.stops[at.stop].choice
  if choice.parent is some(menu) { has_a_page_for(plan.stops[menu], plan.outline, choice) }
}

pub proof fn listing_is_reached(plan: Plan, id: Id, listing: Listing, page: Size) {
  claim if plan.lists(id, listing) {
    after_reply(plan, Position { stop: listing.menu, page }, "{listing.number}")
      == Position { stop: id }
  }

  claim if plan.lists(id, listing) and page < listing.page {
    after_reply(plan, Position { stop: listing.menu, page }, "{numbering.more}")
      == Position { stop: listing.menu, page: page + 1 }
  }

  if not plan.lists(id, listing) { return }
  options = plan.stops[listing.menu].options
  option = options.first_where(it => it.choice.id == id and it.number == listing.number) else return
  number_opens_its_choice(plan, Position { stop: listing.menu, page }, option)
}

pub proof fn question_leads_on(plan: Plan, at: Position, digits: [u8]) {
  claim if is_screen(plan, at) and question_at(plan, at) is some(asked) {
    if at.page < plan.stops[at.stop].stages[at.stage].size - 1 {
      after_reply(plan, at, "{numbering.more}") == Position { ..at, page: at.page + 1 }
    } else {
      not asked.accepts(digits)
        or after_reply(plan, at, digits) == Position { stop: at.stop, stage: at.stage + 1 }
    }
  }
}
