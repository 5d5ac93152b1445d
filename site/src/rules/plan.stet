// All the screens that an outline makes.
import ./answer { Answer, longest_answer, repeatable_at }
import ./numbering { Option, has_distinct_numbers, is_numbered, options_of, slots_in }
import ./outline { Choice, Id, Outline, main_menu }
import ./paging {
  Format, Page, Stage, is_menu_page, is_service_stage, is_sound, item_for, menu_pages,
  service_stages,
}
import ./session { Position, after_replies }
import ./tree { is_menu, is_tree, parent_of }

part proofs/plan

// A menu or a service, as the customer meets it.
pub type Stop {
  pub readonly choice: Choice,
  pub readonly options: List<Option>,
  pub readonly stages: List<Stage>,
  // Its screens keep room for these. A service has one for each question.
  pub readonly longest_answers: List<Answer>,
}
  claim has_distinct_numbers(@options)
  claim every option in @options {
    option.choice.pin is none or option.choice.pin == option.number
  }
  claim every option in @options {
    option.number > numbering.back and option.number != numbering.more
  }
  claim every pages in @stages { not pages.is_empty() }
  claim match @choice.kind {
    :menu => @longest_answers.is_empty()
      and @stages is [pages]
      and pages.flat_map(page => page.items) == @options.map(item_for)
    :service => @options.is_empty()
      and @longest_answers.size == @choice.content.questions.size
      and @stages.size
        == @choice.content.questions.size + 1 + Int(@choice.content.can_be_cancelled())
  }

// The pages that offer choices, of which a service has none.
pub fn Stop.menu_pages(self) -> [Page] {
  if @choice.kind == :menu { @stages[0] } else { [] }
}

pub fn Stop.page_count(self) -> Int { @stages.sum(pages => pages.size) }

// A stop's screens are numbered from 1, through all of its stages.
pub fn Stop.screen_number(self, stage: Int, page: Int) -> Int {
  @stages[..stage].sum(pages => pages.size) + page + 1
}

// A menu offers each of its own choices once, and nothing else.
pub spec fn Stop.offers_its_choices(self, outline: Outline) -> Bool {
  @choice.kind == :service
    or is_permutation(
      @options.map(option => option.choice),
      outline.choices.filter(child => child.parent == @choice.id),
    )
}

pub spec fn Stop.is_numbered_by(self, outline: Outline) -> Bool {
  every option in @options {
    is_numbered(slots_in(outline, @choice.id), option.choice.id, option.number)
  }
}

pub spec fn Stop.is_laid_out(self, format: Format) -> Bool {
  (every at, longest in @longest_answers {
    longest.is_longest_for(@choice.content.questions[at], format.inserts)
  })
    and every index, pages in @stages {
      (every page in pages {
        is_sound(page, repeatable_at(@longest_answers, index), format)
      })
        and match @choice.kind {
          :menu => every at, page in pages {
            is_menu_page(page, @choice, at == 0, at == pages.size - 1, format)
          }
          :service =>
            is_service_stage(pages, @choice, index, repeatable_at(@longest_answers, index), format)
        }
    }
}

fn Stop.new(choice: Choice, outline: Outline, format: Format) -> Stop {
  claim result.choice == choice
    and result.offers_its_choices(outline)
    and result.is_numbered_by(outline)
    and result.is_laid_out(format)
  claim if choice.kind == :menu {
    is_permutation(result.options.map(option => option.choice), outline.children(choice.id))
  }

  if choice.kind == :service {
    longest_answers = choice.content.questions.map(asked => longest_answer(asked, format.inserts))
    return Stop {
      choice,
      options: [],
      stages: service_stages(choice, longest_answers, format),
      longest_answers,
    }
  }

  options = options_of(outline, choice.id)
  Stop { choice, stages: [menu_pages(choice, options, format)], options, longest_answers: [] }
}

pub type Plan {
  pub readonly outline: Outline,
  pub readonly stops: Map<Id, Stop>,
  pub readonly format: Format,
}
  claim every choice in @outline.choices { @stops.get(choice.id)?.choice == choice }
  claim every id, stop in @stops { stop.choice.id == id and @outline.choices.has(stop.choice) }
  claim every _, stop in @stops { stop.offers_its_choices(@outline) }
  claim every _, stop in @stops { stop.is_numbered_by(@outline) }
  claim every _, stop in @stops { stop.is_laid_out(@format) }

pub fn Plan.new(outline: Outline, format: Format) -> Plan {
  claim result.outline == outline and result.format == format
  claim every _, stop in result.stops { stop.is_laid_out(format) }

  var stops = Map<Id, Stop>()
  for choice in outline.choices { stops[choice.id] = Stop(choice, outline, format) }
  Plan { outline, stops, format }
}

// The plan for a changed outline. It's quicker than a new one, as it keeps the stops that are as
// they were.
pub fn Plan.revised(self, outline: Outline) -> Plan {
  claim result.outline == outline and result.format == @format

  var stops = Map<Id, Stop>()
  for choice in outline.choices {
    stops[choice.id] = if @stops.get(choice.id) is some(known)
        and known.choice == choice
        and (choice.kind == :service
          or @outline.children(choice.id) == outline.children(choice.id)) {
      known
    } else {
      Stop(choice, outline, @format)
    }
  }

  Plan { outline, stops, format: @format }
}

pub fn Plan.stop(self, id: Id) -> read Stop { @stops.get(id) else panic("no choice has this id") }

// Where a choice is offered. Pages are counted from 0.
pub data Listing { menu: Id, page: Int, number: Int }

// That page of that menu has the choice, under that number.
pub spec fn Plan.lists(self, id: Id, listing: Listing) -> Bool {
  @stops.get(listing.menu) is some(menu)
    and menu.menu_pages().get(listing.page) is some(page)
    and any item in page.items { item.choice == id and item.number == listing.number }
}

// The main menu isn't listed anywhere.
pub fn Plan.listing(self, id: Id) -> Listing? {
  claim if result is some(found) {
    @lists(id, found) and parent_of(@outline.choices, id) == found.menu
  }

  claim if result is some(found) {
    every earlier in 0..found.page { not @stops[found.menu].menu_pages()[earlier].offers(id) }
  }

  claim (result is not none)
    == (parent_of(@outline.choices, id) is some(parent) and is_menu(@outline.choices, parent))

  menu = try @stops.get(id)?.choice.parent
  proof has_a_page_for(@stop(menu), @outline, @stop(id).choice)
  for index, page in @stop(menu).menu_pages() {
    if page.items.first_where(item => item.choice == id) is some(listed) {
      return Listing { menu, page: index, number: listed.number }
    }
  }

  none
}

// It starts in the main menu, each listing is of the next one's menu, and the last is of `id`.
pub spec fn Plan.is_route(self, route: [Listing], id: Id) -> Bool {
  (route.get(0)?.menu else id) == main_menu
    and every at, listing in route { @lists(route.get(at + 1)?.menu else id, listing) }
}

pub fn Plan.route(self, id: Id) -> List<Listing> {
  claim if is_tree(@outline.choices) and @stops.has(id) { @is_route(result, id) }
  claim every listing in result { listing.page >= 0 }

  path = @outline.path(id)
  spec is_reachable = is_tree(@outline.choices) and @stops.has(id)
  prove if is_reachable { path[0] == main_menu }

  var route = List<Listing>()
  for at, step in path {
    invariant if is_reachable { @is_route(route, path[max(0, at - 1)]) }

    if @listing(step) is some(listing) { route.push(listing) }
  }

  route
}

// The numbers that lead straight to a choice, as a shortcut has them.
pub fn Plan.direct_replies(self, id: Id) -> List<Text> {
  claim if is_tree(@outline.choices) and @stops.has(id) {
    after_replies(self, result) == Position { stop: id }
  }

  route = @route(id)
  var numbers = List<Text>()
  for depth, listing in route {
    invariant if @is_route(route, id) {
      after_replies(self, numbers) == Position { stop: route.get(depth)?.menu else id }
    }

    proof session.listing_is_reached(self, route.get(depth + 1)?.menu else id, listing, 0)
    numbers.push("{listing.number}")
  }

  numbers
}
