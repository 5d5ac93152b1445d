// All the screens that an outline makes.
import ./numbering { Option, has_distinct_numbers, options_of }
import ./outline { Choice, Id, Outline }
import ./paging { Format, Page, is_sound, menu_pages, service_pages }

// A menu or a service, as the customer meets it.
pub type Stop {
  pub readonly choice: Choice,
  pub readonly options: List<Option>,
  pub readonly pages: List<Page>,
}
  claim has_distinct_numbers(@options)
  claim every option in @options {
    option.choice.pin is none or option.choice.pin == option.number
  }
  claim every option in @options {
    option.number > numbering.back and option.number != numbering.more
  }

fn Stop.new(choice: Choice, outline: Outline, format: Format) -> Stop {
  claim every page in result.pages { is_sound(page, format) }
  claim if choice.kind == :menu {
    result.pages.flat_map(page => page.options) == result.options
      and is_permutation(result.options.map(option => option.choice), outline.children(choice.id))
  }

  if choice.kind == :service {
    return Stop { choice, options: [], pages: service_pages(choice, format) }
  }

  options = options_of(outline, choice.id)
  Stop { choice, pages: menu_pages(choice, options, format), options }
}

pub type Plan { pub readonly outline: Outline, pub readonly stops: Map<Id, Stop> }

pub fn Plan.new(outline: Outline, format: Format) -> Plan {
  claim every _, stop in result.stops {
    every page in stop.pages { is_sound(page, format) }
  }

  var stops = Map<Id, Stop>()
  for choice in outline.choices { stops[choice.id] = Stop(choice, outline, format) }
  Plan { outline, stops }
}

pub fn Plan.stop(self, id: Id) -> read Stop { @stops.get(id) else panic("no choice has this id") }

// Where a choice is offered. Pages are counted from 0.
pub data Listing { menu: Id, page: Int, number: Int }

// The main menu isn't listed anywhere.
pub fn Plan.listing(self, id: Id) -> Listing? {
  menu = try @stops.get(id)?.choice.parent
  for index, page in @stop(menu).pages {
    if page.options.first_where(option => option.choice.id == id) is some(listed) {
      return Listing { menu, page: index, number: listed.number }
    }
  }

  none
}

pub fn Plan.route(self, id: Id) -> List<Listing> {
  @outline.path(id).filter_map(step => @listing(step))
}

// The numbers that lead straight to a choice, as a shortcut has them.
pub fn Plan.digits(self, id: Id) -> List<Text> { @route(id).map(listing => "{listing.number}") }
