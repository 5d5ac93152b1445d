// Where a customer's replies lead. Nothing here is told the language, which is why the same digits
// reach the same service in both.
import ./numbering
import ./outline { Id, main_menu }
import ./plan { Plan, Stop }
import ./screen { Screen }

pub data Position { stop: Id, page: Int = 0 }

pub const start = Position { stop: main_menu }

pub fn screen_at(plan: Plan, at: Position) -> read Screen {
  plan.stop(at.stop).pages[at.page].screen
}

// A service's last screen ends the session.
pub fn is_end(plan: Plan, at: Position) -> Bool {
  stop = plan.stop(at.stop)
  stop.choice.kind == :service and at.page == stop.pages.size - 1
}

// An option's number works on every page of its menu. So a shortcut never needs More, and a longer
// label can't break one by pushing its option to the next page.
fn choose(menu: Stop, at: Position, number: Int) -> Position? {
  claim every option in menu.options {
    option.number != number or result == Position { stop: option.choice.id }
  }

  claim if result is some(next) and next.stop != at.stop {
    any option in menu.options { option.number == number and option.choice.id == next.stop }
  }

  if number == numbering.more and at.page < menu.pages.size - 1 {
    return Position { ..at, page: at.page + 1 }
  }

  chosen = try menu.options.first_where(option => option.number == number)
  Position { stop: chosen.choice.id }
}

fn go_back(plan: Plan, at: Position) -> Position? {
  if at.page > 0 { return Position { ..at, page: at.page - 1 } }
  listing = try plan.listing(at.stop)
  Position { stop: listing.menu, page: listing.page }
}

// Returns none for a reply that this screen doesn't take.
pub fn reply(plan: Plan, at: Position, digits: Str) -> Position? {
  if is_end(plan, at) or not is_digits(digits) { return none }
  if digits == "{numbering.back}" { return go_back(plan, at) }

  stop = plan.stop(at.stop)
  if stop.choice.kind == :service { return Position { ..at, page: at.page + 1 } }
  if digits.starts_with("0") { return none }
  choose(stop, at, try digits.to_int())
}

pub fn is_digits(text: Str) -> Bool {
  not text.is_empty() and text.bytes.all(byte => byte.is_digit())
}

// Where these replies lead from the first screen, or none if one of them isn't taken.
pub fn follow(plan: Plan, replies: [Text]) -> Position? {
  var at = start
  for digits in replies { at = try reply(plan, at, digits) }
  at
}
