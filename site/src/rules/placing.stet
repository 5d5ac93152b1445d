// Turns the place where a row was dropped into a place in the outline.
import ./numbering { Option }
import ./outline { Id, Outline }

fn is_loose(option: Option) -> Bool { option.choice.pin is none }

// Returns the choice that `id` should go ahead of, or none for last. A pinned option keeps its
// place, so a row that's dropped there carries on to the next one in the way that it was going.
pub fn landing(options: [Option], id: Id, dropped_before: Id?) -> Id? {
  others = options.filter(option => option.choice.id != id)
  to = others.find_where(option => option.choice.id == dropped_before) else others.size
  is_rising = options.find_where(option => option.choice.id == id) is some(from) and to < from
  loose_above = if is_rising {
    max(0, options[..to + 1].count(is_loose) - 1)
  } else {
    options[..to].count(is_loose)
  }

  loose = others.filter(is_loose)
  loose.get(loose_above)?.choice.id
}

pub fn unpin(edit outline: Outline, id: Id) { outline.set_pin(id, none) }
