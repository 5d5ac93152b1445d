// Turns the place where a row was dropped into a place in the outline.
import ./numbering { Option, options_of }
import ./outline { Id, Outline, Refusal }

fn is_loose(option: Option) -> Bool { option.choice.pin is none }

// Returns the choice that `id` should go ahead of, or none for last. A pinned option keeps its
// place, so a row that's dropped there carries on to the next one in the way that it was going.
fn landing(options: [Option], id: Id, dropped_before: Id?) -> Id? {
  others = options.filter(option => option.choice.id != id)
  to = others.find_where(option => option.choice.id == dropped_before) else others.size
  is_rising = options.find_where(option => option.choice.id == id) is some(from) and to < from
  loose_above = if is_rising {
    max(0, options[..to + 1].count(is_loose) - 1)
  } else {
    options[..to].count(is_loose)
  }

  loose = others.filter(is_loose)
  loose.get(loose_above)?.choice.id
}

// It would land ahead of the same unpinned choice as now, so no number would change.
pub fn stays_put(options: [Option], id: Id, dropped_before: Id?) -> Bool {
  loose = options.filter(is_loose)
  at = loose.find_where(option => option.choice.id == id) else return false
  landing(options, id, dropped_before) == loose.get(at + 1)?.choice.id
}

pub fn drop(edit outline: Outline, id: Id, menu: Id, dropped_before: Id?) {
  options = options_of(outline, menu)
  if stays_put(options, id, dropped_before) { return }
  outline.move(id, menu, landing(options, id, dropped_before))
}

// Without its pin, a choice is numbered by its place in the outline. So it first goes to the place
// where it's shown, and the others keep their numbers.
pub fn unpin(edit outline: Outline, id: Id) {
  menu = outline.get(id)?.parent else fail Refusal.missing
  shown = options_of(outline, menu).filter(option => is_loose(option) or option.choice.id == id)
  at = shown.find_where(option => option.choice.id == id) else panic("its menu offers it")
  outline.move(id, menu, shown.get(at + 1)?.choice.id)
  outline.set_pin(id, none)
}
