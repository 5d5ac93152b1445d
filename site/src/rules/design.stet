// All that the designer has written, which is what the page saves.
import json { Json }
import ./journey { Pace }
import ./outline { Id, Outline, main_menu }
import ./paging { Format }
import ./plan { Plan }
import ./repair { Need, needs_of, numbers_in, pinned_to_meet }
import ./shortcut { Code, Shortcut }
import ./standing { standing_of }
import ./tree { is_tree }
import ./words { Words }

pub data Design {
  code: Code = "*384*55#",
  outline: Outline,
  format: Format = Format {},
  pace: Pace = Pace {},
  shortcuts: List<Shortcut> = [],
}

pub Design is Json

pub fn blank() -> Design { Design { outline: Outline(Words("Welcome", "Karibu")) } }

// A file may have been edited by hand, so this checks that its choices make one tree.
pub fn from_text(text: Str) -> Design? {
  claim if result is some(read_in) { is_tree(read_in.outline.choices) }

  var design = try json.try_decode<Design>(text)
  for edit it in design.shortcuts {
    if it.code.is_empty() { it.code = design.code }
  }

  has_distinct_shortcuts = Set.of(design.shortcuts.map(it => it.id)).size == design.shortcuts.size
  has_distinct_options = design.outline.choices.all(
    choice => choice.content.questions.all(it => it.has_distinct_options())
  )
  if design.outline.is_one_tree() and has_distinct_shortcuts and has_distinct_options {
    design
  } else {
    none
  }
}

pub fn Design.plan(self) -> Plan {
  claim result.outline == @outline and result.format == @format

  Plan(@outline, @format)
}

pub fn Design.advertises(self, target: Id, digits: [Text]) -> Bool {
  @shortcuts.any(known => known.target == target and known.replies(@code) == digits)
}

// Advertising the same digits for the same choice twice records them once.
pub fn Design.advertise(edit self, target: Id, take digits: List<Text>, place: Str = "") {
  claim never panics

  name = @outline.get(target)?.name() else return
  if @advertises(target, digits) { return }

  // If the shortcuts have all the ids up to their count, none is left to have the next.
  var id = 1
  while id <= @shortcuts.size and @shortcuts.any(known => known.id == id) { id += 1 }
  @shortcuts.push(Shortcut { id, target, code: @code, digits, name, place })
}

spec fn only_adds_pins(before: Design, after: Design) -> Bool {
  after == Design { ..before, outline: after.outline }
    and repair.only_adds_pins(before.outline, after.outline)
}

// Adds pins until all the wanted shortcuts work, or gives none if that doesn't get them working.
pub fn Design.pinned_for(self, wanted: [Shortcut]) -> Design? {
  claim if result is some(pinned) {
    every it in wanted { it.works(pinned.code, pinned.plan()) }
  }

  claim if result is some(pinned) { only_adds_pins(self, pinned) }

  needs = wanted.map(it => needs_of(it, @code, @outline))
  pinned = Design { ..self, outline: try pinned_to_meet(needs, @outline, numbers_in(@outline)) }
  current = pinned.plan()
  if wanted.all(it => it.works(@code, current)) { pinned } else { none }
}

// With pins that mend this shortcut, and break none that works.
pub fn Design.repaired(self, broken: Shortcut) -> Design? {
  @pinned_for(standing_of(self, @plan()).working + [broken])
}

// The pins that `repaired` would add, in words, by the id of each shortcut that it can mend. There
// may be hundreds, so this shares all the work that it can.
pub fn Design.repairs(self) -> Map<Int, List<Text>> {
  (current, numbers) = (@plan(), numbers_in(@outline))
  standing = standing_of(self, current)
  working = standing.working
  kept = working.map(it => needs_of(it, @code, @outline))

  // A pin only renumbers its own menu, so shortcuts that have lost the same numbers get the same
  // pins.
  var by_lost = Map<List<Need>, List<Shortcut>>()
  for it in standing.broken {
    lost = needs_of(it, @code, @outline).filter(need => not need.is_met(numbers))
    if not lost.is_empty() { by_lost.get_or_insert(lost, []).push(it) }
  }

  var repairs = Map<Int, List<Text>>()
  for lost, broken in by_lost {
    pinned = pinned_to_meet(copy kept + [lost], @outline, copy numbers) else continue
    screens = current.revised(pinned)
    if not working.all(it => it.works(@code, screens)) { continue }
    for it in broken {
      if it.works(@code, screens) { repairs[it.id] = pins_added(@outline, pinned) }
    }
  }

  repairs
}

// The changed design, with pins that keep every shortcut working. It's none if no pins are found
// or needed, or if they would only put everything back where it was.
pub fn Design.rescue(self, changed: Design) -> Design? {
  spec now = @plan()
  claim if result is some(saved) { only_adds_pins(changed, saved) }
  claim if result is some(saved) {
    every it in @shortcuts {
      if it.opens_target(@code, now) { it.works(saved.code, saved.plan()) }
    }
  }

  before = @plan()
  pinned = try changed.pinned_for(standing_of(self, before).working)
  after = pinned.plan()
  is_moved = @outline.choices.any(choice => before.listing(choice.id) != after.listing(choice.id))
  if is_moved and pinned != changed { pinned } else { none }
}

// The pins that an earlier outline didn't have, each in words such as "Loans to 3".
fn pins_added(earlier: Outline, later: Outline) -> List<Text> {
  added = later.choices.filter(it => it.pin is not none and earlier.get(it.id)?.pin is none)
  added.filter_map(choice => choice.pin.map(pin => "{choice.name()} to {pin}"))
}

pub fn Design.pins_since(self, earlier: Design) -> List<Text> {
  pins_added(earlier.outline, @outline)
}
