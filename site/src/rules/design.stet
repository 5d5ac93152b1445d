// All that the designer has written, which is what the page saves.
import json { Json }
import ./journey { Pace }
import ./outline { Id, Outline, main_menu }
import ./paging { Format }
import ./plan { Plan }
import ./repair { Need, needs_of, numbers_in, pinned_to_meet }
import ./session { Position }
import ./shortcut { Code, Shortcut }
import ./tree { is_tree }
import ./words { Words }

pub data Design {
  code: Code = "*384*55#",
  outline: Outline,
  format: Format = Format {},
  pace: Pace = Pace {},
  shortcuts: List<Shortcut> = [],
}

pub Design is Json

pub fn blank() -> Design { Design { outline: Outline(Words("Welcome", "Karibu")) } }

// A file may have been edited by hand, so this checks that its choices make one tree.
pub fn from_text(text: Str) -> Design? {
  claim if result is some(read_in) { is_tree(read_in.outline.choices) }

  var design = try json.try_decode<Design>(text)
  for edit it in design.shortcuts {
    if it.code.is_empty() { it.code = design.code }
  }

  has_distinct_shortcuts = Set.of(design.shortcuts.map(it => it.id)).size == design.shortcuts.size
  has_distinct_options = design.outline.choices.all(
    choice => choice.content.questions.all(it => it.has_distinct_options())
  )
  if design.outline.is_one_tree() and has_distinct_shortcuts and has_distinct_options {
    design
  } else {
    none
  }
}

pub fn Design.plan(self) -> Plan {
  claim result.outline == @outline and result.format == @format

  Plan(@outline, @format)
}

pub fn Design.advertises(self, target: Id, digits: [Text]) -> Bool {
  @shortcuts.any(known => known.target == target and known.replies(@code) == digits)
}

// Advertising the same digits for the same choice twice records them once.
pub fn Design.advertise(edit self, target: Id, take digits: List<Text>, place: Str = "") {
  claim never panics

  name = @outline.get(target)?.name() else return
  if @advertises(target, digits) { return }

  // If the shortcuts have all the ids up to their count, none is left to have the next.
  var id = 1
  while id <= @shortcuts.size and @shortcuts.any(known => known.id == id) { id += 1 }
  @shortcuts.push(Shortcut { id, target, code: @code, digits, name, place })
}

pub fn Design.working_shortcuts(self) -> List<Shortcut> {
  claim if @plan() returns now {
    result == @shortcuts.filter(it => it.opens_target(@code, now))
  }

  current = @plan()
  @shortcuts.filter(it => it.works(@code, current))
}

// It stops working, or it led nowhere and now leads into a choice that isn't its own.
spec fn is_harmed(it: Shortcut, code: Str, now: Plan, new_code: Str, then: Plan) -> Bool {
  if it.opens_target(code, now) { return not it.opens_target(new_code, then) }
  it.leads_into(code, now) is none and it.leads_into(new_code, then) is some(id) and id != it.target
}

// The shortcuts that the designer has to be asked about before this change is saved.
pub fn Design.harmed_by(self, changed: Design) -> List<Shortcut> {
  claim if @plan() returns now and changed.plan() returns then {
    result == @shortcuts.filter(it => is_harmed(it, @code, now, changed.code, then))
  }

  // This is asked at every key, so it makes no plans if it's proved that no code is affected.
  if @code == changed.code
      and @outline.is_arranged_like(changed.outline)
      and @outline.asks_like(changed.outline)
      and @shortcuts.all(it => it.is_direct(@code)) {
    prove every now: Plan {
      every then: Plan {
        every it in @shortcuts {
          if now.outline == @outline and then.outline == changed.outline {
            not is_harmed(it, @code, now, changed.code, then)
          }
        }
      }
    } by {
      shortcut.wording_breaks_no_direct_shortcut(it, @code, now, then)
      shortcut.wording_revives_no_direct_shortcut(it, @code, now, then)
    }

    return []
  }

  (before, after) = (@plan(), changed.plan())
  @shortcuts.filter(it => match (it.dialed(@code, before), it.dialed(changed.code, after)) {
    (none, some(reached)) => reached.stop != it.target
    (was, reached) => was == Position { stop: it.target } and reached != was
  })
}

spec fn only_adds_pins(before: Design, after: Design) -> Bool {
  after == Design { ..before, outline: after.outline }
    and repair.only_adds_pins(before.outline, after.outline)
}

// Adds pins until all the wanted shortcuts work, or gives none if that doesn't get them working.
pub fn Design.pinned_for(self, wanted: [Shortcut]) -> Design? {
  claim if result is some(pinned) {
    every it in wanted { it.works(pinned.code, pinned.plan()) }
  }

  claim if result is some(pinned) { only_adds_pins(self, pinned) }

  needs = wanted.map(it => needs_of(it, @code, @outline))
  pinned = Design { ..self, outline: try pinned_to_meet(needs, @outline, numbers_in(@outline)) }
  current = pinned.plan()
  if wanted.all(it => it.works(@code, current)) { pinned } else { none }
}

// With pins that mend this shortcut, and break none that works.
pub fn Design.repaired(self, broken: Shortcut) -> Design? {
  @pinned_for(@working_shortcuts() + [broken])
}

// The pins that `repaired` would add, in words, by the id of each shortcut that it can mend. There
// may be hundreds, so this shares all the work that it can.
pub fn Design.repairs(self) -> Map<Int, List<Text>> {
  (current, numbers) = (@plan(), numbers_in(@outline))
  working = @shortcuts.filter(it => it.works(@code, current))
  kept = working.map(it => needs_of(it, @code, @outline))

  // A pin only renumbers its own menu, so shortcuts that have lost the same numbers get the same
  // pins.
  var by_lost = Map<List<Need>, List<Shortcut>>()
  for it in @shortcuts {
    lost = needs_of(it, @code, @outline).filter(need => not need.is_met(numbers))
    if not lost.is_empty() { by_lost.get_or_insert(lost, []).push(it) }
  }

  var repairs = Map<Int, List<Text>>()
  for lost, broken in by_lost {
    pinned = pinned_to_meet(copy kept + [lost], @outline, copy numbers) else continue
    screens = current.revised(pinned)
    if not working.all(it => it.works(@code, screens)) { continue }
    for it in broken {
      if it.works(@code, screens) { repairs[it.id] = pins_added(@outline, pinned) }
    }
  }

  repairs
}

// The changed design, with pins that keep every shortcut working. It's none if no pins are found
// or needed, or if they would only put everything back where it was.
pub fn Design.rescue(self, changed: Design) -> Design? {
  spec now = @plan()
  claim if result is some(saved) { only_adds_pins(changed, saved) }
  claim if result is some(saved) {
    every it in @shortcuts {
      if it.opens_target(@code, now) { it.works(saved.code, saved.plan()) }
    }
  }

  pinned = try changed.pinned_for(@working_shortcuts())
  (before, after) = (@plan(), pinned.plan())
  is_moved = @outline.choices.any(choice => before.listing(choice.id) != after.listing(choice.id))
  if is_moved and pinned != changed { pinned } else { none }
}

// The pins that an earlier outline didn't have, each in words such as "Loans to 3".
fn pins_added(earlier: Outline, later: Outline) -> List<Text> {
  added = later.choices.filter(it => it.pin is not none and earlier.get(it.id)?.pin is none)
  added.filter_map(choice => choice.pin.map(pin => "{choice.name()} to {pin}"))
}

pub fn Design.pins_since(self, earlier: Design) -> List<Text> {
  pins_added(earlier.outline, @outline)
}
