// Mends shortcuts with pins, which give choices their advertised numbers back.
import ./design { Design }
import ./numbering { options_of }
import ./outline { Choice, Id, Outline, Pin }
import ./shortcut { Shortcut }
import ./standing { standing_of }

// For "Pin and change": the changed design, with pins that keep every shortcut working. It's none
// if no pins are found or needed, or if they would only put everything back where it was.
pub fn with_shortcuts_kept(design: Design, changed: Design) -> Design? {
  spec now = design.plan()
  claim if result is some(saved) {
    saved == Design { ..changed, outline: saved.outline }
      and only_adds_pins(changed.outline, saved.outline)
  }

  claim if result is some(saved) {
    every it in design.shortcuts {
      if it.opens_target(design.code, now) { it.works(saved.code, saved.plan()) }
    }
  }

  before = design.plan()
  pinned = try with_all_working(changed, standing_of(design, before).working)
  after = pinned.plan()
  is_moved = design.outline.choices.any(it => before.listing(it.id) != after.listing(it.id))
  if is_moved and pinned != changed { pinned } else { none }
}

// For "Repair it": the design, with pins that mend this shortcut and break none that works.
pub fn with_one_repaired(design: Design, broken: Shortcut) -> Design? {
  with_all_working(design, standing_of(design, design.plan()).working + [broken])
}

// The pins that `with_one_repaired` would add, in words, by the id of each shortcut that it can
// mend. There may be hundreds, so this shares all the work that it can.
pub fn offered_repairs(design: Design) -> Map<Int, List<Text>> {
  (current, numbers) = (design.plan(), numbers_in(design.outline))
  standing = standing_of(design, current)
  kept = standing.working.map(it => needs_of(it, design.code, design.outline))

  // A pin only renumbers its own menu, so shortcuts that have lost the same numbers get the same
  // pins.
  var by_lost = Map<List<Need>, List<Shortcut>>()
  for it in standing.broken {
    lost = needs_of(it, design.code, design.outline).filter(need => not need.is_met(numbers))
    if not lost.is_empty() { by_lost.get_or_insert(lost, []).push(it) }
  }

  var repairs = Map<Int, List<Text>>()
  for lost, broken in by_lost {
    pinned = with_needs_met(copy kept + [lost], design.outline, copy numbers) else continue
    screens = current.revised(pinned)
    if not standing.working.all(it => it.works(design.code, screens)) { continue }
    for it in broken {
      if it.works(design.code, screens) { repairs[it.id] = pins_added(design.outline, pinned) }
    }
  }

  repairs
}

// The pins that the earlier outline didn't have, each in words such as "Loans to 3".
pub fn pins_added(earlier: Outline, later: Outline) -> List<Text> {
  added = later.choices.filter(it => it.pin is not none and earlier.get(it.id)?.pin is none)
  added.filter_map(choice => choice.pin.map(pin => "{choice.name()} to {pin}"))
}

// Adds pins for the wanted shortcuts, and then dials them all. It gives none unless each works.
fn with_all_working(design: Design, wanted: [Shortcut]) -> Design? {
  claim if result is some(pinned) {
    every it in wanted { it.works(pinned.code, pinned.plan()) }
  }

  claim if result is some(pinned) {
    pinned == Design { ..design, outline: pinned.outline }
      and only_adds_pins(design.outline, pinned.outline)
  }

  needs = wanted.map(it => needs_of(it, design.code, design.outline))
  outline = try with_needs_met(needs, design.outline, numbers_in(design.outline))
  pinned = Design { ..design, outline }
  current = pinned.plan()
  if wanted.all(it => it.works(design.code, current)) { pinned } else { none }
}

// A choice on the way to a shortcut's target, and the number that the shortcut sends for it.
data Need { id: Id, menu: Id, number: Int }

fn Need.is_met(self, numbers: Map<Id, Int>) -> Bool { numbers[@id] == @number }

// It's empty unless the shortcut sends one number for each menu on the way, apart from More.
fn needs_of(it: Shortcut, code: Str, outline: Outline) -> List<Need> {
  replies = it.sent_to(code) else return []
  advertised = replies.filter(sent => sent != "{numbering.more}")
  path = outline.path(it.target)
  if advertised.size != path.size - 1 { return [] }

  var needs = List<Need>()
  for depth, sent in advertised {
    number = sent.to_int() else return []
    if sent != "{number}" { return [] }
    needs.push(Need { id: path[depth + 1], menu: path[depth], number })
  }

  needs
}

fn numbers_in(outline: Outline) -> Map<Id, Int> {
  menus = outline.choices.filter(choice => choice.kind == :menu)
  Map.of(menus.flat_map(menu => options_of(outline, menu.id)), it => (it.choice.id, it.number))
}

// Adds pins until each shortcut's needs are met, or gives none if they can't be. `numbers` are the
// outline's own. A new pin renumbers its neighbors, which can break another shortcut, so this takes
// them in turn. It lays out no screens, so it's quick enough to try for each of hundreds of codes.
fn with_needs_met(wanted: [List<Need>], outline: Outline, take numbers: Map<Id, Int>) -> Outline? {
  claim if result is some(pinned) { only_adds_pins(outline, pinned) }

  var pinned = copy outline
  loop {
    strays = wanted.filter_map(needs => needs.first_where(need => not need.is_met(numbers)))
    if strays.is_empty() { return pinned }

    // A number that's too high to pin may come back through another's pin.
    (stray, pin) =
      try strays.filter_map(need => Pin.of(need.number).map(pin => (need, pin))).first()
    pinned.pin_if_free(stray.id, pin)
    for option in options_of(pinned, stray.menu) { numbers[option.choice.id] = option.number }
    if not stray.is_met(numbers) { return none }
  }
}

spec fn only_adds_pins(before: Outline, after: Outline) -> Bool {
  after.choices.size == before.choices.size and every at, was in before.choices {
    after.choices[at]
      == if was.pin is none { Choice { ..was, pin: after.choices[at].pin } } else { was }
  }
}
