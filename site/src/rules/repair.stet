// Looks for pins that give choices their advertised numbers back. It lays out no screens, so it's
// quick enough to try for each of hundreds of broken shortcuts.
import ./numbering { options_of }
import ./outline { Choice, Id, Outline, Pin }
import ./shortcut { Shortcut }

// A choice on the way to a shortcut's target, and the number that the shortcut sends for it.
pub data Need { id: Id, menu: Id, number: Int }

pub fn Need.is_met(self, numbers: Map<Id, Int>) -> Bool { numbers[@id] == @number }

// It's empty unless the shortcut sends one number for each menu on the way, apart from More.
pub fn needs_of(it: Shortcut, code: Str, outline: Outline) -> List<Need> {
  replies = it.replies(code) else return []
  advertised = replies.filter(sent => sent != "{numbering.more}")
  path = outline.path(it.target)
  if advertised.size != path.size - 1 { return [] }

  var needs = List<Need>()
  for depth, sent in advertised {
    number = sent.to_int() else return []
    if sent != "{number}" { return [] }
    needs.push(Need { id: path[depth + 1], menu: path[depth], number })
  }

  needs
}

pub fn numbers_in(outline: Outline) -> Map<Id, Int> {
  menus = outline.choices.filter(choice => choice.kind == :menu)
  Map.of(menus.flat_map(menu => options_of(outline, menu.id)), it => (it.choice.id, it.number))
}

pub spec fn only_adds_pins(before: Outline, after: Outline) -> Bool {
  after.choices.size == before.choices.size and every at, was in before.choices {
    after.choices[at]
      == if was.pin is none { Choice { ..was, pin: after.choices[at].pin } } else { was }
  }
}

// Adds pins until each shortcut's needs are met, or gives none if they can't be. `numbers` are the
// outline's own. A new pin renumbers its neighbors, which can break another shortcut, so this takes
// them in turn.
pub fn pinned_to_meet(
  wanted: [List<Need>],
  outline: Outline,
  take numbers: Map<Id, Int>,
) -> Outline? {
  claim if result is some(pinned) { only_adds_pins(outline, pinned) }

  var pinned = copy outline
  loop {
    strays = wanted.filter_map(needs => needs.first_where(need => not need.is_met(numbers)))
    if strays.is_empty() { return pinned }

    // A number that's too high to pin may come back through another's pin.
    (stray, pin) =
      try strays.filter_map(need => Pin.of(need.number).map(pin => (need, pin))).first()
    pinned.pin_if_free(stray.id, pin)
    for option in options_of(pinned, stray.menu) { numbers[option.choice.id] = option.number }
    if not stray.is_met(numbers) { return none }
  }
}
