// All that the designer has written, which is what the page saves.
import json { Json }
import ./journey { Pace }
import ./outline { Id, Outline }
import ./paging { Format }
import ./plan { Plan }
import ./shortcut { Code, Shortcut }
import ./tree { is_tree }
import ./words { Words }

pub data Design {
  code: Code = "*384*55#",
  outline: Outline,
  format: Format = Format {},
  pace: Pace = Pace {},
  shortcuts: List<Shortcut> = [],
}

pub Design is Json

pub fn blank() -> Design { Design { outline: Outline(Words("Welcome", "Karibu")) } }

// A file may have been edited by hand, so this checks that its choices make one tree.
pub fn from_text(text: Str) -> Design? {
  claim if result is some(read_in) { is_tree(read_in.outline.choices) }

  var design = try json.try_decode<Design>(text)
  for edit it in design.shortcuts {
    if it.code.is_empty() { it.code = design.code }
  }

  has_distinct_shortcuts = Set.of(design.shortcuts.map(it => it.id)).size == design.shortcuts.size
  has_distinct_options = design.outline.choices.all(
    choice => choice.content.questions.all(it => it.has_distinct_options())
  )
  if design.outline.is_one_tree() and has_distinct_shortcuts and has_distinct_options {
    design
  } else {
    none
  }
}

pub fn Design.plan(self) -> Plan {
  claim result.outline == @outline and result.format == @format

  Plan(@outline, @format)
}

pub fn Design.advertises(self, target: Id, replies: [Text]) -> Bool {
  @shortcuts.any(known => known.target == target and known.sent_to(@code) == replies)
}

// Advertising the same replies for the same choice twice records them once.
pub fn Design.advertise(edit self, target: Id, take replies: List<Text>, place: Str = "") {
  claim never panics

  name = @outline.get(target)?.name() else return
  if @advertises(target, replies) { return }

  // If the shortcuts have all the ids up to their count, none is left to have the next.
  var id = 1
  while id <= @shortcuts.size and @shortcuts.any(known => known.id == id) { id += 1 }
  @shortcuts.push(Shortcut { id, target, code: @code, replies, name, place })
}
