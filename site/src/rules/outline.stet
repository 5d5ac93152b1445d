// The nested choices, and every way to change them.
import json { Json }
import ./question { Question }
import ./tree { is_menu, is_tree, is_under, path_to }
import ./words { Words }

pub type Id = Int
pub const main_menu: Id = 0

// 0 and 98 are kept for Back and More.
pub type Pin = Int where 1 <= it <= 97, "Choose a number from 1 to 97."
pub type Demand = Int where 0 <= it <= 100_000_000, "Enter a whole number up to 100,000,000."
pub type Kind = menu | service

// `message` is a menu's heading or a service's last screen, and `demand` is in sessions a day.
// texts.stet lists the words that are here.
pub data Content {
  label: Words = Words {},
  message: Words = Words {},
  demand: Demand = 0,
  questions: List<Question> = [],
}

pub fn Content.can_be_cancelled(self) -> Bool {
  @questions.any(question => question.kind == :confirm)
}

pub fn Content.asks_like(self, other: Content) -> Bool {
  @questions.size == other.questions.size
    and every at, question in @questions { question.asks_like(other.questions[at]) }
}

pub data Choice { key id: Id, parent: Id?, kind: Kind, pin: Pin? = none, content: Content }

// A choice without its words.
pub data Slot { id: Id, parent: Id?, kind: Kind, pin: Pin? }

pub fn Choice.slot(self) -> Slot { Slot { id: @id, parent: @parent, kind: @kind, pin: @pin } }

pub type Refusal = missing | not_a_menu | inside_itself | pin_taken(holder: Id) | out_of_ids

// A menu's choices are in the order of this list.
pub type Outline { pub readonly choices: List<Choice>, next_id: Id }
  // allow(slow-guard): An outline is written by hand, and has some hundreds of choices at most.
  claim every i, a in @choices {
    every j, b in @choices { i == j or a.id != b.id }
  }
  // allow(slow-guard): As above.
  claim every a in @choices {
    every b in @choices { not share_a_pin(a, b) }
  }
  // An id is never used again, so a shortcut to a deleted service can't adopt a new one.
  claim every choice in @choices { choice.id < @next_id }
  // These cover every way to edit an outline, including any that's added later.
  claim every method except [set_pin] { keeps_pins(old self, self) }
  claim every method except [remove] { keeps_choices(old self, self) }
  claim every method {
    if is_tree(old @choices) { is_tree(@choices) }
  }
  claim every method { @next_id >= old @next_id }

pub Outline is Json

fn share_a_pin(a: Choice, b: Choice) -> Bool {
  a.id != b.id and a.parent == b.parent and a.pin is not none and a.pin == b.pin
}

pub spec fn keeps_pins(before: Outline, after: Outline) -> Bool {
  every was in before.choices {
    every now in after.choices { was.id != now.id or was.pin is none or was.pin == now.pin }
  }
}

// `keeps_pins` alone would let a pinned choice vanish.
pub spec fn keeps_choices(before: Outline, after: Outline) -> Bool {
  every was in before.choices {
    any now in after.choices { now.id == was.id and now.kind == was.kind }
  }
}

pub fn Choice.name(self) -> Text {
  if @id == main_menu { return "Main menu" }
  if @content.label.is_blank() { return "Untitled {@kind.name}" }
  @content.label.shown(:english)
}

pub fn Outline.new(take heading: Words) -> Outline {
  claim is_tree(result.choices)

  top = Choice { id: main_menu, parent: none, kind: :menu, content: Content { message: heading } }
  Outline { choices: [top], next_id: main_menu + 1 }
}

pub fn Outline.get(self, id: Id) -> read Choice? { @choices.first_where(choice => choice.id == id) }

pub fn Outline.children(self, menu: Id) -> List<Choice> {
  @choices.filter(choice => choice.parent == menu)
}

// The ids from the main menu down to this choice.
pub fn Outline.path(self, id: Id) -> List<Id> { path_to(@choices, id) }

pub fn Outline.is_one_tree(self) -> Bool { tree.is_one_tree(@choices) }

// They differ at most in their choices' words, questions and demand.
pub fn Outline.is_arranged_like(self, other: Outline) -> Bool {
  @choices.size == other.choices.size
    and every at, choice in @choices { choice.slot() == other.choices[at].slot() }
}

// Their questions take the same replies. Each choice is compared with the one in its position.
pub fn Outline.asks_like(self, other: Outline) -> Bool {
  @choices.size == other.choices.size
    and every at, choice in @choices { choice.content.asks_like(other.choices[at].content) }
}

// How often the services at or under this choice are wanted.
pub fn Outline.demand(self, id: Id) -> Int {
  if @get(id) is some(choice) and choice.kind == :service { return choice.content.demand }
  @children(id).sum(child => @demand(child.id))
}

fn Outline.position(self, id: Id) -> Int {
  @choices.find_where(choice => choice.id == id) else fail Refusal.missing
}

fn Outline.check_menu(self, id: Id) {
  if @choices[@position(id)].kind != :menu { fail Refusal.not_a_menu }
}

fn Outline.check_pin(self, choice: Choice) {
  if @choices.first_where(other => share_a_pin(other, choice)) is some(holder) {
    fail Refusal.pin_taken(holder.id)
  }
}

pub fn Outline.add(edit self, menu: Id, kind: Kind, take content: Content) -> Id {
  claim never panics
  claim succeeds == (is_menu(old @choices, menu) and old @next_id < Int.max_value())
  claim if fails {
    identical(self, old self)
  } else {
    @choices == old @choices + [Choice { id: result, parent: menu, kind, content: old content }]
  }

  @check_menu(menu)
  id = @next_id
  @next_id = id.checked_add(1) else fail Refusal.out_of_ids
  @choices.push(Choice { id, parent: menu, kind, content })
  proof tree.adding_keeps_tree(old @choices, @choices, menu)
  id
}

pub fn Outline.rewrite(edit self, id: Id, take content: Content) {
  claim @choices == (old @choices).map(was => if was.id == id {
    Choice { ..was, content: old content }
  } else {
    was
  })

  at = @choices.find_where(choice => choice.id == id) else return
  @choices[at].content = content
  proof tree.same_shape_keeps_tree(old @choices, @choices)
}

// Removes a choice with all that's under it. The main menu always stays.
pub fn Outline.remove(edit self, id: Id) {
  claim @choices
    == (old @choices).filter(was => was.id == main_menu or not is_under(old @choices, was.id, id))

  doomed = @choices.map(choice => choice.id).filter(other => @path(other).has(id))
  @choices.retain(choice => choice.id == main_menu or not doomed.has(choice.id))
  prove every was in old @choices { doomed.has(was.id) == is_under(old @choices, was.id, id) }
  proof tree.removing_keeps_tree(old @choices, @choices, id)
}

// This is the only way to change a pin, and it never takes a number from another pinned choice.
pub fn Outline.set_pin(edit self, id: Id, pin: Pin?) {
  claim succeeds == any was in old @choices {
    was.id == id and every other in old @choices {
      other.id == id or other.parent != was.parent or pin is none or other.pin != pin
    }
  }

  claim if fails { identical(self, old self) }
  claim if succeeds {
    @choices == (old @choices).map(was => if was.id == id { Choice { ..was, pin } } else { was })
  }

  at = @position(id)
  @check_pin(Choice { ..@choices[at], pin })
  @choices[at].pin = pin
  proof tree.same_shape_keeps_tree(old @choices, @choices)
}

// Does nothing if the choice is pinned already, or if another is pinned at that number.
pub fn Outline.pin_if_free(edit self, id: Id, pin: Pin) {
  claim @choices.size == old @choices.size and every at, was in old @choices {
    @choices[at] == was or (was.id == id and @choices[at] == Choice { ..was, pin })
  }

  at = @choices.find_where(choice => choice.id == id and choice.pin is none) else return
  @check_pin(Choice { ..@choices[at], pin }) catch _ { return }
  @choices[at].pin = pin
  proof tree.same_shape_keeps_tree(old @choices, @choices)
}

// Puts a choice in a menu, ahead of the choice `before` or else last. Its pin goes with it, so the
// move is refused if that number is pinned there already.
pub fn Outline.move(edit self, id: Id, menu: Id, before: Id?) {
  claim if fails { identical(self, old self) }

  // The choice only has a new menu, and no other is lost, changed or reordered.
  claim if succeeds {
    any left, was in old @choices {
      any reached, now in @choices {
        was.id == id
          and now == Choice { ..was, parent: menu }
          and @choices.without(reached) == (old @choices).without(left)
      }
    }
  }

  // It lands just ahead of `before`, or last if no other choice has that id.
  claim if succeeds {
    any reached, now in @choices {
      now.id == id
        and if @choices.get(reached + 1) is some(next) {
          next.id == before
        } else {
          @choices[..reached].all(other => other.id != before)
        }
    }
  }

  // It's only refused for one of the reasons that the page gives.
  claim succeeds == any was in old @choices {
    was.id == id
      and is_menu(old @choices, menu)
      and not is_under(old @choices, menu, id)
      and every other in old @choices {
        other.id == id or other.parent != menu or was.pin is none or other.pin != was.pin
      }
  }

  from = @position(id)
  @check_menu(menu)
  if @path(menu).has(id) { fail Refusal.inside_itself }
  moved = Choice { ..@choices[from], parent: menu }
  @check_pin(moved)

  @choices.remove(from)
  spec others = @choices
  to = @choices.find_where(choice => choice.id == before) else @choices.size
  @choices.insert(to, moved)
  prove every other in others { @choices.has(other) }
  proof tree.moving_keeps_tree(old @choices, @choices, id, menu)
}

// Choices that are wanted equally often keep their order.
pub fn Outline.put_most_wanted_first(edit self, menu: Id) {
  claim is_permutation(@choices, old @choices)

  demands = Map.of(@children(menu), child => (child.id, @demand(child.id)))
  @choices.sort_by(choice => -(demands.get(choice.id) else 0))
  proof tree.same_shape_keeps_tree(old @choices, @choices)
}
