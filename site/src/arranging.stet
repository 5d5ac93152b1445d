// The changes that can renumber a menu.
import extra/tree_view/movable { Move, Step, move_by }
import extra/viewers/trees
import widgets/toasts
import ./document
import ./proposal
import ./rules/outline { Choice, Content, Id, Kind, Outline, Pin, Refusal, main_menu }
import ./rules/placing
import ./workspace

// The main menu has no row, so its choices are at the top.
pub live rows = trees.from_records(
  document.plan.stops.values().flat_map(stop => stop.options.map(option => option.choice)),
  choice => trees.Item {
    id: "{choice.id}",
    label: choice.name(),
    is_branch: choice.kind == :menu,
    starts_open: true,
  },
  choice => choice.parent.map(parent => "{parent}"),
)

pub fn id_of(row_id: Str) -> Id { row_id.to_int() else panic("a row's id is a choice's") }

fn choice_with(id: Id) -> Choice { document.plan.stop(id).choice }

fn explain(refusal: Refusal) -> Text {
  match refusal {
    :missing => "That choice has gone."
    :not_a_menu => "Only a menu can hold other choices."
    :inside_itself => "A menu can't go inside itself."
    :out_of_ids => "This design has no ids left for new choices."
    :pin_taken(holder) =>
      "{choice_with(holder).name()} is already pinned to that number in that menu."
  }
}

fn rearrange(make: fn(edit Outline) fails Refusal) {
  var changed = copy document.current
  make(edit changed.outline) catch refusal {
    toasts.show(explain(refusal), kind: :warning)
    return
  }

  document.propose(changed)
}

// A new choice goes in the selected menu, or beside the selected service. It takes a number that's
// free, so it renumbers nothing.
pub fn add(kind: Kind) {
  selected = choice_with(workspace.selected)
  menu = if selected.kind == :menu { selected.id } else { selected.parent else main_menu }
  var added = menu
  rearrange(outline => added =
    outline.add(menu, kind, Content { demand: if kind == :service { 100 } else { 0 } }))
  if proposal.waiting is none { workspace.select(added) }
}

pub fn remove(choice: Choice) { rearrange(outline => outline.remove(choice.id)) }

pub fn pin(choice: Choice, number: Int) {
  some(valid) = Pin.of(number) else return toasts.show(
    "Pin a number from 1 to 97. Back has 0, and More has 98.",
    kind: :warning,
  )

  rearrange(outline => outline.set_pin(choice.id, valid))
}

pub fn unpin(choice: Choice) { rearrange(outline => placing.unpin(edit outline, choice.id)) }

pub fn sort(menu: Choice) {
  loose = document.plan.stop(menu.id).options.filter(option => option.choice.pin is none)
  if loose.is_sorted_by(option => -document.current.outline.demand(option.choice.id)) {
    return toasts.show("The most wanted are already first, apart from any that are pinned.")
  }

  rearrange(outline => outline.put_most_wanted_first(menu.id))
}

pub fn move(choice: Choice, menu: Id, before: Id?) {
  if choice.parent == menu and choice.pin is some(number) {
    return toasts.show(
      "{choice.name()} is pinned to {number}. Unpin it to move it.",
      kind: :warning,
    )
  }

  rearrange(outline => placing.drop(edit outline, choice.id, menu, before))
}

pub fn drop(dropped: Move) {
  menu = dropped.parent.map(id => id_of(id)) else main_menu
  move(choice_with(id_of(dropped.id)), menu, dropped.before.map(id => id_of(id)))
}

// The drop that takes a choice one row up or down, if that would change a number.
pub fn nudge(choice: Choice, step: Step) -> Move? {
  if choice.pin is not none { return none }
  dropped = try move_by(@rows, "{choice.id}", step)
  options = document.plan.stop(try choice.parent).options
  if placing.stays_put(options, choice.id, dropped.before.map(id => id_of(id))) {
    none
  } else {
    dropped
  }
}
