// The design that's open, all that follows from it, and its history.
import storage
import extra/undo
import ./rules/design { Design, from_text }
import ./rules/findings { review }
import ./rules/journey { all_journeys }
import ./rules/sample

var history = undo.History<Design>.new(max_steps: 200)

// A run of keys in one field is undone in one step.
var is_typing = false

live saved =
  storage.slot("design", sample.sacco(), from_text: from_text, on.outside_change: forget_history())

pub live current = @saved.value
pub live plan = @current.plan()
pub live journeys = all_journeys(@plan)
pub live found = review(@current, @plan, @journeys)
pub live can_undo = @history.can_undo()
pub live can_redo = @history.can_redo()

// Otherwise Undo would erase the work of another tab.
fn forget_history() {
  @history.clear()
  end_typing()
}

pub fn end_typing() { @is_typing = false }

pub fn replace_with(next: Design) {
  if next == @current { return }
  @history.record(@current)
  @saved.set(next)
  end_typing()
}

pub fn change(make: fn(edit Design)) {
  var next = copy @current
  make(edit next)
  replace_with(next)
}

// Like `change`, for a field that reports each key.
pub fn retype(make: fn(edit Design)) {
  var next = copy @current
  make(edit next)
  if next == @current { return }
  if not @is_typing { @history.record(@current) }
  @saved.set(next)
  @is_typing = true
}

pub fn go_back() {
  var shown = copy @current
  if @history.undo(edit shown) { @saved.set(shown) }
  end_typing()
}

pub fn go_forward() {
  var shown = copy @current
  if @history.redo(edit shown) { @saved.set(shown) }
  end_typing()
}
