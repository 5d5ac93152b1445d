// The design that's open, all that follows from it, and its history.
import storage
import extra/undo
import ./proposal
import ./rules/design { Design, from_text }
import ./rules/findings { review }
import ./rules/journey { all_journeys }
import ./rules/sample

const storage_key = "design"

var history = undo.History<Design>.new(max_steps: 200)

// A run of keys in one field is undone in one step.
var is_typing = false

live saved = storage.slot(
  storage_key,
  sample.sacco(),
  from_text: from_text,
  on.outside_change: forget_history(),
)

pub live current = @saved.value
pub live plan = @current.plan()
pub live journeys = all_journeys(@plan)
pub live found = review(@current, @plan, @journeys)
pub live can_undo = @history.can_undo()
pub live can_redo = @history.can_redo()
pub live is_unreadable = @saved.is_unreadable

pub fn saved_text() -> Text? { Storage.get(:local, storage_key) }

// Otherwise Undo would erase the work of another tab.
fn forget_history() {
  @history.clear()
  end_typing()
}

fn save(design: Design) { @saved.set(design) }

pub fn end_typing() { @is_typing = false }

// This doesn't ask, so it's for opening another design, or a change that the designer has accepted.
pub fn replace_with(next: Design) {
  if next == @current { return }
  @history.record(@current)
  save(next)
  end_typing()
}

// Makes the change, unless it would harm a shortcut. Even a word or a setting can, if the shortcut
// has More or Back in it.
pub fn propose(next: Design) {
  claim before save(design) { last proposal.hold_if_harmful(design) returned false }

  if not proposal.hold_if_harmful(next) { replace_with(next) }
}

pub fn change(make: fn(edit Design)) {
  var next = copy @current
  make(edit next)
  propose(next)
}

// Like `change`, for a field that reports each key.
pub fn retype(make: fn(edit Design)) {
  // No key opens the dialog.
  claim proposal.hold_if_harmful never called
  claim before save(design) { last proposal.hold_if_harmful(design) returned false }

  var next = copy @current
  make(edit next)
  if next == @current or proposal.hold_if_harmful(next) { return }
  if not @is_typing { @history.record(@current) }
  save(next)
  @is_typing = true
}

pub fn go_back() {
  var shown = copy @current
  if @history.undo(edit shown) { save(shown) }
  end_typing()
}

pub fn go_forward() {
  var shown = copy @current
  if @history.redo(edit shown) { save(shown) }
  end_typing()
}
