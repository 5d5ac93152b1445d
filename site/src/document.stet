// The design that's open, all that follows from it, and its history.
import storage
import extra/undo
import ./proposal
import ./rules/design { Design, from_text }
import ./rules/findings { review }
import ./rules/harm { harmed_shortcuts }
import ./rules/journey { all_journeys }
import ./rules/sample

const storage_key = "design"

var history = undo.History<Design>.new(max_steps: 200)

// A run of keys in one field is one edit, which is judged and undone as a whole.
var before_typing: Design? = none

// The design with typed words that would harm a shortcut. They're shown, but not saved.
var unsaved: Design? = none

live saved = storage.slot(
  storage_key,
  sample.sacco(),
  from_text: from_text,
  on.outside_change: forget_history(),
)

// This is what's saved and exported, and `current` is what's shown.
pub live accepted = @saved.value
pub live current = @unsaved else @accepted
pub live plan = @current.plan()
pub live journeys = all_journeys(@plan)
pub live found = review(@current, @plan, @journeys)
live has_saved_typing = @before_typing is some(before) and before != @accepted
pub live can_undo = @history.can_undo() or @has_saved_typing
pub live can_redo = @history.can_redo() and not @has_saved_typing
pub live is_unreadable = @saved.is_unreadable

pub fn saved_text() -> Text? { Storage.get(:local, storage_key) }

// Otherwise Undo, or more typing, would erase the work of another tab.
fn forget_history() {
  @history.clear()
  @before_typing = none
  proposal.cancel()
}

fn save(design: Design) {
  if design != @accepted { @saved.set(design) }
}

fn record_typing() {
  if @before_typing.take() is some(before) and before != @accepted { @history.record(before) }
}

// Asks about the finished words, if they need it.
pub fn end_typing() {
  if @before_typing is none { return }
  if @unsaved is some(typed) { propose(typed) } else { record_typing() }
}

pub fn drop_unsaved() { @unsaved = none }

// This doesn't ask, so it's for opening another design, or a change that the designer has accepted.
pub fn replace_with(next: Design) {
  record_typing()
  if next != @accepted { @history.record(@accepted) }
  save(next)
  drop_unsaved()
}

// Makes the change, unless it would harm a shortcut. Even a word or a setting can, if the shortcut
// has More or Back in it.
pub fn propose(next: Design) {
  claim before save(design) { last proposal.hold_if_harmful(design) returned false }

  record_typing()
  if not proposal.hold_if_harmful(next) { replace_with(next) }
}

pub fn change(make: fn(edit Design)) {
  var next = copy @current
  make(edit next)
  propose(next)
}

// Like `change`, for a field that reports each key. While its words would harm a shortcut, what's
// saved is the design from before the first key.
pub fn retype(make: fn(edit Design)) {
  // No key opens the dialog.
  claim proposal.hold_if_harmful never called
  claim before save(design) {
    any harmed_shortcuts(from, typed) returned harmed {
      design == if harmed.is_empty() { typed } else { from }
    }
  }

  var next = copy @current
  make(edit next)
  if next == @current { return }

  before = copy @before_typing else @accepted
  is_harmless = harmed_shortcuts(before, next).is_empty()
  save(if is_harmless { next } else { before })
  @unsaved = if is_harmless { none } else { next }
  @before_typing = before
}

pub fn go_back() {
  end_typing()
  var shown = copy @accepted
  if @unsaved is none and @history.undo(edit shown) { save(shown) }
}

pub fn go_forward() {
  end_typing()
  var shown = copy @accepted
  if @unsaved is none and @history.redo(edit shown) { save(shown) }
}
