// Holds back a change that would break or misdirect a shortcut, until the designer has decided.
import ./document
import ./rules/design { Design }
import ./rules/harm { harmed_shortcuts }
import ./workspace

data Proposal { before: Design, after: Design }

var latest: Proposal? = none

// A proposal lapses if another tab changes the design, since accepting it would erase that work.
pub live waiting: Design? = if @latest is some(it) and it.before == document.accepted {
  it.after
} else {
  none
}

// Returns false if the change harms nothing, and so can be made at once.
pub fn hold_if_harmful(changed: Design) -> Bool {
  claim any harmed_shortcuts(_, asked) returned harmed {
    asked == changed and result == not harmed.is_empty()
  }

  is_harmful = not harmed_shortcuts(document.accepted, changed).is_empty()
  @latest = if is_harmful { Proposal { before: document.accepted, after: changed } } else { none }
  is_harmful
}

// A choice that it adds is selected, as it would have been without the question.
pub fn accept() {
  changed = @waiting else return
  added = changed.outline.choices.first_where(choice => not document.plan.stops.has(choice.id))?.id
  document.replace_with(changed)
  if added is some(id) { workspace.select(id) }
  cancel()
}

pub fn cancel() {
  @latest = none
  document.drop_unsaved()
}
