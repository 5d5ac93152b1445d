// Holds back a change that would break an advertised shortcut, until the designer has decided.
import ./document
import ./rules/design { Design }

data Proposal { before: Design, after: Design }

var latest: Proposal? = none

// A proposal lapses if another tab changes the design, since accepting it would erase that work.
pub live waiting: Design? = if @latest is some(it) and it.before == document.current {
  it.after
} else {
  none
}

pub fn propose(changed: Design) {
  if document.current.broken_by(changed).is_empty() { return accept(changed) }
  @latest = Proposal { before: document.current, after: changed }
}

pub fn accept(changed: Design) {
  document.replace_with(changed)
  cancel()
}

pub fn cancel() { @latest = none }
