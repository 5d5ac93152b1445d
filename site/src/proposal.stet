// Holds back a change that would break an advertised shortcut, until the designer has decided.
import ./document
import ./rules/design { Design }

data Proposal { before: Design, after: Design }

var latest: Proposal? = none

// A proposal lapses if another tab changes the design, since accepting it would erase that work.
pub live waiting: Design? = if @latest is some(it) and it.before == document.current {
  it.after
} else {
  none
}

// Returns false if the change breaks nothing, and so can be made at once.
pub fn hold_if_breaking(changed: Design) -> Bool {
  claim any Design.broken_by(_, asked) returned broken {
    asked == changed and result == not broken.is_empty()
  }

  is_breaking = not document.current.broken_by(changed).is_empty()
  @latest = if is_breaking { Proposal { before: document.current, after: changed } } else { none }
  is_breaking
}

pub fn accept(changed: Design) {
  document.replace_with(changed)
  cancel()
}

pub fn cancel() { @latest = none }
