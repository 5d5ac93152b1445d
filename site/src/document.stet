// The design that's open, all that follows from it, and its history.
import storage
import extra/undo
import ./rules/design { Design, from_text }
import ./rules/findings { review }
import ./rules/journey { all_journeys }
import ./rules/sample

var history = undo.History<Design>.new(max_steps: 200)

// The field that was last typed in, so that a run of keys is undone in one step.
var last_field: Text? = none

live saved =
  storage.slot("design", sample.sacco(), from_text: from_text, on.outside_change: forget_history())

pub live current = @saved.value
pub live plan = @current.plan()
pub live journeys = all_journeys(@plan)
pub live found = review(@current, @plan, @journeys)

// Otherwise Undo would erase the work of another tab.
fn forget_history() {
  @history.clear()
  @last_field = none
}
