// What the designer is looking at.
import ./document
import ./rules/outline { Id, main_menu }

pub table Panel | title: Str {
  editor        | "Screens"
  journeys      | "Journeys"
  shortcuts     | "Shortcuts"
  checks        | "Checks"
  settings      | "Settings"
}

pub var panel = Panel.editor
var selected_id: Id = main_menu

// The selected choice may have gone, through Undo or in another tab.
pub live selected: Id = if document.plan.stops.has(@selected_id) { @selected_id } else { main_menu }

pub fn select(id: Id) {
  @selected_id = id
  show(:editor)
}

pub fn show(wanted: Panel) {
  // A field that's taken away while it has the focus doesn't say that it was left.
  document.end_typing()
  @panel = wanted
}
