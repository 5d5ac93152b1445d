// The changes to one choice's words and questions.
import ./document
import ./rules/outline { Choice, Content }

// For a field that reports each key.
pub fn retype(choice: Choice, make: fn(edit Content)) {
  var content = copy choice.content
  make(edit content)
  document.retype(design => design.outline.rewrite(choice.id, content))
}

// A change that's a step of its own for Undo.
pub fn change(choice: Choice, make: fn(edit Content)) {
  var content = copy choice.content
  make(edit content)
  document.change(design => design.outline.rewrite(choice.id, content))
}
