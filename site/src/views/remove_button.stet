import ../proposal

// A button that removes one thing at a click, a double click or a double tap.
pub view RemoveButton(children: view(), on.remove, ...button) {
  // The next row may take over this button, and Stet only drops the rest of a double press if it
  // finds another control there. So each removal by the pointer makes a new one.
  var pointer_removals = 0

  fn press(click_count: Int) {
    // Stet waits half a second, and a person may have set a slower double click.
    if click_count > 1 { return }
    on.remove()

    // After a key, or a question that may be cancelled, the focus still needs this button.
    if click_count == 1 and proposal.waiting is none { @pointer_removals += 1 }
  }

  <button key={@pointer_removals} on.click={press(event.click_count)} ...>children()</button>
}
