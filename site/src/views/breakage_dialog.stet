// Says which shortcuts a change would break, and offers to save them with pins.
import widgets/dialog
import ../document
import ../proposal
import ../rules/design { Design }

pub view BreakageDialog(changed: Design) {
  live broken = document.current.broken_by(changed)
  live after = changed.plan()
  live rescue = document.current.rescue(changed)

  title = "This would break {@broken.size.with_noun("advertised shortcut", "advertised shortcuts")}"

  <dialog.AlertDialog class="breakage" aria-label={title} on.close={proposal.cancel()}>
    <div class="stack">
      // This can open in the middle of typing, when a space would press a button that had the
      // focus.
      <h2 tabindex="-1" autofocus>{title}</h2>
      <ul class="list">
        for it in @broken {
          <li>
            <div>
              <span class="change">
                <code>{it.printed()}</code>
                " opens {it.target_name(document.plan)}. "
                "After this, it {it.outcome(changed.code, @after)}."
              </span>
              <small>{it.place}</small>
            </div>
          </li>
        }
      </ul>
      if @rescue is some(rescue) {
        <p class="alert">
          "Nothing breaks if you also pin {rescue.pins_since(changed).join(" and ")}."
        </p>
      }
      <footer class="row">
        <button class="end" on.click={proposal.cancel()}>"Cancel"</button>
        <button class="danger" on.click={proposal.accept(changed)}>"Change anyway"</button>
        if @rescue is some(rescue) {
          <button class="primary" on.click={proposal.accept(rescue)}>"Pin and change"</button>
        }
      </footer>
    </div>
  </dialog.AlertDialog>
}
