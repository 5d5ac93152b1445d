// Says which shortcuts a change would break or misdirect, and offers to save them with pins.
import widgets/dialog
import ../document
import ../proposal
import ../rules/design { Design }
import ../rules/harm { harmed_shortcuts }
import ../rules/repair { pins_added, with_shortcuts_kept }

fn title_for(broken: Int, misdirected: Int) -> Text {
  if broken == 0 {
    return "This would send {counted(misdirected)} to the wrong choice"
  }

  if misdirected == 0 { return "This would break {counted(broken)}" }
  "This would break {counted(broken)}, and send {misdirected} more to the wrong choice"
}

fn counted(count: Int) -> Text {
  count.with_noun("advertised shortcut", "advertised shortcuts")
}

pub view BreakageDialog(changed: Design) {
  live before = document.accepted.plan()
  live after = changed.plan()
  live harmed = harmed_shortcuts(document.accepted, changed)
  live broken = @harmed.filter(it => it.works(document.accepted.code, @before))
  live pinned = with_shortcuts_kept(document.accepted, changed)

  title = title_for(@broken.size, @harmed.size - @broken.size)

  <dialog.AlertDialog class="breakage" aria-label={title} on.close={proposal.cancel()}>
    <div class="stack">
      // This can open at Tab or Enter, when the next key would press a button that had the focus.
      <h2 tabindex="-1" autofocus>{title}</h2>
      <ul class="list">
        for it in @harmed {
          name = it.target_name(@before)
          <li>
            <div>
              <span class="change">
                <code>{it.printed()}</code>
                if @broken.has(it) {
                  " opens {name}. "
                } else {
                  " was advertised for {name}, and leads nowhere. "
                }
                "After this, it {it.outcome(changed.code, @after)}."
              </span>
              <small>{it.place}</small>
            </div>
          </li>
        }
      </ul>
      if @pinned is some(pinned) {
        <p class="alert">
          "Nothing breaks if you also pin {pins_added(changed.outline, pinned.outline).join(" and ")}."
        </p>
      }
      <footer class="row">
        <button class="end" on.click={proposal.cancel()}>"Cancel"</button>
        <button class="danger" on.click={proposal.accept()}>"Change anyway"</button>
        if @pinned is some(pinned) {
          // Pins renumber their neighbors, so this is a new edit, which may need its own question.
          <button class="primary" on.click={document.propose(pinned)}>"Pin and change"</button>
        }
      </footer>
    </div>
  </dialog.AlertDialog>
}
