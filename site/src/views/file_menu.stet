// Starting afresh, and moving designs and screens in and out as files.
import browser
import icons { Icon }
import json
import uploads
import widgets/dialog
import widgets/menus
import widgets/toasts
import ../call
import ../document
import ../rules/design { Design, blank, from_text }
import ../rules/gateway { script_for }
import ../rules/outline { main_menu }
import ../rules/sample
import ../workspace

// The sample and the empty design can always be had again.
fn would_lose_work(next: Design) -> Bool {
  not [next, blank(), sample.sacco()].has(document.current)
}

fn open(design: Design) {
  if design != document.current { toasts.show("Undo brings back the design that you had.") }
  document.replace_with(design)
  workspace.select(main_menu)
  call.start_over()
}

fn save_design() {
  Files.download(File([json.encode(document.current)], "menu-design.json"))
}

fn export_screens() {
  has_faults = document.found.any(finding => finding.severity == :fault)
  if not has_faults and script_for(document.current) is some(script) {
    return Files.download(File([script], "menu-screens.json"))
  }

  workspace.show(:checks)
  toasts.show(
    "Some screens are too long or unfinished. Mend those, and then export.",
    kind: :warning,
  )
}

pub view FileMenu() {
  var is_opening = false

  <menus.Menu>
    view label() { "File" <Icon name={icons.chevron_down}/> }
    <menus.MenuItem on.click={open(blank())}>"Start an empty design"</menus.MenuItem>
    <menus.MenuItem on.click={open(sample.sacco())}>"Load the sample"</menus.MenuItem>
    <menus.MenuItem on.click={@is_opening = true}>"Open a design…"</menus.MenuItem>
    <menus.MenuItem on.click={save_design()}>"Download this design"</menus.MenuItem>
    <menus.MenuItem on.click={export_screens()}>"Export screens for the gateway"</menus.MenuItem>
  </menus.Menu>
  if @is_opening { <OpenDialog on.close={@is_opening = false}/> }
}

view OpenDialog(on.close) {
  var is_refused = false

  action read_file(file: File) {
    restart if running

    if await Files.read_text(file) is some(text) and from_text(text) is some(design) {
      open(design)
      await on.close()
    } else {
      @is_refused = true
    }
  }

  <dialog.Dialog aria-label="Open a design" on.close={on.close()}>
    <div class="stack">
      <h2>"Open a design"</h2>
      <uploads.DropZone class="empty" on.files={for file in value { read_file(file) }}>
        <p>"Drop a design that you downloaded from this page."</p>
        <uploads.FileButton
          accept=".json"
          multiple={false}
          on.files={for file in value { read_file(file) }}
        >
          "Choose a file"
        </uploads.FileButton>
      </uploads.DropZone>
      if @is_refused {
        <p class="alert danger" role="alert">
          "That isn't a design from this page, or it's damaged."
        </p>
      }
      <footer class="row"><button class="end" on.click={on.close()}>"Cancel"</button></footer>
    </div>
  </dialog.Dialog>
}
