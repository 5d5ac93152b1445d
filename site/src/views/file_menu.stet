// Starting afresh, and moving designs and screens in and out as files.
import browser
import icons { Icon }
import json
import uploads
import widgets/dialog
import widgets/menus
import widgets/toasts
import ../call
import ../document
import ../rules/design { Design, blank, from_text }
import ../rules/gateway { script_for }
import ../rules/outline { main_menu }
import ../rules/sample
import ../rules/standing { standing_of }
import ../workspace

// The sample and the empty design can always be had again.
fn would_lose_work(next: Design) -> Bool {
  not [next, blank(), sample.sacco()].has(document.accepted)
}

fn open(design: Design) {
  if design != document.accepted { toasts.show("Undo brings back the design that you had.") }
  document.replace_with(design)
  workspace.select(main_menu)
  call.start_over()
}

action ask_to_open(design: Design) {
  skip if running

  detail = "This browser keeps just one design, with its pins and its shortcuts. Undo can't bring "
    + "yours back once you've left the page, so download it first if you'll want it again."
  if not would_lose_work(design)
      or await dialog.confirm(
        "Replace your design?",
        detail: detail,
        accept: "Replace it",
        decline: "Keep mine",
        is_destructive: true,
      ) {
    open(design)
  }
}

fn save_design() {
  Files.download(File([json.encode(document.accepted)], "menu-design.json"))
}

// A line for each listed shortcut that doesn't work.
fn broken_codes(design: Design) -> List<Text> {
  claim if design.plan() returns now {
    result.size == design.shortcuts.count(it => not it.opens_target(design.code, now))
  }

  plan = design.plan()
  broken = standing_of(design, plan).broken
  prove broken.size == design.shortcuts.count(it => not it.opens_target(design.code, plan))
  broken.map(
    it => "{it.printed()} {it.outcome(design.code, plan)}. It was advertised for {it.target_name(plan)}."
  )
}

fn download_screens(script: Str) { Files.download(File([script], "menu-screens.json")) }

fn export_screens() {
  if document.found.any(finding => finding.severity == :fault) { return refuse_export() }
  script = script_for(document.accepted) else return refuse_export()
  broken = broken_codes(document.accepted)
  if broken.is_empty()
      or await dialog.confirm(
        "Export with {broken.size.with_noun("broken shortcut", "broken shortcuts")}?",
        detail: broken.join("\n\n"),
        accept: "Export anyway",
        is_destructive: true,
      ) {
    download_screens(script)
  }
}

fn refuse_export() {
  workspace.show(:checks)
  toasts.show(
    "Some screens can't be sent as they are. Mend those, and then export.",
    kind: :warning,
  )
}

action ask_to_export() {
  skip if running

  await export_screens()
}

// The question is about the design as it was, and another tab may change that.
task drop_export_after_edit {
  restart on document.accepted

  ask_to_export.stop()
}

pub view FileMenu() {
  var is_opening = false

  <menus.Menu>
    view label() { "File" <Icon name={icons.chevron_down}/> }
    <menus.MenuItem on.click={ask_to_open(blank())}>"Start an empty design"</menus.MenuItem>
    <menus.MenuItem on.click={ask_to_open(sample.sacco())}>"Load the sample"</menus.MenuItem>
    <menus.MenuItem on.click={@is_opening = true}>"Open a design…"</menus.MenuItem>
    <menus.MenuItem on.click={save_design()}>"Download this design"</menus.MenuItem>
    <menus.MenuItem on.click={ask_to_export()}>"Export screens for the gateway"</menus.MenuItem>
  </menus.Menu>
  if @is_opening { <OpenDialog on.close={@is_opening = false}/> }
}

view OpenDialog(on.close) {
  var is_refused = false

  action read_file(file: File) {
    restart if running

    if await Files.read_text(file) is some(text) and from_text(text) is some(design) {
      ask_to_open(design)
      await on.close()
    } else {
      @is_refused = true
    }
  }

  <dialog.Dialog aria-label="Open a design" on.close={on.close()}>
    <div class="stack">
      <h2>"Open a design"</h2>
      <uploads.DropZone class="empty" on.files={for file in value { read_file(file) }}>
        <p>"Drop a design that you downloaded from this page."</p>
        <uploads.FileButton
          accept=".json"
          multiple={false}
          on.files={for file in value { read_file(file) }}
        >
          "Choose a file"
        </uploads.FileButton>
      </uploads.DropZone>
      if @is_refused {
        <p class="alert danger" role="alert">
          "That isn't a design from this page, or it's damaged."
        </p>
      }
      <footer class="row"><button class="end" on.click={on.close()}>"Cancel"</button></footer>
    </div>
  </dialog.Dialog>
}
