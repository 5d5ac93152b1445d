import widgets/dialog
import widgets/shortcuts
import widgets/toasts
import widgets/tooltips
import ./arranging
import ./document
import ./rules/gateway { script_for }
import ./rules/outline { Outline }
import ./rules/sample
import ./views/file_menu
import ./views/handset { Handset }
import ./views/outline_pane { OutlinePane }
import ./proposal
import ./views/breakage_dialog { BreakageDialog }
import ./views/toolbar { Toolbar }
import ./views/unread_notice { UnreadNotice }
import ./views/workbench { Workbench }

// No control changes the design without looking for shortcuts that it would harm, apart from Undo,
// Redo, opening another design, and the answer to that very question.
claim never uses document.save except [
  document.propose,
  document.retype,
  document.go_back,
  document.go_forward,
  file_menu.open,
  proposal.accept,
]

claim never uses Storage.set except [document.save]

claim never uses proposal.accept except [BreakageDialog]

// The outline keeps its pins through every other edit, so only the pin's own controls change one.
claim never uses Outline.set_pin except [arranging.pin, arranging.unpin, sample.sacco]

// The browser keeps just one design, and Undo doesn't outlast the page.
claim before file_menu.open(next) {
  file_menu.would_lose_work(next) returned false or dialog.confirm returned true
}

// Screens only go out with a broken shortcut after a yes.
claim before file_menu.download_screens(_) {
  (any file_menu.broken_codes(_) returned lines { lines.is_empty() })
    or dialog.confirm returned true
}

// No other control exports, so none can skip its checks.
claim never uses script_for except [file_menu.export_screens]

type Command = undo | redo

const commands = [
  shortcuts.Command { id: Command.undo, label: "Undo", keys: "mod+z" },
  shortcuts.Command { id: Command.redo, label: "Redo", keys: "mod+shift+z" },
]

fn run(command: Command) {
  match command {
    :undo => document.go_back()
    :redo => document.go_forward()
  }
}

view Page() {
  var listener = shortcuts.Listener()

  <div
    class="app"
    on.keydown={if @listener.press(event, commands) is some(command) { run(command) }}
    on.focusout={document.end_typing()}
  >
    <Toolbar/>
    <OutlinePane/>
    <main><UnreadNotice/><Workbench/></main>
    <Handset/>
    if proposal.waiting is some(changed) { <BreakageDialog changed={changed}/> }
    <dialog.ConfirmDialog/>
    <toasts.ToastList/>
    <tooltips.Tooltips/>
  </div>
}
