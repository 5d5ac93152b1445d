import icons { Icon }
import widgets/tooltips
import ./document
import ./views/outline_pane { OutlinePane }
import ./views/screens { Screens }
import ./workspace

view Page() {
  <div class="app">
    <header class="bar">
      <h1><Icon name={icons.hash}/>"Phone Menus That Fit"</h1>
    </header>
    <OutlinePane/>
    <main><Screens stop={document.plan.stop(workspace.selected)}/></main>
    <tooltips.Tooltips/>
  </div>
}
