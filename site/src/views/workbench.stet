// The middle of the page, where one panel shows at a time.
import widgets/tabs
import ../document
import ../workspace { Panel }
import ./adverts { Adverts }
import ./checks { Checks, Figures }
import ./editor { Editor }
import ./journeys { Journeys }
import ./settings { Settings }

pub view Workbench() {
  <Figures/>
  <tabs.Tabs
    id="panels"
    class="tabs"
    aria-label="Panels"
    items={Panel.all}
    selected={workspace.panel}
    on.select={workspace.show(value)}
  >
    view label(panel) {
      {panel.title}
      if panel == :checks and document.found.first() is some(worst) {
        <span class={if worst.severity == :warning { "badge warning" } else { "badge danger" }}>
          "{document.found.size}"
        </span>
      }
    }
  </tabs.Tabs>
  <tabs.Panel id="panels" class="panel" key={workspace.panel}>
    match workspace.panel {
      :editor => <Editor key={workspace.selected} stop={document.plan.stop(workspace.selected)}/>
      :journeys => <Journeys/>
      :shortcuts => <Adverts/>
      :checks => <Checks/>
      :settings => <Settings/>
    }
  </tabs.Panel>
}
