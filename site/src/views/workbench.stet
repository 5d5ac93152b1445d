// The middle of the page, where one panel shows at a time.
import widgets/tabs
import ../document
import ../workspace { Panel }
import ./adverts { Adverts }
import ./checks { Checks, Figures }
import ./editor { Editor }
import ./journeys { Journeys }
import ./settings { Settings }

pub view Workbench() {
  <Figures/>
  <tabs.Tabs
    id="panels"
    class="tabs"
    aria-label="Panels"
    items={Panel.all}
    selected={workspace.panel}
    on.select={workspace.show(value)}
  >
    view label(panel) {
      {panel.title}
      if panel == :checks and document.found.first() is some(worst) {
        <span class="badge {worst.severity.tone}">"{document.found.size}"</span>
      }
    }
  </tabs.Tabs>

  // The key starts each panel and each choice afresh, scrolled to the top.
  <tabs.Panel id="panels" class="panel" key="{workspace.panel.name} {workspace.selected}">
    match workspace.panel {
      :editor => <Editor stop={document.plan.stop(workspace.selected)}/>
      :journeys => <Journeys/>
      :shortcuts => <Adverts/>
      :checks => <Checks/>
      :settings => <Settings/>
    }
  </tabs.Panel>
}
