// The middle of the page, where one panel shows at a time.
import widgets/tabs
import ../document
import ../workspace { Panel }
import ./adverts { Adverts }
import ./editor { Editor }
import ./journeys { Journeys }

pub view Workbench() {
  <tabs.Tabs
    id="panels"
    class="tabs"
    aria-label="Panels"
    items={Panel.all}
    selected={workspace.panel}
    on.select={workspace.show(value)}
  >
    view label(panel) { {panel.title} }
  </tabs.Tabs>
  <tabs.Panel id="panels" class="panel" key={workspace.panel}>
    match workspace.panel {
      :editor => <Editor key={workspace.selected} stop={document.plan.stop(workspace.selected)}/>
      :journeys => <Journeys/>
      :shortcuts => <Adverts/>
    }
  </tabs.Panel>
}
