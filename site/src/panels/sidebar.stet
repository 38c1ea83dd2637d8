// The pane beside the map. A preview takes it over, so the text can't be edited meanwhile.
import widgets/tabs

import ../state/preview
import ./editor { Editor }
import ./ledger { DyeReport, Forks }
import ./preview_panel { PreviewPanel }

pub table Section | label: Str {
  budget          | "Budget"
  forks           | "Forks"
  dye             | "Where the dye goes"
}

var section = Section.budget

pub fn show(chosen: Section) { @section = chosen }

pub view Sidebar() {
  <div class="sidebar" tabindex="-1">
    if preview.current is some(current) {
      <PreviewPanel key={current.flow.line} current={current}/>
    } else {
      <tabs.Tabs
        id="sections"
        aria-label="Sections"
        items={Section.all}
        selected={@section}
        on.select={show(value)}
      >
        view label(item) { {item.label} }
      </tabs.Tabs>
      <tabs.Panel id="sections" class="panel">
        match @section {
          :budget => <Editor/>
          :forks => <Forks/>
          :dye => <DyeReport/>
        }
      </tabs.Panel>
    }
  </div>
}
