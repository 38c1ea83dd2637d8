import icons { Icon }
import extra/panes { Pane, Panes }
import widgets/dialog
import widgets/toasts
import widgets/tooltips

import ./map/map { DeltaMap }
import ./panels/dye_bar { DyeBar }
import ./panels/sidebar { Sidebar }
import ./panels/spans { SpanSwitch, Steady }
import ./panels/toolbar { Toolbar }
import ./panels/totals { Totals }
import ./panels/undo_keys
import ./state/preview

const narrow_screen = "(max-width: 860px)"

var is_narrow = Window.matches_media(narrow_screen)
var window_width = Window.size().0

// From 1440 pixels up, the editor has room for 70 characters beside its line numbers and scroll
// bar.
live layout = [
  Pane { label: "Budget", size: (@window_width * 46 / 100).clamp(464, 660), least: 340 },
  Pane { label: "Delta", least: 400 },
]

task follow_window {
  loop {
    await Window.wait_for(["resize"])
    @is_narrow = Window.matches_media(narrow_screen)
    @window_width = Window.size().0
  }
}

view Page() {
  <div class="app" on.keydown={undo_keys.press(event)} on.keydown.escape={preview.discard()}>
    <header>
      <h1><Icon name={icons.waves}/>"The Household Delta"</h1>
      <div class="muted wide-only">
        <Steady>
          view wording(over) {
            "A {over.name} of money, from where it springs to where it goes."
          }
        </Steady>
      </div>
      <Toolbar/>
    </header>
    <main>
      if @is_narrow {
        <Scene/>
        <Sidebar/>
      } else {
        <Panes panes={@layout}>
          view pane(index) {
            if index == 0 { <Sidebar/> } else { <Scene/> }
          }
        </Panes>
      }
    </main>
    <dialog.ConfirmDialog/>
    <toasts.ToastList/>
    <tooltips.Tooltips popup_class="tip"/>
  </div>
}

view Scene() {
  <div class="scene">
    <DyeBar/>
    <DeltaMap starts_close={@is_narrow}/>
    <div class="foot"><SpanSwitch/><Totals/></div>
  </div>
}
