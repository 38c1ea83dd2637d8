import icons { Icon }
import extra/panes { Pane, Panes }
import widgets/dialog
import widgets/toasts
import widgets/tooltips

import ./map/map { DeltaMap }
import ./panels/dye_bar { DyeBar }
import ./panels/sidebar { Sidebar }
import ./panels/toolbar { Toolbar }
import ./panels/totals { Totals }
import ./state/preview

const narrow_screen = "(max-width: 860px)"

const layout = [
  Pane { label: "Budget", size: 464, least: 340 },
  Pane { label: "Delta", least: 400 },
]

var is_narrow = Window.matches_media(narrow_screen)

task follow_window {
  loop {
    await Window.wait_for(["resize"])
    @is_narrow = Window.matches_media(narrow_screen)
  }
}

view Page() {
  <div class="app" on.keydown.escape={preview.discard()}>
    <header>
      <h1><Icon name={icons.waves}/>"The Household Delta"</h1>
      <p class="muted wide-only">"A year of money, from where it springs to where it goes."</p>
      <Toolbar/>
    </header>
    <main>
      if @is_narrow {
        <Scene/>
        <Sidebar/>
      } else {
        <Panes panes={layout}>
          view pane(index) {
            if index == 0 { <Sidebar/> } else { <Scene/> }
          }
        </Panes>
      }
    </main>
    <dialog.ConfirmDialog/>
    <toasts.ToastList/>
    <tooltips.Tooltips/>
  </div>
}

view Scene() {
  <div class="scene"><DyeBar/><DeltaMap starts_close={@is_narrow}/><Totals/></div>
}
