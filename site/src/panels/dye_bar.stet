// A bottle of dye for each income, which is also the key to the map's colors.
import icons { Icon }

import ../state/dyes

pub view DyeBar() {
  <div class="dye-bar" role="group" aria-label="Dye">
    if not dyes.all.is_empty() { <span class="muted">"Drop dye into"</span> }
    for tint in dyes.all {
      <button
        class="small dye-{tint.color}"
        aria-label="Dye {tint.income}"
        aria-pressed={tint.is_dropped}
        on.click={dyes.toggle(tint.income)}
      >
        <Icon name={icons.droplet}/>{tint.income}
      </button>
    }
    if not dyes.all.is_empty() {
      <span class="hint muted wide-only">
        <Icon name={icons.move_vertical}/>"Drag a channel's bank to try it wider"
      </span>
    }
  </div>
}
