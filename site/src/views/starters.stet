// The rail of shapes to start from.
import icons { Icon }
import ../rules/drawing { Drawing }
import ../rules/outline { fit }
import ../rules/presets { Preset }
import ../state/commands
import ../state/screen
import ./shape { Thumbnail }

pub view Starters() {
  <div class="starters" role="group" aria-label="Start from">
    for preset in presets.all { <Starter preset={preset}/> }
    <button class="plain" on.click={screen.open(:points)}>
      <span class="picture own"><Icon name={icons.plus}/></span>
      "Your own"
    </button>
  </div>
}

view Starter(preset: Preset) {
  <button class="plain" on.click={commands.start_from(preset.design)}>
    <span class="picture"><Thumbnail drawing={Drawing(fit(preset.design), :off)}/></span>
    {preset.name}
  </button>
}
