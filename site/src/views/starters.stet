// The rail of shapes to start from.
import ../rules/drawing { Drawing }
import ../rules/outline { fit }
import ../rules/presets { Preset }
import ../state/commands
import ./shape { Thumbnail }

pub view Starters() {
  <div class="starters" role="group" aria-label="Start from">
    for preset in presets.all { <Starter preset={preset}/> }
  </div>
}

view Starter(preset: Preset) {
  <button class="plain" on.click={commands.start_from(preset.design)}>
    <span class="picture"><Thumbnail drawing={Drawing(fit(preset.design), :off)}/></span>
    {preset.name}
  </button>
}
