// The rail of shapes to start from.
import ../rules/drawing { Drawing }
import ../rules/outline { fit }
import ../rules/presets { Preset }
import ../state/commands
import ./shape { Shape }

pub view Starters() {
  <div class="starters" role="group" aria-label="Start from">
    for preset in presets.all { <Starter preset={preset}/> }
  </div>
}

view Starter(preset: Preset) {
  picture = Drawing(fit(preset.design), :off)
  (low, extent) = (picture.bounds.low, picture.bounds.extent())

  <button class="plain" on.click={commands.start_from(preset.design)}>
    <svg viewBox="{low.x} {low.y} {extent.x} {extent.y}" aria-hidden="true">
      <Shape drawing={picture}/>
    </svg>
    {preset.name}
  </button>
}
