// A slider with a field beside it, for an exact number or one that's off the slider's scale.
import ../rules/design { Distance, distance_near }
import ../state/editor
import ./number_field { NumberField, leave_field }

// `range` is how far the slider goes, as a fraction of the shape's size.
pub view DistanceField(field: NumberField, distance: Distance, range: F64, on.preview: Distance) {
  // A screen reader moves the slider with no press, so what was typed before only arrives after.
  var is_slider_latest = false
  live extent = editor.box.bounds().extent()
  live most = (max(@extent.x, @extent.y) * range).ceil()

  <div class="distance">
    <span aria-hidden="true">{field.label}</span>
    // A slide that ends where it began sends no change, so this listens to the pointer too.
    <input
      type="range"
      aria-label="{field.label} slider"
      min="0"
      max={@most}
      step={if @most < 20.0 { 0.1 } else { 1.0 }}
      value={F64(distance)}
      on.pointerdown={leave_field()}
      on.input={
        @is_slider_latest = true
        leave_field()
        on.preview(distance_near(value))
      }
      on.change={editor.let_go()}
      on.pointerup={editor.let_go()}
      on.pointercancel={editor.abandon()}
    />
    <div class="input" on.input={@is_slider_latest = false}>
      <input
        aria-label={field.label}
        inputmode="decimal"
        value={distance}
        on.change={
          if @is_slider_latest { return }
          on.preview(value)
          editor.let_go()
        }
      />
      <span>"px"</span>
    </div>
  </div>
}
