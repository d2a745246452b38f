// The size of the whole shape.
import ../rules/design { Pixels }
import ../rules/pins { Axis }
import ../rules/words { size_text }
import ../state/commands
import ../state/editor
import ./number_field { NumberField, Refusals, forget_reasons, refuse }

pub view SizePanel() {
  live outline_size = size_text(editor.finished.bounds.extent())

  <section class="stack" aria-label="Size">
    <h2>"Size"</h2>
    <LengthField field={:shape_width} axis={:across}/>
    <LengthField field={:shape_height} axis={:down}/>
    if @outline_size != size_text(editor.box.size().point()) {
      <p class="muted outline-size">"The rounded outline is {@outline_size}."</p>
    }
  </section>
}

view LengthField(field: NumberField, axis: Axis) {
  fn resize_to(length: Pixels) {
    commands.resize(editor.box.size().with_length(axis, length)) catch misfit {
      refuse(field, misfit.message(editor.design.vertices.size))
    }
  }

  <div class="length" on.input={forget_reasons([field])}>
    <span aria-hidden="true">{field.label}</span>
    <div class="input">
      <input
        aria-label={field.label}
        inputmode="decimal"
        value={editor.box.size().along(axis)}
        on.change={resize_to(value)}
      />
      <span>"px"</span>
    </div>
  </div>
  <Refusals row={[field]} about={editor.box}/>
}
