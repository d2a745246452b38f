// The border's width, and what's wrong with its inset, if anything is.
import ../rules/inset { narrow_to_fit }
import ../state/editor
import ./distance_field { DistanceField }
import ./number_field { Refusals }

pub view BorderPanel() {
  <section class="stack" aria-label="Inner border">
    <h2>"Inner border"</h2>
    <DistanceField
      field={:width}
      distance={editor.design.border}
      range={0.25}
      on.preview={editor.preview(it => it.set_border(value))}
    />
    <Refusals row={[:width]} about={editor.design.border}/>
  </section>
}

// This lies over the stage, so that it's seen during a drag and doesn't move the controls.
pub view Warning() {
  if editor.inset is :flagged(flaw) {
    <div class="flag" role="alert">
      <p><strong>{flaw.cause.message}</strong>" The inset is left out of the export."</p>
      if flaw.cause != :tangled_outline {
        <button class="small" on.click={narrow()}>"Narrow to fit"</button>
      }
    </div>
  } else if not editor.tangles.is_empty() {
    <div class="flag" role="alert">
      <p><strong>{inset.Cause.tangled_outline.message}</strong></p>
    </div>
  }
}

fn narrow() {
  width = narrow_to_fit(editor.fitted, editor.design.border)
  editor.change(it => it.set_border(width))
}
