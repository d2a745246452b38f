// The shape as it will be exported, in its own coordinates.
import ../rules/drawing { Drawing }
import ../rules/path_data { closed_path }

pub view Shape(drawing: Drawing) {
  <path class="outer" class.bordered={drawing.inner is not none} d={closed_path(drawing.outer)}/>
  if drawing.inner is some(inner) { <path class="inner" d={closed_path(inner.pieces)}/> }
}

// Fills its parent.
pub view Thumbnail(drawing: Drawing) {
  (low, extent) = (drawing.bounds.low, drawing.bounds.extent())

  <svg viewBox="{low.x} {low.y} {extent.x} {extent.y}" aria-hidden="true">
    <Shape drawing={drawing}/>
  </svg>
}
