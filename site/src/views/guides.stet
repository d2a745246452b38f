// The construction lines over the shape, in the design's own coordinates.
import ../rules/corner { Corner }
import ../rules/crowding { crowded_edges }
import ../rules/path_data { loose_path }
import ../state/editor
import ../state/pointer

pub view Guides() {
  live crowded = crowded_edges(editor.fitted)

  if editor.inset is :flagged(flaw) {
    <path class="intact" d={loose_path(flaw.intact)}/>
    <path class="broken" d={loose_path(flaw.broken)}/>
  }
  for index, edge in editor.fitted.edges key index {
    <path
      class="edge"
      class.crowded={@crowded.has(index)}
      class.hovered={pointer.hovered == :edge(index)}
      d={loose_path([:line(edge)])}
    />
  }
  <Construction corner={editor.fitted.corners[editor.selected]}/>
}

// The circle that a corner asked for, and the arc that it got.
view Construction(corner: Corner) {
  asked = corner.arc(F64(corner.asked))

  if corner.can_be_rounded() and asked is :arc(arc) {
    <circle class="compass" cx={arc.center.x} cy={arc.center.y} r={arc.radius}/>
  }
  if corner.squeeze is not none { <path class="asked" d={loose_path([asked])}/> }
  <path class="chosen" d={loose_path([corner.arc(corner.radius())])}/>
}
