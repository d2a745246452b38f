// The selected corner's numbers, and what became of its radius.
import icons { Icon }
import ../rules/corner { Corner }
import ../rules/design { Spot }
import ../rules/ring { before }
import ../rules/words { corner_name, edge_name, short }
import ../state/editor
import ./distance_field { DistanceField }
import ./icon_button { IconButton }
import ./number_field { NumberField, Refusals, forget_reasons, refuse }
import ./pin_fields { PinFields }

const position_row = [NumberField.x, NumberField.y]

pub view CornerPanel() {
  live corner = editor.fitted.corners[editor.selected]
  live spot = editor.design.vertices[editor.selected].spot

  <section class="stack" aria-label="Selected corner">
    <header class="row">
      <h2>"Corner {corner_name(editor.selected)}"</h2>
      <span class="muted angle">"{short(@corner.degrees(), places: 1)}° {@corner.bend.name}"</span>
      <div class="end">
        <IconButton
          icon={icons.chevron_left}
          label="Previous corner"
          on.click={editor.select_next(-1)}
        />
        <IconButton
          icon={icons.chevron_right}
          label="Next corner"
          on.click={editor.select_next(1)}
        />
      </div>
    </header>
    // The keys stop a half-typed number from being carried to another corner.
    <DistanceField
      key={editor.selected}
      field={:radius}
      distance={@corner.asked}
      range={0.5}
      on.preview={editor.preview(it => it.set_radius(editor.selected, value))}
    />
    <Refusals row={[:radius]} about={@corner.asked}/>
    <Position key={editor.selected} spot={@spot}/>
    <Refusals row={position_row} about={@spot}/>
    <PinFields/>
    <EdgeLengths/>
    <p class="verdict" class.squeezed={@corner.squeeze is not none}>
      {verdict(@corner, editor.fitted.corners.size)}
    </p>
    <div class="row actions">
      <button class="small" on.click={editor.change(it => it.set_every_radius(@corner.asked))}>
        "Same radius for all"
      </button>
      <button
        class="small"
        aria-label="Add a corner"
        data-tip="Add a corner after this one"
        on.click={editor.add_after_selected()}
      >
        <Icon name={icons.plus}/>"Add"
      </button>
      <button class="small" aria-label="Remove this corner" on.click={editor.remove_selected()}>
        <Icon name={icons.minus}/>"Remove"
      </button>
    </div>
  </section>
}

view Position(spot: Spot) {
  fn move_to(field: NumberField, typed: Spot) {
    editor.change_or_fail(it => it.move(editor.selected, typed)) catch refusal {
      refuse(field, refusal.message)
    }
  }

  <div class="position" on.input={forget_reasons(position_row)}>
    <span>"Position"</span>
    <div class="input">
      <span>"X"</span>
      <input
        aria-label={NumberField.x.label}
        value={spot.x}
        on.change={move_to(:x, Spot { ..spot, x: value })}
      />
    </div>
    <div class="input">
      <span>"Y"</span>
      <input
        aria-label={NumberField.y.label}
        value={spot.y}
        on.change={move_to(:y, Spot { ..spot, y: value })}
      />
    </div>
  </div>
}

view EdgeLengths() {
  edges = editor.fitted.edges

  <dl class="lengths">
    <dt>"Edges"</dt>
    for edge in [before(editor.selected, edges.size), editor.selected] {
      <dd>
        <span class="muted">{edge_name(edge, edges.size)}</span>" {short(edges[edge].length)} px"
      </dd>
    }
  </dl>
}

fn verdict(corner: Corner, count: Int) -> Text {
  if corner.squeeze is some(squeeze) {
    return "Edge {edge_name(squeeze.edge, count)} only leaves room for {corner.radius_text()} px."
  }

  match corner.bend {
    :straight => "It's in a straight line. Move it to round it."
    :folded => "Its edges fold back, so no arc fits."
    else => if corner.asked == 0 {
      "It's a sharp corner."
    } else {
      "It has room for its whole radius."
    }
  }
}
