// The selected corner's pins, and the sides of the box that overrule them.
import ../rules/pins { Axis, Pin }
import ../state/editor

pub view PinFields() {
  live vertex = editor.design.vertices[editor.selected]
  live start = editor.design.starting_spots()[editor.selected]
  live holding = editor.design.starting_box().sides_at(@start)
  live touching = editor.box.sides_at(@vertex.spot).filter(side => not @holding.has(side))

  <div class="pins">
    <span aria-hidden="true">"Pins"</span>
    for axis in Axis.all { <PinField axis={axis} pin={@vertex.pins.along(axis)}/> }
  </div>
  <p class="muted held">{note(@holding, @touching)}</p>
}

// There's always something to say, so that the buttons below stay put from corner to corner.
fn note(holding: [Text], touching: [Text]) -> Text {
  var sentences = List<Text>()
  if not holding.is_empty() {
    sentences.push("It's held by the box's {holding.join(" and ")} for now.")
  }

  if not touching.is_empty() {
    sides = touching.join(" and ")
    sentences.push("Resizing brought it to the box's {sides}, which will hold it once you reshape.")
  }

  if sentences.is_empty() {
    "It follows these when the shape is resized."
  } else {
    sentences.join(" ")
  }
}

view PinField(axis: Axis, pin: Pin) {
  <label>
    <span class="muted">{axis.label}</span>
    <select
      aria-label="Pin {axis.name}"
      value={pin}
      on.change={editor.change(it => it.set_pin(editor.selected, axis, value))}
    >
      for choice in Pin.all {
        <option value={choice.name}>{choice.label(axis)}</option>
      }
    </select>
  </label>
}
