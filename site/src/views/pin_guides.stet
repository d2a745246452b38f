// The shape's box, and what the selected corner is pinned to, in the design's own coordinates.
import ../rules/pins { Axis, Pin }
import ../rules/point { Bounds, Point }
import ../state/camera
import ../state/editor

// A side often lies along an edge, so its line sticks out by this many of the screen's pixels.
const overhang = 14.0

pub view PinGuides() {
  live box = editor.box.bounds()
  live corner = editor.design.vertices[editor.selected].spot.point()
  live pins = editor.design.pins_in_force(editor.selected)

  <rect
    class="shape-box"
    x={@box.low.x}
    y={@box.low.y}
    width={@box.extent().x}
    height={@box.extent().y}
  />
  for axis in Axis.all {
    <PinGuide axis={axis} pin={@pins.along(axis)} box={@box} corner={@corner}/>
  }
}

// This is worked out as if the axis were across.
view PinGuide(axis: Axis, pin: Pin, box: Bounds, corner: Point) {
  (low, high, at) = (seen(axis, box.low), seen(axis, box.high), seen(axis, corner))
  extra = overhang / camera.placement.scale
  target: F64? = match pin {
    :start => low.x
    :middle => (low.x + high.x) / 2.0
    :end => high.x
    :scale => none
  }

  <g class="pin pin-{axis.name}">
    if target is some(x) {
      <path class="target" d={line(axis, Point(x, low.y - extra), Point(x, high.y + extra))}/>
      <path class="tie" d={line(axis, at, Point(x, at.y))}/>
    } else {
      <path class="tie elastic" d={line(axis, Point(low.x, at.y), Point(high.x, at.y))}/>
    }
  </g>
}

fn seen(axis: Axis, point: Point) -> Point {
  if axis == :across { point } else { Point(point.y, point.x) }
}

fn line(axis: Axis, from: Point, to: Point) -> Text {
  (start, end) = (seen(axis, from), seen(axis, to))
  "M{start.x} {start.y} L{end.x} {end.y}"
}
