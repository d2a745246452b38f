// How large Resize is, and where it goes. These lengths are in the screen's pixels.
import ./point { Bounds, Point }
import ./shape_box { ShapeBox }

// It reaches this far on each side of its center.
pub const reach = 10.0

// Its center is this far right of the shape's box and below it, which is past a corner's name.
const gap = 30.0

const margin = 6.0

// What it needs right of the shape's box and below it, to be in sight with a margin.
pub const room = gap + reach + margin

// The center is in the design's own coordinates.
pub fn center(box: ShapeBox, scale: F64) -> Point { box.bounds().high + gap / scale }

pub fn box_at(on_screen: Point) -> Bounds { Bounds.about(on_screen, Point(reach, reach)) }
