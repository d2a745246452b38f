// What a corner keeps to when the whole shape is resized.
import json { Json }

pub table Axis | label: Str | length_name: Str {
  across       | "Across"   | "width"
  down         | "Down"     | "height"
}

// `start` and `end` are the box's two sides along an axis.
pub table Pin | across: Str | down: Str {
  start       | "Left"      | "Top"
  middle      | "Center"    | "Middle"
  end         | "Right"     | "Bottom"
  scale       | "Scale"     | "Scale"
}

pub Pin is Json

pub data Pins is Json { across: Pin = :scale, down: Pin = :scale }

pub fn Pin.label(self, axis: Axis) -> Str {
  if axis == :across { @across } else { @down }
}

pub fn Pins.along(self, axis: Axis) -> Pin {
  if axis == :across { @across } else { @down }
}

pub fn Pins.with_pin(self, axis: Axis, pin: Pin) -> Pins {
  if axis == :across { Pins { ..self, across: pin } } else { Pins { ..self, down: pin } }
}

// Each pin that the two have in common, and otherwise Scale.
pub fn Pins.shared_with(self, other: Pins) -> Pins {
  Pins {
    across: if @across == other.across { @across } else { :scale },
    down: if @down == other.down { @down } else { :scale },
  }
}
