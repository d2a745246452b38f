// The shapes that have been replaced, so that one click can't lose any work.
import json { Json }
import ./design { Design }
import ./starters

const most_kept = 8

// The newest is first.
pub type Earlier { pub readonly shapes: List<Design> }
  claim @shapes.size <= 8
  // allow(slow-guard): there are only eight.
  claim every later in 0..@shapes.size {
    every sooner in 0..later { @shapes[sooner] != @shapes[later] }
  }

pub Earlier is Json

pub fn Earlier.new() -> Earlier { Earlier { shapes: [] } }

pub fn Earlier.note_replacement(edit self, outgoing: Design, incoming: Design) {
  spec is_kept = outgoing != incoming
    and every starter in starters.all { starter.design != outgoing }
  claim if is_kept { @shapes.first() == outgoing } else { @shapes == old @shapes }

  // No shape is lost, or even moves back, except to make way for one that wasn't ahead of it.
  claim every place, shape in old @shapes {
    if not is_kept or (old @shapes)[..place].has(outgoing) {
      @shapes.get(place) == shape
    } else {
      shape == outgoing or place == 7 or @shapes.get(place + 1) == shape
    }
  }

  claim every shape in @shapes { shape == outgoing or (old @shapes).has(shape) }

  if outgoing == incoming or starters.all.any(starter => starter.design == outgoing) { return }
  if @shapes.find(outgoing) is some(place) { _ = @shapes.remove(place) }
  @shapes.insert(0, outgoing)
  @shapes.truncate(most_kept)
}
