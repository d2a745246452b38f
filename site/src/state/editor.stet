// The design that's being edited, and all that follows from it.
import storage
import extra/undo { History }
import widgets/toasts
import ../rules/design { Design, Refusal }
import ../rules/drag { Drag, Snap }
import ../rules/drawing { Drawing }
import ../rules/earlier { Earlier }
import ../rules/inset { inset_of }
import ../rules/outline { fit }
import ../rules/point { Point }
import ../rules/starters

live design_slot =
  storage.slot("design", starters.all[0].design, on.outside_change: forget_history())

live saved_design = @design_slot.value
var history = History<Design>()

live earlier_slot = storage.slot("earlier", Earlier())
pub live earlier_shapes = @earlier_slot.value.shapes

// A gesture works on a draft, so one that's interrupted leaves nothing behind.
var draft: Design? = none
pub var held: Drag? = none

// The first screen opens on a corner that has a rival. A shape with fewer corners can leave this
// past its end, so read `selected`.
var unclamped_selection = 1

// How many times another shape, or another corner, may have taken the selected one's place.
var swaps = 0

// The design that's showing.
pub live design = @draft else @saved_design
pub live box = @design.box()
pub live fitted = fit(@design)
pub live inset = inset_of(@fitted, @design.border)
pub live finished = Drawing(@fitted, @inset)
pub live tangles = @fitted.tangles()
pub live trouble_spots = if @inset is :flagged(flaw) { @tangles + flaw.marks } else { @tangles }
pub live pull = @held?.pull(@saved_design)
pub live can_undo = @history.can_undo()
pub live can_redo = @history.can_redo()
pub live selected = min(@unclamped_selection, @design.vertices.size - 1)

// This changes whenever the panel turns to another corner or shape.
pub live subject = (@selected, @swaps)

pub fn select(index: Int) { @unclamped_selection = index }

pub fn select_next(step: Int) { select((@selected + step).floor_mod(@design.vertices.size)) }

pub fn grab(drag: Drag) {
  abandon()
  match drag.grip {
    :vertex(index) | :radius(index) => select(index)
    :edge(_) | :resize => {}
    :midpoint(edge) => {
      @draft = changed_or_warn(it => it.split_edge(edge)) else return
      select(edge + 1)
    }
  }

  @held = drag
}

pub fn drag_to(pointer: Point, snap: Snap) {
  drag = @held else return
  var next = @saved_design

  // A vertex that's dragged onto its neighbor, or a size that's refused, waits where it last was.
  drag.apply(edit next, pointer, snap) catch _ { return }
  @draft = next
}

// Shows a change without saving it yet, as a slider does until it's let go.
pub fn preview(make_change: fn(edit Design) fails Refusal) {
  @held = none
  @draft = changed_or_warn(make_change)
}

pub fn let_go() { save(@design) }

pub fn change(make_change: fn(edit Design) fails Refusal) {
  save(changed_or_warn(make_change) else return)
}

// A refusal is left to the caller, since a field shows it in its own place.
pub fn change_or_fail<E>(make_change: fn(edit Design) fails E) fails E {
  save(changed(make_change))
}

pub fn remove_selected() {
  save(changed_or_warn(it => it.remove(@selected)) else return)
  @swaps += 1
}

pub fn add_after_selected() {
  edge = @selected
  save(changed_or_warn(it => it.split_edge(edge)) else return)
  select(edge + 1)
}

pub fn abandon() {
  @draft = none
  @held = none
}

// Puts another shape in place of the one that's showing, which is saved under Earlier first.
pub fn replace_with(take incoming: Design) {
  // A tab that's been asleep may not have heard of the shape that it's about to overwrite.
  @design_slot.read_again()
  outgoing = @design
  @earlier_slot.change(it => it.note_replacement(outgoing, incoming))
  save(incoming)
  @swaps += 1
}

fn save(take next: Design) {
  abandon()
  if next == @saved_design { return }
  @history.record(@saved_design)
  @design_slot.set(next)
}

pub fn go_back() {
  abandon()
  var earlier = copy @saved_design
  if @history.undo(edit earlier) { @design_slot.set(earlier) }
  @swaps += 1
}

pub fn go_forward() {
  abandon()
  var later = copy @saved_design
  if @history.redo(edit later) { @design_slot.set(later) }
  @swaps += 1
}

// Once another tab has changed the design, an undo here would erase its work.
fn forget_history() {
  abandon()
  @history.clear()
  @swaps += 1
}

// Returns the design that's showing, with a change made to it.
fn changed<E>(make_change: fn(edit Design) fails E) -> Design fails E {
  var next = @design
  make_change(edit next)
  next
}

// The same, but a refusal is shown as a toast.
fn changed_or_warn(make_change: fn(edit Design) fails Refusal) -> Design? {
  changed(make_change) catch refusal {
    toasts.show(refusal.message, kind: :warning)
    return none
  }
}
