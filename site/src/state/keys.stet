// The keyboard.
import widgets/shortcuts { Command, Listener }
import ../rules/design { Spot, distance_near }
import ../rules/point { Point }
import ./camera
import ./commands
import ./editor
import ./screen

pub table Shortcut | label: Str                 | keys: Str {
  next             | "Next corner"              | "n"
  previous         | "Previous corner"          | "p"
  rounder          | "Larger radius"            | "]"
  sharper          | "Smaller radius"           | "["
  add              | "Add a corner"             | "a"
  remove           | "Remove the corner"        | "backspace"
  cancel           | "Cancel a drag"            | "escape"
  undo             | "Undo"                     | "mod+z"
  redo             | "Redo"                     | "mod+shift+z"
  frame            | "Show the whole shape"     | "0"
  guides           | "Show or hide the handles" | "h"
  export           | "Export"                   | "e"
  help             | "Help"                     | "?"
}

pub const listed = Shortcut.all.map(id => Command { id, label: id.label, keys: id.keys })

// What people will try, though it would only clutter the help.
const synonyms: List<Command<Shortcut>> = [
  Command { id: :remove, label: "Remove the corner", keys: "delete" },
  Command { id: :redo, label: "Redo", keys: "mod+y" },
]

var listener = Listener()

pub fn press(event: KeyEvent) {
  shortcut = @listener.press(event, listed + synonyms) else return

  // In the middle of a drag, the only thing to do is to take it back.
  if editor.held is none { run(shortcut) } else if shortcut is :cancel | :undo { editor.abandon() }
}

fn run(shortcut: Shortcut) {
  match shortcut {
    :next => editor.select_next(1)
    :previous => editor.select_next(-1)
    :rounder => step_radius(1.0)
    :sharper => step_radius(-1.0)
    :add => editor.add_after_selected()
    :remove => editor.remove_selected()
    :cancel => editor.abandon()
    :undo => commands.undo()
    :redo => commands.redo()
    :frame => camera.frame_shape()
    :guides => screen.toggle_handles()
    :export => screen.open(:export)
    :help => screen.open(:help)
  }
}

fn step_radius(step: F64) {
  radius = distance_near(F64(editor.design.vertices[editor.selected].radius) + step)
  editor.change(it => it.set_radius(editor.selected, radius))
}

// Only the stage listens for the arrows, since sliders and tabs need them too.
pub fn press_arrow(event: KeyEvent) {
  if event.alt or editor.held is not none { return }
  direction = match event.key {
    "ArrowLeft" => Point(-1, 0)
    "ArrowRight" => Point(1, 0)
    "ArrowUp" => Point(0, -1)
    "ArrowDown" => Point(0, 1)
    else => return
  }

  event.prevent_default()
  if event.ctrl or event.meta { return camera.pan(direction) }
  from = editor.design.vertices[editor.selected].spot.point()
  spot = Spot.near(from + direction * if event.shift { 10.0 } else { 1.0 })
  editor.change(it => it.move(editor.selected, spot))
}
