// The surface where the shape is drawn and dragged.
import browser
import extra/gestures
import ../state/camera
import ../state/editor
import ../state/keys
import ../state/pointer
import ../state/screen
import ./border_panel { Warning }
import ./guides { Guides }
import ./handles { Handles }
import ./number_field { leave_field }
import ./pin_guides { PinGuides }
import ./shape { Shape }
import ./stage_bar { StageBar }

pub view Stage() {
  live place = camera.placement

  <section class="stage" aria-label="Drawing">
    <svg
      id="stage"
      role="application"
      aria-label="The shape"
      tabindex="0"
      class.on-grip={pointer.hovered is not none}
      class.dragging={editor.held is not none}
      class.resizing={(editor.held?.grip else pointer.hovered) == :resize}
      on.mount={element.on_pointerdown(_ => leave_field(), capture: true)}
      on.pointerdown={pointer.press(event)}
      on.pointermove={pointer.move(event)}
      on.pointerup={pointer.lift(event)}
      on.pointercancel={pointer.cancel(event)}
      on.pointerleave={pointer.leave()}
      // On a Mac, a Ctrl-click would open a menu and never say that the button came up.
      on.contextmenu.prevent={}
      on.keydown={keys.press_arrow(event)}
      on.wheel.prevent={camera.follow(gestures.wheel(event))}
    >
      <Grid/>
      <g id="plane" transform="translate({@place.x} {@place.y}) scale({@place.scale})">
        <Shape drawing={editor.finished}/>
        if screen.shows_handles {
          // The pin lines go first, so that an amber edge covers them.
          <PinGuides/>
          <Guides/>
        }
      </g>
      if screen.shows_handles { <Handles/> }
    </svg>
    <Warning/>
    <StageBar/>
  </section>
}

// The dots are 10 pixels apart, or a power of two times that if they'd be too dense or too sparse.
view Grid() {
  live place = camera.placement
  live gap = 10.0 * @place.scale * (1.6 / @place.scale).log2().ceil().exp2()

  <pattern
    id="dots"
    patternUnits="userSpaceOnUse"
    x={@place.x - 1.0}
    y={@place.y - 1.0}
    width={@gap}
    height={@gap}
  >
    <circle class="dot" cx="1" cy="1" r="1"/>
  </pattern>
  <rect width="100%" height="100%" fill="url(#dots)"/>
}
