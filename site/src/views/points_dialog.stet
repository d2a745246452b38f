// Starts from a polygon of one's own.
import widgets/dialog
import ../rules/design { Design }
import ../rules/drawing { Drawing }
import ../rules/outline { fit }
import ../rules/point_list { read_polygon }
import ../state/commands
import ./shape { Thumbnail }

type Reading = ready(Design) | problem(Text)

// This outlasts the dialog, so closing that by accident doesn't lose what was typed.
var typed = "0,60 200,60 200,0 360,120 200,240 200,180 0,180"

fn try_reading(text: Str) -> Reading {
  :ready(read_polygon(text) catch problem { return :problem(problem.message()) })
}

pub view PointsDialog(on.close) {
  live reading = try_reading(@typed)

  fn use_polygon() {
    :ready(polygon) = @reading else return
    commands.start_from(polygon)
    on.close()
  }

  <dialog.Dialog aria-label="Your own polygon" on.close={on.close()}>
    <h2>"Your own polygon"</h2>
    <form on.submit={use_polygon()}>
      <label>
        "Points"
        <textarea rows="3" spellcheck="false" value={edit @typed}></textarea>
        <small>"Type x,y pairs in order, or paste an SVG <polygon>."</small>
      </label>
      <div class="picture" role="status">
        match @reading {
          :ready(polygon) => <Thumbnail drawing={Drawing(fit(polygon), :off)}/>
          :problem(message) => <span class="danger">{message}</span>
        }
      </div>
      <footer>
        <button type="button" on.click={on.close()}>"Cancel"</button>
        <button class="primary" disabled={@reading is :problem(_)}>"Use this polygon"</button>
      </footer>
    </form>
  </dialog.Dialog>
}
