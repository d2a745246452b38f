// What happened to the radii, told edge by edge or listed corner by corner.
import widgets/tabs
import ../rules/crowding { Crowding, explain }
import ../rules/words { corner_name }
import ../state/editor
import ./corner_table { CornerTable }

type Topic = short_edges | all_corners

pub view Report() {
  var topic = Topic.short_edges
  live crowdings = explain(editor.fitted)

  <section class="stack" aria-label="Report">
    <tabs.Tabs
      id="report"
      aria-label="Report"
      items={Topic.all}
      selected={@topic}
      on.select={@topic = value}
    >
      view label(choice) {
        match choice {
          :short_edges => "Short edges ({@crowdings.size})"
          :all_corners => "All corners ({editor.fitted.corners.size})"
        }
      }
    </tabs.Tabs>
    <tabs.Panel id="report">
      match @topic {
        :short_edges => <ShortEdges crowdings={@crowdings}/>
        :all_corners => <CornerTable/>
      }
    </tabs.Panel>
  </section>
}

view ShortEdges(crowdings: [Crowding]) {
  <div class="stack">
    for crowded in crowdings { <ShortEdge crowded={crowded}/> }
    <p class="muted">
      if crowdings.is_empty() {
        "Every edge has room. Make a corner rounder to see it share one with its neighbor."
      } else {
        "What you asked for is remembered, and comes back when there's room."
      }
    </p>
  </div>
}

view ShortEdge(crowded: Crowding) {
  <div class="short-edge">
    <p class="summary">{crowded.summary()}</p>
    <div class="bars" aria-hidden="true">
      "Asked"
      <div class="bar wanted">
        for rival in crowded.rivals {
          <Portion corner={rival.corner} fraction={rival.wanted / crowded.wanted()}/>
        }
      </div>
      "Fitted"
      <div class="bar given">
        for rival in crowded.rivals {
          <Portion corner={rival.corner} fraction={rival.given / crowded.wanted()}/>
        }
      </div>
    </div>
    for rival in crowded.rivals {
      <p class="outcome">
        <button class="link" on.click={editor.select(rival.corner)}>
          "Corner {corner_name(rival.corner)}"
        </button>
        " {rival.outcome}"
      </p>
    }
  </div>
}

view Portion(corner: Int, fraction: F64) {
  <span style.width="{(fraction * 100.0).round_to(1)}%">
    if fraction > 0.06 { {corner_name(corner)} }
  </span>
}
