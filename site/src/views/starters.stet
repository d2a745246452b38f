// The rail of shapes to start from.
import icons { Icon }
import ../rules/design { Design }
import ../rules/drawing { Drawing }
import ../rules/inset { inset_of }
import ../rules/outline { fit }
import ../rules/starters { Starter }
import ../rules/words { short }
import ../state/commands
import ../state/editor
import ../state/screen
import ./shape { Thumbnail }

pub view Starters() {
  <div class="rail">
    <div class="starters" role="group" aria-label="Start from">
      for starter in starters.all { <StarterButton starter={starter}/> }
      <button class="plain" on.click={screen.open(:points)}>
        <span class="picture own"><Icon name={icons.plus}/></span>
        "Your own"
      </button>
    </div>
    if not editor.earlier_shapes.is_empty() {
      // The list takes the focus if the shape that had it is pushed out.
      <section class="earlier" aria-label="Earlier" tabindex="-1">
        <h2>"Earlier"</h2>
        <ul>
          for place, design in editor.earlier_shapes key design {
            <li><EarlierShape design={design} place={place}/></li>
          }
        </ul>
      </section>
    }
  </div>
}

view StarterButton(starter: Starter) {
  <button class="plain" on.click={commands.start_from(starter.design)}>
    <span class="picture"><Thumbnail drawing={Drawing(fit(starter.design), :off)}/></span>
    {starter.name}
  </button>
}

// The picture has the border, which may be all that tells two of these apart.
view EarlierShape(design: Design, place: Int) {
  live outline = fit(design)
  live drawing = Drawing(@outline, inset_of(@outline, design.border))
  live summary = "{design.vertices.size} corners, width {short(F64(design.border))}"

  <button
    class="plain"
    aria-label="Earlier shape {place + 1}: {@summary}"
    data-tip={@summary}
    on.click={commands.start_from(design)}
  >
    <Thumbnail drawing={@drawing}/>
  </button>
}
