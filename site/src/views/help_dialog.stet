import widgets/dialog
import widgets/shortcuts
import ../state/keys

pub view HelpDialog(on.close) {
  <dialog.Dialog class="help" aria-label="Help" on.close={on.close()}>
    <div class="columns">
      <div>
        <h2>"How it works"</h2>
        <p>
          "An arc uses some of both edges beside its corner. If two arcs need more than their edge "
          "has, it turns amber and they shrink by the same percentage. Room that one of them can't "
          "use goes to the other."
        </p>
        <p>
          "The border keeps an even width, and comes to a point inside a tight corner. If its sides "
          "would meet, it turns red and is left out of the export."
        </p>
        <p>
          "Drag the background or scroll to pan. Pinch, or scroll with Ctrl held, to zoom. On the "
          "drawing, the arrow keys move the selected corner by 1, or by 10 with Shift. With "
          "Ctrl or ⌘, they pan."
        </p>
      </div>
      <div>
        <h2>"Keys"</h2>
        <shortcuts.Sheet commands={keys.listed}/>
      </div>
    </div>
    <footer><button on.click={on.close()}>"Close"</button></footer>
  </dialog.Dialog>
}
