import widgets/dialog
import widgets/shortcuts
import ../state/keys

pub view HelpDialog(on.close) {
  <dialog.Dialog class="help" aria-label="Help" on.close={on.close()}>
    <div class="columns">
      <div>
        <h2>"How it works"</h2>
        <p>
          "An arc uses some of both edges beside its corner. If two arcs need more than their edge "
          "has, it turns amber and they shrink by the same percentage. Room that one of them can't "
          "use goes to the other."
        </p>
        <p>
          "The border keeps an even width, and comes to a point inside a tight corner. If its sides "
          "would meet, it turns red and is left out of the export."
        </p>
        <p>
          "Drag the background or scroll to pan. Pinch, or scroll with Ctrl held, to zoom. On the "
          "drawing, the arrow keys move the selected corner by 1, or by 10 with Shift. With "
          "Ctrl or ⌘, they pan."
        </p>
        <h2>"Size and pins"</h2>
        <p>
          "Type a shape width or height, or drag Resize at the bottom right of the shape's box. "
          "The radii and the border stay as you asked."
        </p>
        <p>
          "Each corner has a pin across and a pin down, which are drawn in teal. Left, Right, Top "
          "and Bottom keep its distance from that side of the box. Center and Middle keep its "
          "distance from the middle, and Scale keeps its proportion. A corner that's on a side is "
          "held by that side until it leaves."
        </p>
        <p>
          "Going back to a size gives the same corners, unless you've reshaped it since by moving, "
          "adding or removing a corner, or by changing a pin."
        </p>
      </div>
      <div>
        <h2>"Keys"</h2>
        <shortcuts.Sheet commands={keys.listed}/>
      </div>
    </div>
    <footer><button on.click={on.close()}>"Close"</button></footer>
  </dialog.Dialog>
}
