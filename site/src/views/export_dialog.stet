// Shows what an export has in it, to copy or download.
import browser
import icons { Icon }
import extra/code_view
import widgets/dialog
import widgets/tabs
import ../rules/drawing { count_pieces }
import ../rules/formats { Export, Format }
import ../rules/words { size_text }
import ../state/editor
import ./shape { Thumbnail }

var format = Format.svg

pub view ExportDialog(on.close) {
  live text = Export(editor.finished, @format, 3).text()

  <dialog.Dialog class="export" aria-label="Export" on.close={on.close()}>
    <div class="stack">
      <h2>"Export"</h2>
      <Contents/>
      <tabs.Tabs
        id="formats"
        aria-label="Format"
        items={Format.all}
        selected={@format}
        on.select={@format = value}
      >
        view label(choice) { {choice.label} }
      </tabs.Tabs>
      <tabs.Panel id="formats" class="stack">
        <p class="muted">{@format.hint}</p>
        <code_view.Code text={@text} title={@format.file_name()} line_numbers={false} wrap={true}/>
      </tabs.Panel>
      <footer class="row">
        <button class="end" on.click={on.close()}>"Close"</button>
        <button class="primary" on.click={Files.download(File([@text], @format.file_name()))}>
          <Icon name={icons.download}/>"Download {@format.label}"
        </button>
      </footer>
    </div>
  </dialog.Dialog>
}

view Contents() {
  <div class="contents">
    <div class="picture"><Thumbnail drawing={editor.finished}/></div>
    <dl>
      <dt>"Size"</dt>
      <dd>{size_text(editor.finished.bounds.extent())}</dd>
      <dt>"Outline"</dt>
      <dd>
        {count_pieces(editor.finished.outer)}
        if not editor.tangles.is_empty() { <span class="danger">", crossing itself"</span> }
      </dd>
      <dt>"Inset"</dt>
      match editor.border {
        :off => <dd>"None, since the border's width is 0"</dd>
        :sound(path) => <dd>{count_pieces(path.pieces)}</dd>
        :flagged(flaw) => <dd class="danger">"Left out. {flaw.cause.message}"</dd>
      }
    </dl>
  </div>
}
