// Shows what an export has in it, to copy or download.
import browser
import icons { Icon }
import storage
import extra/code_view
import widgets/dialog
import widgets/tabs
import ../rules/decimals { Decimals, most_decimals }
import ../rules/export { Export }
import ../rules/formats { Format }
import ../state/editor
import ./shape { Thumbnail }

var format = Format.svg

live decimals_slot = storage.slot("decimals", Decimals(most_decimals))
live decimals = @decimals_slot.value

pub view ExportDialog(on.close) {
  live file = Export(editor.finished, @format, @decimals)
  live text = @file.text()

  <dialog.Dialog class="export" aria-label="Export" on.close={on.close()}>
    <div class="stack">
      <h2>"Export"</h2>
      <Contents file={@file} is_tangled={not editor.tangles.is_empty()}/>
      <div class="row choices">
        <tabs.Tabs
          id="formats"
          aria-label="Format"
          items={Format.all}
          selected={@format}
          on.select={@format = value}
        >
          view label(choice) { {choice.label} }
        </tabs.Tabs>
        <DecimalsField/>
      </div>
      <tabs.Panel id="formats" class="stack">
        <p class="muted">{@format.hint}</p>
        <code_view.Code text={@text} title={@format.file_name()} line_numbers={false} wrap={true}/>
      </tabs.Panel>
      <footer class="row">
        <button class="end" on.click={on.close()}>"Close"</button>
        <button class="primary" on.click={Files.download(File([@text], @format.file_name()))}>
          <Icon name={icons.download}/>"Download {@format.label}"
        </button>
      </footer>
    </div>
  </dialog.Dialog>
}

view DecimalsField() {
  <label class="decimals">
    "Decimals"
    <select value={@decimals} on.change={@decimals_slot.set(value)}>
      for choice in 0..=most_decimals {
        <option value="{choice}">"{choice}"</option>
      }
    </select>
  </label>
}

view Contents(file: Export, is_tangled: Bool) {
  live picture = file.picture()

  <div class="contents">
    <div class="picture"><Thumbnail drawing={@picture}/></div>
    <dl>
      <dt>"Size"</dt>
      <dd>{file.size}</dd>
      <dt>"Outline"</dt>
      <dd>
        {file.outer.count}
        if is_tangled { <span class="danger">", crossing itself"</span> }
      </dd>
      <dt>"Inset"</dt>
      match file.inner {
        :off => <dd>"None, since the border's width is 0"</dd>
        :written(path) => <dd>{path.count}</dd>
        :flagged(cause) => <dd class="danger">"Left out. {cause.message}"</dd>
        :damaged(damage, places) => <dd class="danger">
          "Left out. With {places.with_noun("decimal", "decimals")}, {damage.message}"
        </dd>
      }
    </dl>
  </div>
}
