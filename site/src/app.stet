import widgets/toasts
import widgets/tooltips
import ./views/border_panel { BorderPanel }
import ./views/corner_panel { CornerPanel }
import ./views/export_dialog { ExportDialog }
import ./views/report { Report }
import ./views/stage { Stage }
import ./views/starters { Starters }
import ./views/top_bar { TopBar }

view Page() {
  var is_exporting = false

  <main class="studio">
    <TopBar on.export={@is_exporting = true}/>
    <Starters/>
    <Stage/>
    <aside class="panel">
      <CornerPanel/>
      <BorderPanel/>
      <Report/>
    </aside>
    if @is_exporting { <ExportDialog on.close={@is_exporting = false}/> }
    <toasts.ToastList/>
    <tooltips.Tooltips/>
  </main>
}
