import widgets/toasts
import widgets/tooltips
import ./views/border_panel { BorderPanel }
import ./views/corner_panel { CornerPanel }
import ./views/report { Report }
import ./views/stage { Stage }

view Page() {
  <main class="studio">
    <Stage/>
    <aside class="panel">
      <CornerPanel/>
      <BorderPanel/>
      <Report/>
    </aside>
    <toasts.ToastList/>
    <tooltips.Tooltips/>
  </main>
}
