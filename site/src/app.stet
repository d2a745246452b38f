import widgets/toasts
import widgets/tooltips
import ./views/border_panel { BorderPanel }
import ./views/corner_panel { CornerPanel }
import ./views/report { Report }
import ./views/stage { Stage }
import ./views/starters { Starters }
import ./views/top_bar { TopBar }

view Page() {
  <main class="studio">
    <TopBar/>
    <Starters/>
    <Stage/>
    <aside class="panel">
      <CornerPanel/>
      <BorderPanel/>
      <Report/>
    </aside>
    <toasts.ToastList/>
    <tooltips.Tooltips/>
  </main>
}
