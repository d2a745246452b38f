import widgets/toasts
import widgets/tooltips
import ./state/keys
import ./state/screen
import ./views/border_panel { BorderPanel }
import ./views/corner_panel { CornerPanel }
import ./views/export_dialog { ExportDialog }
import ./views/help_dialog { HelpDialog }
import ./views/points_dialog { PointsDialog }
import ./views/report { Report }
import ./views/size_panel { SizePanel }
import ./views/stage { Stage }
import ./views/starters { Starters }
import ./views/top_bar { TopBar }

view Page() {
  <main class="studio" on.keydown={keys.press(event)}>
    <TopBar/>
    <Starters/>
    <Stage/>
    <aside class="panel">
      <CornerPanel/>
      <BorderPanel/>
      <SizePanel/>
      <Report/>
    </aside>
    match screen.sheet {
      some(:export) => <ExportDialog on.close={screen.close()}/>
      some(:points) => <PointsDialog on.close={screen.close()}/>
      some(:help) => <HelpDialog on.close={screen.close()}/>
      none => {}
    }
    <toasts.ToastList/>
    <tooltips.Tooltips/>
  </main>
}
