import widgets/toasts
import ./views/stage { Stage }

view Page() {
  <main class="studio">
    <Stage/>
    <toasts.ToastList/>
  </main>
}
