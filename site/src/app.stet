import ./views/stage { Stage }

view Page() {
  <main class="studio">
    <Stage/>
  </main>
}
