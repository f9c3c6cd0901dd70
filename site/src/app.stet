import ./views/lift { Lift }
import ./views/stage { Stage }

view Page() {
  <main class="app">
    <div class="scene"><Stage/><Lift/></div>
  </main>
}
