import ./views/stage { Stage }

view Page() {
  <main class="app">
    <div class="scene"><Stage/></div>
  </main>
}
