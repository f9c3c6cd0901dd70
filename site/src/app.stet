import widgets/toasts
import ./state/hunt
import ./views/lift { Lift }
import ./views/signs { Signs }
import ./views/stage { Stage }
import ./views/twins_panel { TwinsPanel }

view Page() {
  <main class="app" on.keydown.escape={hunt.set_outlining(false)}>
    <aside class="guide">
      <h1>"The Plaza " <em>"Without Repeats"</em></h1>
      <div class="leaf"><TwinsPanel/></div>
      <footer>"Drag to wander. Scroll or pinch to rise."</footer>
    </aside>
    <div class="scene">
      <Stage/>
      <Signs/>
      if hunt.is_outlining {
        <p class="hint plaque">"Draw a loop round any patch you like"</p>
      }
      <Lift/>
    </div>
    <toasts.ToastList/>
  </main>
}
