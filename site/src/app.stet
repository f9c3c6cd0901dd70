import router
import site
import extra/gestures
import widgets/tabs
import ./rules/spot { Spot }
import ./state/activity { Activity }
import ./state/collecting
import ./state/hunt
import ./state/trip
import ./state/viewpoint
import ./state/wayfinding
import ./views/address_panel { AddressPanel }
import ./views/album_panel { AlbumPanel, motif_count }
import ./views/presses { Notices, PressFilter }
import ./views/signs { Signs }
import ./views/stage { Stage }
import ./views/twins_panel { TwinsPanel }
import ./views/zoom_controls { ZoomControls }

const config = site.Config { base: "./" }

live linked_address = router.query("at")

task follow_link {
  restart on @linked_address

  written = @linked_address else return
  activity.switch_to(:addresses)
  wayfinding.go_to_written(written)
}

fn turn_wheel(event: PointerEvent) {
  corner = viewpoint.outlook.corner_under(Spot { x: event.x, y: event.y })
  if hunt.trail.is_empty() {
    viewpoint.follow(gestures.wheel(event, always_zooms: true), corner)
  }
}

fn escape() {
  presses.hear_escape()
  hunt.set_outlining(false)
  trip.join()
}

view Page() {
  <PressFilter class="app" on.keydown.escape={escape()}>
    <Guide/>
    // A rise draws the signs in under the pointer, so the wheel has to work over them too.
    <div class="scene" on.wheel.prevent={turn_wheel(event)}>
      <Stage/>
      if hunt.is_outlining {
        <p class="hint plaque">"Draw a loop round any patch you like"</p>
      } else if activity.current == :twins {
        <Signs/>
      }
      <ZoomControls/>
    </div>
    <Notices/>
  </PressFilter>
}

view Guide() {
  <div class="guide">
    <h1>"The Plaza " <em>"Without Repeats"</em></h1>
    <tabs.Tabs
      id="activities"
      aria-label="Things to do"
      items={Activity.all}
      selected={activity.current}
      on.select={activity.switch_to(value)}
    >
      view label(tab) {
        {tab.title}
        if tab == :album {
          <small id="tally">" {collecting.found_count}/{motif_count}"</small>
        }
      }
    </tabs.Tabs>
    <tabs.Panel id="activities" class="leaf" key={activity.current.name}>
      match activity.current {
        :twins => <TwinsPanel/>
        :album => <AlbumPanel/>
        :addresses => <AddressPanel/>
      }
    </tabs.Panel>
    <footer>
      <span>"Drag to wander. Scroll or pinch to rise."</span>
      <span id="keys">"Arrows walk, Enter taps, and + and − zoom."</span>
    </footer>
  </div>
}
