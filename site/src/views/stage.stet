// The picture of the plaza, and the gestures on it.
import page
import extra/gestures
import ../rules/spot { Spot }
import ../state/viewpoint
import ./paving { Paving }

pub view Stage() {
  var pointers = gestures.Pointers.new()

  task fit_frame {
    await page.watch_rect("#plaza", box => {
      if box is some(frame) {
        viewpoint.resize(Spot { x: max(frame.width, 1.0), y: max(frame.height, 1.0) })
      }
    })
  }

  <svg
    id="plaza"
    role="application"
    aria-label="The plaza"
    tabindex="0"
    on.pointerdown={if event.button == 0 { @pointers.press(event) }}
    on.pointermove={if @pointers.move(event) is some(motion) { viewpoint.follow(motion) }}
    on.pointerup={@pointers.lift(event)}
    on.pointercancel={@pointers.cancel(event)}
    on.wheel.prevent={viewpoint.follow(gestures.wheel(event, always_zooms: true))}
  >
    <Paving lens={viewpoint.lens}/>
  </svg>
}
