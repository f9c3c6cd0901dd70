// The picture of the plaza, and the gestures on it.
import page
import extra/gestures
import ../rules/layers
import ../rules/spot { Spot }
import ../state/viewpoint
import ./paving { Paving }

pub view Stage() {
  var pointers = gestures.Pointers.new()
  var flick = gestures.Flick.new()

  task fit_frame {
    await page.watch_rect("#plaza", box => {
      if box is some(frame) {
        viewpoint.resize(Spot { x: max(frame.width, 1.0), y: max(frame.height, 1.0) })
      }
    })
  }

  fn press(event: PointerEvent) {
    viewpoint.halt()
    @pointers.press(event)
    @flick = gestures.Flick.new()
  }

  fn move(event: PointerEvent) {
    motion = @pointers.move(event) else return
    @flick.add(motion, event.time_stamp)
    viewpoint.follow(motion)
  }

  fn lift(event: PointerEvent) {
    is_last = @pointers.count() == 1
    @pointers.lift(event)
    if is_last and @flick.speed(event.time_stamp) is some((x, y)) { viewpoint.fling(Spot { x, y }) }
  }

  fn press_key(event: KeyEvent) {
    frame = viewpoint.camera.frame
    motion = gestures.key(event, frame.x, frame.y) else return
    event.prevent_default()
    if motion.scale == 1.0 { viewpoint.follow(motion) } else { viewpoint.climb(motion.scale < 1.0) }
  }

  <svg
    id="plaza"
    role="application"
    aria-label="The plaza"
    tabindex="0"
    on.pointerdown={if event.button == 0 { press(event) }}
    on.pointermove={move(event)}
    on.pointerup={lift(event)}
    on.pointercancel={@pointers.cancel(event)}
    on.keydown={press_key(event)}
    on.wheel.prevent={viewpoint.follow(gestures.wheel(event, always_zooms: true))}
  >
    for layer in layers.seen_from(viewpoint.camera.height) {
      <Paving lens={viewpoint.camera.lens(layer.level)} layer={layer}/>
    }
  </svg>
}
