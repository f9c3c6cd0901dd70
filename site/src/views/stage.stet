// The picture of the plaza, and the gestures on it.
import page
import extra/gestures
import ../rules/spot { Spot }
import ../state/activity
import ../state/hunt
import ../state/trip
import ../state/viewpoint
import ./address_panel { AddressMarks }
import ./album_panel { AlbumMarks }
import ./halves { Halves }
import ./paving { Paving }
import ./presses
import ./twins_marks { TwinsMarks }

// An arrow key moves this many pixels, which is too few to step over a stone.
const key_step = 20.0

fn pixel_of(event: PointerEvent) -> Spot { Spot { x: event.x, y: event.y } }

pub view Stage() {
  var pointers = gestures.Pointers.new()
  var flick = gestures.Flick.new()
  var is_tracing = false

  // A gesture belongs to the half that was last pressed, even if it strays into the other.
  var corner = Spot {}
  live has_trail = not hunt.trail.is_empty()

  task fit_frame {
    await page.watch_rect("#plaza", box => {
      if box is some(frame) {
        viewpoint.resize(Spot { x: max(frame.width, 1.0), y: max(frame.height, 1.0) })
      }
    })
  }

  // A second finger turns an outline into a pinch.
  fn press(event: PointerEvent) {
    viewpoint.stop_sliding()
    hunt.drop_trail()
    @pointers.press(event)
    @corner = viewpoint.outlook.corner_under(pixel_of(event))
    @flick = gestures.Flick.new()
    @is_tracing =
      @pointers.count() == 1 and (hunt.is_outlining or (event.shift and activity.can_outline))
    if @is_tracing { hunt.extend_trail(pixel_of(event)) }
  }

  fn move(event: PointerEvent) {
    motion = @pointers.move(event) else return
    if not @is_tracing {
      @flick.add(motion, event.time_stamp)
      viewpoint.follow(motion, @corner)
    } else if @has_trail {
      viewpoint.halt()
      hunt.extend_trail(pixel_of(event))
    }
  }

  fn release(event: PointerEvent) {
    is_last = @pointers.count() == 1
    if @pointers.lift(event) {
      hunt.drop_trail()
      presses.tap_by_pointer(event, pixel_of(event) - @corner)
    } else if @has_trail {
      hunt.close_trail()
    } else if is_last and @flick.speed(event.time_stamp) is some((x, y)) {
      viewpoint.fling(Spot { x, y })
    }
  }

  fn cancel(event: PointerEvent) {
    @pointers.cancel(event)
    hunt.drop_trail()
  }

  fn press_key(event: KeyEvent) {
    frame = viewpoint.camera.frame
    if event.key == "Enter" and not event.repeat { presses.tap(frame / 2.0) }
    motion = gestures.key(event, frame.x, frame.y) else return
    event.prevent_default()
    if motion.scale == 1.0 {
      step = Spot { x: motion.dx, y: motion.dy }
      viewpoint.jump_to(viewpoint.camera.dragged(step * (key_step / step.length())))
    } else {
      viewpoint.climb(motion.scale < 1.0)
    }
  }

  <svg
    id="plaza"
    role="application"
    aria-label="The plaza"
    class.outlining={hunt.is_outlining}
    aria-describedby="keys"
    tabindex="0"
    on.pointerdown={if event.button == 0 { press(event) }}
    on.pointermove={move(event)}
    on.pointerup={release(event)}
    on.pointercancel={cancel(event)}
    on.keydown={press_key(event)}
  >
    if trip.current is some(current) and current.is_split() {
      <Halves current={current}/>
    } else {
      <OnePicture/>
    }
  </svg>
}

view OnePicture() {
  for layer in trip.layers_seen {
    <Paving lens={viewpoint.camera.lens(layer.level)} layer={layer}/>
  }
  match activity.current {
    :twins => <TwinsMarks/>
    :album => <AlbumMarks/>
    :addresses => <AddressMarks/>
  }
  if not hunt.trail.is_empty() {
    <polygon class="trail" points={hunt.trail.map(pixel => "{pixel.x},{pixel.y}").join(" ")}/>
  }
  <circle class="sight" cx="50%" cy="50%" r="5"/>
}
