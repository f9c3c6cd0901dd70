// Where the visitor is looking from, and how she gets from place to place.
import extra/gestures { Motion }
import widgets/toasts
import ../rules/camera { Camera, highest }
import ../rules/link { Link }
import ../rules/outlook { Outlook, Side }
import ../rules/pavement { Pavement }
import ../rules/spot { Spot }

// A longer flight than this, in pixels, would only be a blur, so it's skipped.
const longest_flight = 9000.0

pub var outlook = Outlook(Spot { x: 900.0, y: 700.0 })
pub live camera = @outlook.camera

// Where the camera is flying to, if it's on its way somewhere.
var goal: Camera? = none

// How fast the pavement is sliding after a flick, in pixels a millisecond.
var drift: Spot? = none

// The view of the level that a tap or an outline applies to.
pub live lens = @camera.lens(@camera.level())

pub fn resize(size: Spot) { @outlook = @outlook.resized(size) }

pub live is_moving = @goal is not none or @drift is not none

pub fn stop_sliding() { @drift = none }

pub fn halt() {
  @goal = none
  stop_sliding()
}

fn stand_at(place: Camera) { @outlook = @outlook.placed_like(place) }

pub fn jump_to(place: Camera) {
  halt()
  stand_at(place)
}

// Only `trip.show` calls these two. To learn whether the picture is split, ask the trip.
pub fn link_halves(link: Link) {
  halt()
  @outlook = @outlook.split(link) else panic("both centers are within the edge")
}

pub fn unlink_halves(side: Side) {
  halt()
  @outlook = @outlook.joined(side)
}

// The motion is in the picture's pixels, and `corner` is the top left of the half that it's in.
pub fn follow(motion: Motion, corner: Spot) {
  dragged = @camera.dragged(Spot { x: motion.dx, y: motion.dy })
  jump_to(dragged.zoomed(motion.scale, Spot { x: motion.x, y: motion.y } - corner))
}

pub fn prefers_stillness() -> Bool { Window.matches_media("(prefers-reduced-motion: reduce)") }

fn pixels_to(place: Camera) -> F64 {
  @camera.center.distance_to(place.center) * min(@camera.scale(), place.scale())
}

fn fly_to(place: Camera) {
  halt()
  is_far = pixels_to(place) > longest_flight or (place.height - @camera.height).abs() > 5.0
  if is_far or prefers_stillness() { jump_to(place) } else { @goal = place }
}

pub fn fly_above(on: Pavement, spot: Spot, height: F64) {
  if not @outlook.allows(spot * on.side()) {
    toasts.show("That’s beyond the edge, so this is as near as the page can take you.")
  }

  fly_to(@outlook.placed_like(@camera.moved_to(spot * on.side()).at_height(height)).camera)
}

// Flies high enough to see `radius` round the spot, but no higher than `ceiling`.
pub fn fly_over(on: Pavement, spot: Spot, radius: F64 = 0.0, ceiling: F64 = highest) {
  fly_above(on, spot, min(@camera.showing(on, spot, radius).height, ceiling))
}

// Goes up or down to the next whole level. In flight, that counts from where the flight would end.
pub fn climb(is_up: Bool) {
  from = @goal else @camera
  next = if is_up { (from.height + 1.01).floor() } else { (from.height - 1.01).ceil() }
  fly_to(from.at_height(next))
}

pub fn fling(speed: Spot) {
  if not prefers_stillness() { @drift = speed }
}

// Calls `show` at each frame for this many milliseconds, with a share that eases from 0 to 1.
pub fn ease(duration: F64, show: fn(F64)) {
  began = await Window.next_frame()
  loop {
    time = (await Window.next_frame() - began) / duration
    if time >= 1.0 { return }
    show(time * time * (3.0 - 2.0 * time))
  }
}

task fly {
  restart on @goal

  place = @goal else return
  (start, duration) = (@camera, 1100.0 + min(pixels_to(place) / 3.0, 800.0))
  await ease(duration, share => stand_at(start.toward(place, share)))
  jump_to(place)
}

task coast {
  restart on @drift

  var speed = @drift else return
  var last_frame = await Window.next_frame()
  while speed.length() > 0.02 {
    now = await Window.next_frame()
    elapsed = min(now - last_frame, 50.0)
    last_frame = now
    stand_at(@camera.dragged(speed * elapsed))
    speed *= (-elapsed / 280.0).exp()
  }

  @drift = none
}
