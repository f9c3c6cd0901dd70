// A sign stands on what it names. If that's out of view, it stands at the edge and points the way.
import page { Rect }
import ./spot { Spot }

// Signs keep this many pixels from the edges, and `bottom` from the bottom, but a small picture
// still has `least_room` on each side of its middle.
pub const margin = 36.0
pub const usual_bottom = 104.0
const least_room = 40.0

// A sign's ring and its arrow reach this many pixels from its middle, as style.css draws them.
const ring_reach = 18.0
const arrow_reach = 31.0

// Places for a sign are tried this many pixels apart.
const step = 4.0

// `pixel` may be far outside the frame. Some targets get a sign only while they're out of view.
pub data Target { pixel: Spot, is_signed_in_view: Bool = true }

pub data Signpost { pixel: Spot, bearing: F64? }

fn Signpost.box(self) -> Rect {
  tip = if @bearing is some(bearing) { Spot.toward(bearing) * arrow_reach } else { Spot {} }
  (left, top) = (min(tip.x, -ring_reach), min(tip.y, -ring_reach))
  (right, bottom) = (max(tip.x, ring_reach), max(tip.y, ring_reach))
  Rect { x: @pixel.x + left, y: @pixel.y + top, width: right - left, height: bottom - top }
}

fn Signpost.fits(self, frame: Spot, taken: [Rect]) -> Bool {
  box = @box()
  is_in_frame(box, frame) and not taken.any(other => other.overlaps(box))
}

pub fn is_in_frame(box: Rect, frame: Spot) -> Bool {
  0.0 <= box.x and box.x + box.width <= frame.x and 0.0 <= box.y and box.y + box.height <= frame.y
}

fn standing_on(target: Target) -> Signpost { Signpost { pixel: target.pixel, bearing: none } }

// `covers` float over the picture, and hide a target that's under them.
pub fn is_in_view(target: Target, frame: Spot, covers: [Rect], bottom: F64) -> Bool {
  overshoot(target.pixel, frame, bottom) <= 1.0 and standing_on(target).fits(frame, covers)
}

fn is_in_way(other: Signpost?, sign: Signpost) -> Bool {
  other is some(shown) and shown.box().overlaps(sign.box())
}

// A sign is all in the picture, and overlaps no cover and no earlier sign.
spec fn is_whole(signs: [Signpost?], index: Int, frame: Spot, covers: [Rect]) -> Bool {
  if signs[index] is some(sign) {
    is_in_frame(sign.box(), frame)
      and every cover in covers { not cover.overlaps(sign.box()) }
      and every earlier in 0..index { not is_in_way(signs[earlier], sign) }
  }
}

// A sign stands on its target, or else is left out for an earlier one that's in its way.
spec fn stands_or_gives_way(signs: [Signpost?], index: Int, target: Target) -> Bool {
  match signs[index] {
    some(sign) => identical(sign, standing_on(target))
    none => any earlier in 0..index { is_in_way(signs[earlier], standing_on(target)) }
  }
}

// Gives each target's sign, or none if it's left out.
pub fn place(
  targets: [Target],
  frame: Spot,
  covers: [Rect],
  bottom: F64 = usual_bottom,
) -> List<Signpost?> {
  claim result.size == targets.size
  claim every i in 0..result.size { is_whole(result, i, frame, covers) }
  claim every i in 0..result.size {
    if targets[i].is_signed_in_view and is_in_view(targets[i], frame, covers, bottom) {
      stands_or_gives_way(result, i, targets[i])
    }
  }

  var signs = List<Signpost?>(), bare = List<Rect>()
  for done, target in targets {
    invariant signs.size == done
    invariant every i in 0..done { is_whole(signs, i, frame, covers) }
    invariant every i in 0..done {
      if targets[i].is_signed_in_view and is_in_view(targets[i], frame, covers, bottom) {
        stands_or_gives_way(signs, i, targets[i])
      }
    }

    standing = standing_on(target)
    var sign: Signpost? = none
    if not is_in_view(target, frame, covers, bottom) {
      sign = point_to(
        target.pixel,
        frame,
        bottom,
        it => it.fits(frame, covers)
          and it.fits(frame, bare)
          and not signs.any(other => is_in_way(other, it)),
      )
    } else if not target.is_signed_in_view {
      bare.push(standing.box())
    } else if not signs.any(other => is_in_way(other, standing)) {
      sign = standing
    }

    signs.push(sign)
  }

  signs
}

// How many times as far from the middle a pixel is as a sign may stand in that direction.
fn overshoot(pixel: Spot, frame: Spot, bottom: F64) -> F64 {
  way = pixel - frame / 2.0
  room = frame / 2.0 - Spot { x: margin, y: if way.y > 0.0 { bottom } else { margin } }
  max(way.x.abs() / max(room.x, least_room), way.y.abs() / max(room.y, least_room))
}

fn pointing(pixel: Spot, target: Spot) -> Signpost {
  Signpost { pixel, bearing: (target - pixel).bearing() }
}

// Signs that point the same way queue up from the edge.
fn point_to(
  target: Spot,
  frame: Spot,
  bottom: F64,
  is_free: pure fn(Signpost) -> Bool,
) -> Signpost? {
  claim if result is some(sign) { is_free(sign) }

  way = target - frame / 2.0
  edge = frame / 2.0 + way / max(overshoot(target, frame, bottom), 1.0)
  var pixel = edge
  loop {
    sign = pointing(pixel, target)
    if is_free(sign) { return sign }
    pixel -= Spot.toward(way.bearing()) * step
    if not (overshoot(pixel, frame, bottom) <= 1.0) { break }
  }

  // The picture is too small for the queue, so take the nearest place that's free, if there's one.
  // This runs at every frame, so it only tries a place that would be nearer.
  var nearest: Signpost? = none
  for place in places(frame, bottom) {
    if nearest is some(best) and best.pixel.distance_to(edge) <= place.distance_to(edge) {
      continue
    }

    sign = pointing(place, target)
    if is_free(sign) { nearest = sign }
  }

  nearest
}

fn places(frame: Spot, bottom: F64) -> List<Spot> {
  var found = List<Spot>()
  for row in 0..=(frame.y / step).to_int_clamped() {
    for column in 0..=(frame.x / step).to_int_clamped() {
      found.push(Spot { x: F64(column), y: F64(row) } * step)
    }
  }

  found.filter(pixel => overshoot(pixel, frame, bottom) <= 1.0)
}

test "signs for targets that are out of view line up at the edge" {
  (near, far) = (Spot { x: 300.0, y: 200.0 }, Spot { x: 1128.0, y: 300.0 })
  targets = [near, far, far].map(pixel => Target { pixel })
  expect place(targets, Spot { x: 800.0, y: 600.0 }, []) == [
    some(Signpost { pixel: near, bearing: none }),
    some(Signpost { pixel: Spot { x: 764.0, y: 300.0 }, bearing: 90.0 }),
    some(Signpost { pixel: Spot { x: 712.0, y: 300.0 }, bearing: 90.0 }),
  ]
}
