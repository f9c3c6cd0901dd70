// How high the camera has to go to show all of a likeness's circle, and the patch in it.
import page { Rect }
import ./camera { Camera, can_reach }
import ./patch { Patch }
import ./pavement { top_level }
import ./signposts
import ./spot { Spot }

// Heights are tried in rungs, which count up from the patch's level.
const rungs_to_a_level = 10

// The camera goes fewer rungs than this above the lowest that would do, to leave some room.
const most_spare = 9

// That room is this many pixels, which is enough for the first difference's mark.
const margin = 10.0

// `radius` is the circle's, and `outlines` are those of the patch's stones. `covers` float over the
// picture, and are in its pixels.
pub type Subject {
  camera: Camera,
  patch: Patch,
  radius: F64,
  outlines: List<List<Spot>>,
  covers: List<Rect>,
}

pub fn Subject.new(camera: Camera, patch: Patch, radius: F64, covers: [Rect]) -> Subject {
  Subject {
    camera,
    patch,
    radius,
    outlines: patch.stones.map(stone => patch.on.outline(stone)),

    // No height could keep the circle clear of something that's over the very middle.
    covers: covers.filter(cover => distance(camera.frame / 2.0, cover) > 0.0),
  }
}

fn Subject.seen_from(self, rung: Int) -> Camera {
  @camera.moved_to(@patch.center * @patch.on.side())
    .at_height(F64(@patch.on.level) + F64(rung) / F64(rungs_to_a_level))
}

// Whether the circle and each stone are in the picture and clear of the covers, by `gap` pixels.
fn Subject.shows(self, rung: Int, gap: F64 = 0.0) -> Bool {
  lens = @seen_from(rung).lens(@patch.on.level)
  (middle, reach) = (lens.pixel_of(@patch.center), @radius * lens.scale + gap)
  signposts.is_in_frame(square_round(middle, reach), lens.frame)
    and @covers.all(cover => distance(middle, cover) >= reach)
    and @outlines.all(outline => {
      pixels = outline.map(spot => lens.pixel_of(spot))
      pixels.all(pixel => signposts.is_in_frame(square_round(pixel, gap), lens.frame))
        and @covers.all(cover => are_apart(pixels, corners_round(cover, gap)))
    })
}

fn Subject.top_rung(self) -> Int { (top_level - @patch.on.level) * rungs_to_a_level }

fn Subject.best_rung(self, is_tidy: pure fn(Camera) -> Bool) -> Int {
  claim 0 <= result <= @top_rung()
  claim @shows(result) or every rung in 0..=@top_rung() { not @shows(rung) }
  claim every rung in 0..=result - most_spare { not @shows(rung) }

  var rung = 0
  while rung < @top_rung() and not @shows(rung) { rung += 1 }
  while rung < @top_rung()
      and not (@shows(rung, gap: margin) and is_tidy(@seen_from(rung)))
      and @shows(rung + 1)
      and not @shows(rung + 1 - most_spare) {
    rung += 1
  }

  rung
}

// Centers the circle, and shows all of it and the patch. With any height to spare, it goes on up
// until there's room round them, and the view `is_tidy`.
pub fn Subject.whole(self, is_tidy: pure fn(Camera) -> Bool) -> Camera {
  claim if can_reach(@patch.on, @patch.center) { result.center == @patch.center * @patch.on.side() }
  claim result.height >= F64(@patch.on.level)

  // If any rung shows it all, so does the result, which is less than a level above that one.
  claim every rung in 0..=@top_rung() {
    if @shows(rung) {
      any chosen in 0..rung + rungs_to_a_level {
        @shows(chosen) and identical(result, @seen_from(chosen))
      }
    }
  }

  @seen_from(@best_rung(is_tidy))
}

fn square_round(pixel: Spot, reach: F64) -> Rect {
  Rect { x: pixel.x - reach, y: pixel.y - reach, width: 2.0 * reach, height: 2.0 * reach }
}

fn corners_round(box: Rect, gap: F64) -> [Spot; 4] {
  (left, top) = (box.x - gap, box.y - gap)
  (right, bottom) = (box.x + box.width + gap, box.y + box.height + gap)
  [
    Spot { x: left, y: top },
    Spot { x: right, y: top },
    Spot { x: right, y: bottom },
    Spot { x: left, y: bottom },
  ]
}

// Two convex shapes are apart if one is all beyond a side of the other. Their corners go clockwise.
fn are_apart(one: [Spot], other: [Spot]) -> Bool {
  is_beyond_a_side(one, other) or is_beyond_a_side(other, one)
}

fn is_beyond_a_side(spots: [Spot], shape: [Spot]) -> Bool {
  for index, from in shape {
    side = shape[(index + 1) % shape.size] - from
    if spots.all(spot => side.cross(spot - from) < 0.0) { return true }
  }

  false
}

fn distance(pixel: Spot, box: Rect) -> F64 {
  across = max(box.x - pixel.x, pixel.x - box.x - box.width)
  down = max(box.y - pixel.y, pixel.y - box.y - box.height)
  Spot { x: max(across, 0.0), y: max(down, 0.0) }.length()
}
