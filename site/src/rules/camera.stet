import ./bounds
import ./golden { phi }
import ./pavement { Level, Pavement, levels, top_level }
import ./spot { Spot }

// A stone's side is this many pixels long at height 0, and so is a tile's at its own level's
// height.
const side_pixels = 38.0

pub const lowest = -2.0
pub const highest = F64(top_level)

// The pattern goes on, but beyond this many paces a float is too coarse to aim the camera with.
pub const farthest = 1e12

// Whether the camera can stand over a spot of a level. From the edge, it sees some that it can't.
pub fn can_reach(on: Pavement, spot: Spot) -> Bool { (spot * on.side()).is_within(farthest) }

// `center` is in paces on the ground, `height` is in levels, and `frame` is the picture's size in
// pixels.
pub type Camera {
  pub readonly center: Spot = Spot {},
  pub readonly height: F64 = 0.0,
  pub frame: Spot,
}
  // No gesture can take the camera out of the plaza, or leave it nowhere.
  claim @center.is_within(1e12) and lowest <= @height <= highest

pub fn Camera.new(frame: Spot) -> Camera { Camera { frame } }

pub fn Camera.moved_to(self, center: Spot) -> Camera {
  claim if center.is_within(1e12) { result.center == center }

  if center.x.is_nan() or center.y.is_nan() { return self }
  within_reach = Spot {
    x: center.x.clamp(-farthest, farthest),
    y: center.y.clamp(-farthest, farthest),
  }

  Camera { ..self, center: within_reach }
}

pub fn Camera.at_height(self, height: F64) -> Camera {
  claim if lowest <= height <= highest { result.height == height }
  claim result.center == @center

  if height.is_nan() { return self }
  Camera { ..self, height: height.clamp(lowest, highest) }
}

// How many pixels there are in a pace on the ground. The prover can't follow `pow`, so this range
// is checked on every call.
pub type Scale = F64 where 1e-4 <= it <= 1e4

pub fn Camera.scale(self) -> Scale { side_pixels / phi.pow(@height) }

// The level whose tiles stand out most from this height.
pub fn Camera.level(self) -> Level { (@height + 0.3).floor().to_int_clamped(0, top_level) }

pub fn Camera.dragged(self, pixels: Spot) -> Camera { @moved_to(@center - pixels / @scale()) }

// Enlarges the picture, and keeps what's under `pixel` there.
pub fn Camera.zoomed(self, factor: F64, pixel: Spot) -> Camera {
  after = @at_height(@height - factor.ln() / phi.ln())
  off_center = pixel - @frame / 2.0
  after.moved_to(@center + off_center / @scale() - off_center / after.scale())
}

// Looks at a circle on one level, from that level's height or else high enough to see all of it.
pub fn Camera.showing(self, on: Pavement, middle: Spot, radius: F64) -> Camera {
  claim if can_reach(on, middle) { result.center == middle * on.side() }

  room = min(@frame.x, @frame.y) * 0.4
  extra = max(radius * side_pixels / room, 1.0).ln() / phi.ln()
  @moved_to(middle * on.side()).at_height(F64(on.level) + extra)
}

// Takes another camera's place, and keeps its own frame.
pub fn Camera.placed_like(self, other: Camera) -> Camera { Camera { ..other, frame: @frame } }

// The camera when it has gone this share of the way to another.
pub fn Camera.toward(self, goal: Camera, share: F64) -> Camera {
  @moved_to(@center + (goal.center - @center) * share)
    .at_height(@height + (goal.height - @height) * share)
}

// How one level looks through the camera. `center` is in that level's units, and `scale` is in
// pixels to each.
pub data Lens { on: Pavement, center: Spot, scale: F64, frame: Spot }

// Whether the picture ends close to where the camera can go.
pub spec fn Lens.is_on_plaza(self) -> Bool {
  @center.is_within(bounds.lens_center)
    and bounds.least_lens_scale <= @scale <= bounds.most_lens_scale
    and @frame.is_within(bounds.widest_picture)
}

pub fn Camera.lens(self, level: Level) -> Lens {
  claim if @frame.is_within(bounds.widest_picture) { result.is_on_plaza() }

  on = levels[level]

  // No tile is smaller than a stone, so no level has more of them to the edge.
  prove (@center / on.side()).is_within(bounds.lens_center)
  Lens { on, center: @center / on.side(), scale: @scale() * on.side(), frame: @frame }
}

pub fn Lens.pixel_of(self, spot: Spot) -> Spot { (spot - @center) * @scale + @frame / 2.0 }

pub fn Lens.spot_at(self, pixel: Spot) -> Spot {
  claim if @is_on_plaza() and pixel.is_within(bounds.widest_picture) {
    result.is_within(bounds.spot_in_view)
  }

  @center + (pixel - @frame / 2.0) / @scale
}
