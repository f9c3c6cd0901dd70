// The picture is whole, or else split between a patch and its twin. There's one camera either way.
// In a split it's over the patch's half, and the twin's is worked out from it, so the two can't
// drift apart.
import ./camera { Camera }
import ./link { Link }
import ./motion { Motion }
import ./spot { Spot }

pub type Side = original | twin

pub fn Side.other(self) -> Side {
  if self == :twin { :original } else { :twin }
}

// `size` is the whole picture's, and the camera's frame is a half's if there's a link.
pub type Outlook { pub readonly camera: Camera, pub readonly link: Link? = none, size: Spot }
  // Neither half's middle goes past the edge.
  claim if @link is some(tie) { tie.allows(@camera.center) }

pub fn Outlook.new(size: Spot) -> Outlook { Outlook { camera: Camera(size), size } }

fn is_stacked(size: Spot) -> Bool { size.y > size.x }

fn half_of(size: Spot) -> Spot {
  if is_stacked(size) { Spot { ..size, y: size.y / 2.0 } } else { Spot { ..size, x: size.x / 2.0 } }
}

pub fn Outlook.resized(self, size: Spot) -> Outlook {
  var framed = @camera
  framed.frame = if @link is none { size } else { half_of(size) }
  Outlook { ..self, camera: framed, size }
}

// Takes another camera's place, or as near to it as both halves can go.
pub fn Outlook.placed_like(self, place: Camera) -> Outlook {
  claim result.camera.height == place.height
  claim if @allows(place.center) { result.camera.center == place.center }

  center = @link?.end_of_move(@camera.center, place.center) else place.center
  Outlook { ..self, camera: @camera.placed_like(place).moved_to(center) }
}

pub fn Outlook.allows(self, center: Spot) -> Bool {
  @link?.allows(center) else center.is_within(camera.farthest)
}

// Each half has its own patch in the middle. It's none if either is beyond the edge.
pub fn Outlook.split(self, tie: Link) -> Outlook? {
  claim (result is none) == not tie.allows(tie.from)
  claim if result is some(halves) { halves.camera.center == tie.from }

  if not tie.allows(tie.from) { return none }
  Outlook { ..self, camera: @camera.moved_to(tie.from), link: tie }.resized(@size)
}

// One picture again, at a half's spot and height.
pub fn Outlook.joined(self, side: Side) -> Outlook {
  claim result.link is none and result.camera.height == @camera.height
  claim result.camera.center == @camera_over(side).center

  Outlook { camera: @camera_over(side), size: @size }.resized(@size)
}

fn Outlook.camera_over(self, side: Side) -> Camera {
  if side == :twin and @link is some(tie) {
    @camera.moved_to(tie.carry(@camera.center))
  } else {
    @camera
  }
}

// What's seen through `camera` has north up, and is then turned by `facing` about its middle. Its
// frame is wide enough to fill the half even so. `corner` is the half's top left, in the picture.
pub data Half { key side: Side, corner: Spot, camera: Camera, facing: Motion }

pub fn Outlook.half(self, side: Side) -> Half {
  // The two halves are always in step.
  claim result.camera.height == @camera.height
  claim if side == :original { result.camera.center == @camera.center }
  claim if side == :twin and @link is some(tie) {
    result.camera.center == tie.carry(@camera.center)
  }

  if side == :original {
    return Half { side, corner: Spot {}, camera: @camera, facing: Motion {} }
  }

  (frame, turn) = (@camera.frame, @link?.motion else Motion {})
  [falling, rising] = [frame, Spot { ..frame, y: -frame.y }].map(step => turn.apply_to_step(step))
    else panic("a frame has two diagonals")
  var wide = @camera_over(side)
  wide.frame = Spot {
    x: max(falling.x.abs(), rising.x.abs()),
    y: max(falling.y.abs(), rising.y.abs()),
  }

  Half { side, corner: @size - frame, camera: wide, facing: turn.inverse() }
}

// The top left of the half that a pixel is in, or of the picture if it's whole.
pub fn Outlook.corner_under(self, pixel: Spot) -> Spot {
  second = @size - @camera.frame
  is_in_second = if is_stacked(@size) { pixel.y >= second.y } else { pixel.x >= second.x }
  if is_in_second { second } else { Spot {} }
}
