// Helpers that read a split picture back, and act on it. A point is in pixels from a half's middle.
import test_tabs { BrowserTab, css }
import ../rules/outlook { Side }
import ../rules/plain { Tracing }
import ../rules/spot { Spot }
import ./acting { drag, plaza, tap }
import ./drawing {
  attribute, center_of_shapes, has_shape, marked, number_in, numbers_in, paving, purple, shapes,
  spot_in,
}
import ./panel { text_of }

pub fn is_split(tab: BrowserTab) -> Bool { tab.count(css("#plaza .place")) == 2 }

pub fn corner_of(tab: BrowserTab, side: Side) -> Spot {
  spot_in(tab, "#half-{side.name}", "x", "y")
}

pub fn size_of(tab: BrowserTab, side: Side) -> Spot {
  spot_in(tab, "#half-{side.name}", "width", "height")
}

// A point's pixel in the whole picture.
pub fn pixel_of(tab: BrowserTab, side: Side, point: Spot) -> Spot {
  corner_of(tab, side) + size_of(tab, side) / 2.0 + point
}

// Takes what a half draws to the points where it shows.
fn turning(tab: BrowserTab, side: Side) -> Tracing {
  [x, y, degrees, flip, _, back_x, back_y] = numbers_in(
    attribute(tab, "#half-{side.name} .place", "transform")
  ) else panic("the transform has another form")
  Tracing {
    from: Spot { x: -back_x, y: -back_y },
    to: Spot { x, y } - size_of(tab, side) / 2.0,
    is_mirrored: flip < 0.0,
    degrees,
  }
}

// Shapes that a half draws, where they show.
pub fn as_shown(tab: BrowserTab, side: Side, drawn: [List<Spot>]) -> List<List<Spot>> {
  turn = turning(tab, side)
  drawn.map(shape => shape.map(spot => turn.carry(spot)))
}

pub fn paving_in(tab: BrowserTab, side: Side, level: Int) -> List<List<Spot>> {
  as_shown(tab, side, paving(tab, "#half-{side.name} .level-{level}"))
}

pub fn patch_in(tab: BrowserTab, side: Side) -> List<List<Spot>> {
  as_shown(tab, side, marked(tab, "#half-{side.name} .{side.name}"))
}

pub fn center_in(tab: BrowserTab, side: Side) -> Spot { center_of_shapes(patch_in(tab, side)) }

pub fn purple_in(tab: BrowserTab, side: Side) -> List<List<Spot>> {
  as_shown(tab, side, purple(tab, within: "#half-{side.name}"))
}

// The half's stone of the compared pair.
pub fn compared_in(tab: BrowserTab, side: Side) -> List<Spot> {
  as_shown(tab, side, shapes(tab, "#half-{side.name} .compared", ".over"))[0]
}

// The center and the radius of one of a half's circles.
pub fn circle_in(tab: BrowserTab, side: Side, mark: Str) -> (Spot, F64) {
  selector = "#half-{side.name} {mark}"
  (turning(tab, side).carry(spot_in(tab, selector, "cx", "cy")), number_in(tab, selector, "r"))
}

// Taps a point, and gives what the panel says of the pair there.
pub fn compare_at(tab: BrowserTab, x: F64, y: F64, side: Side = :original) -> ignorable Text {
  tap(tab, pixel_of(tab, side, Spot { x, y }))
  text_of(tab, "#pair")
}

pub fn drag_in(tab: BrowserTab, side: Side, from: Spot, way: Spot) {
  start = pixel_of(tab, side, from)
  drag(tab, [(start.x, start.y), (start.x + way.x, start.y + way.y)])
}

// Gives where the two patches' centers are.
pub fn expect_in_step(tab: BrowserTab) -> ignorable Spot {
  (mine, twins) = (patch_in(tab, :original), patch_in(tab, :twin))
  expect mine.size == twins.size and mine.all(shape => has_shape(twins, shape))
  center_in(tab, :original)
}

pub fn expect_halves_mark(tab: BrowserTab, size: Int) {
  expect_in_step(tab)
  expect Side.all.all(side => patch_in(tab, side).size == size)
}

pub fn expect_whole_circles(tab: BrowserTab) {
  (picture, controls) = (tab.bounding_box(plaza), tab.bounding_box(css(".zoom-controls")))
  for side in Side.all {
    (center, radius) = circle_in(tab, side, ".likeness")
    size = size_of(tab, side)
    expect center.length() < 0.01 and radius + 9.5 < min(size.x, size.y) / 2.0
    expect picture.y + pixel_of(tab, side, center).y + radius + 9.5 < controls.y
    expect circle_in(tab, side, ".first-difference").0.length().is_near(radius, 0.01)
  }

  // From a level lower, the twin's circle would be out of its half, or under the controls.
  lower = circle_in(tab, :twin, ".likeness").1 * 1.618
  expect lower
    > min(size_of(tab, :twin).x / 2.0, controls.y - picture.y - pixel_of(tab, :twin, Spot {}).y)
}
