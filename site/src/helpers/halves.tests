// Helpers that read a split picture back, and act on it. A point is in pixels from a half's middle.
import test_tabs { BrowserTab, css }
import ../rules/outlook { Side }
import ../rules/plain { Tracing, middle_of }
import ../rules/spot { Spot }
import ./acting { drag }
import ./drawing { attribute, has_shape, numbers_in, shapes }

pub fn is_split(tab: BrowserTab) -> Bool { tab.count(css("#plaza .place")) == 2 }

fn pair_of(tab: BrowserTab, selector: Str, across: Str, down: Str) -> Spot {
  [x, y] = [across, down].map(name => numbers_in(attribute(tab, selector, name))[0])
    else panic("there are two")
  Spot { x, y }
}

pub fn corner_of(tab: BrowserTab, side: Side) -> Spot {
  pair_of(tab, "#half-{side.name}", "x", "y")
}

pub fn size_of(tab: BrowserTab, side: Side) -> Spot {
  pair_of(tab, "#half-{side.name}", "width", "height")
}

// A point's pixel in the whole picture.
pub fn pixel_of(tab: BrowserTab, side: Side, point: Spot) -> Spot {
  corner_of(tab, side) + size_of(tab, side) / 2.0 + point
}

// Takes what a half draws to the points where it shows.
fn turning(tab: BrowserTab, side: Side) -> Tracing {
  [x, y, degrees, flip, _, back_x, back_y] = numbers_in(
    attribute(tab, "#half-{side.name} .place", "transform")
  ) else panic("the transform has another form")
  Tracing {
    from: Spot { x: -back_x, y: -back_y },
    to: Spot { x, y } - size_of(tab, side) / 2.0,
    is_mirrored: flip < 0.0,
    degrees,
  }
}

// The shapes of each group in a half, as they show.
pub fn shapes_in(tab: BrowserTab, side: Side, group: Str, paths: [Text]) -> List<List<Spot>> {
  (turn, selector) = (turning(tab, side), "#half-{side.name} {group}")
  groups = if group.ends_with(".block") {
    List.filled_by(tab.count(css(selector)), index => "{selector}:nth-of-type({index + 1})")
  } else {
    [selector].list()
  }

  groups
    .flat_map(one => paths.flat_map(path => shapes(tab, one, path)))
    .map(shape => shape.map(spot => turn.carry(spot)))
}

pub fn patch_in(tab: BrowserTab, side: Side) -> List<List<Spot>> {
  shapes_in(tab, side, ".{side.name}", [".stone-thick", ".stone-thin"])
}

pub fn center_in(tab: BrowserTab, side: Side) -> Spot {
  middle_of(patch_in(tab, side).map(shape => middle_of(shape)))
}

pub fn purple_in(tab: BrowserTab, side: Side) -> List<List<Spot>> {
  shapes_in(tab, side, ".faults .block", ["path"])
}

// The center and the radius of one of a half's circles.
pub fn circle_in(tab: BrowserTab, side: Side, mark: Str) -> (Spot, F64) {
  selector = "#half-{side.name} {mark}"
  (
    turning(tab, side).carry(pair_of(tab, selector, "cx", "cy")),
    numbers_in(attribute(tab, selector, "r"))[0],
  )
}

pub fn drag_in(tab: BrowserTab, side: Side, from: Spot, way: Spot) {
  start = pixel_of(tab, side, from)
  drag(tab, [(start.x, start.y), (start.x + way.x, start.y + way.y)])
}

// Gives where the two patches' centers are.
pub fn expect_in_step(tab: BrowserTab) -> ignorable Spot {
  (mine, twins) = (patch_in(tab, :original), patch_in(tab, :twin))
  expect mine.size == twins.size and mine.all(shape => has_shape(twins, shape))
  center_in(tab, :original)
}
