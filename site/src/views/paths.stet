// SVG paths for stones. A browser draws with short floats, so each path is written from an origin
// close by, and then put in its place by a transform.
import ../rules/camera { Lens }
import ../rules/patch { Patch }
import ../rules/pavement { Pavement }
import ../rules/spot { Spot }
import ../rules/stone { Stone }

// A path is in whole numbers, with this many to the side of a stone.
pub const units = 1000.0

fn coordinates(spot: Spot) -> Text {
  "{(spot.x * units).round().to_int_clamped()} {(spot.y * units).round().to_int_clamped()}"
}

pub fn of_stones(on: Pavement, stones: [Stone], origin: Spot) -> Text {
  var path = ""
  for stone in stones {
    corners = on.outline(stone).map(spot => coordinates(spot - origin))
    path.add("M{corners.join("L")}Z")
  }

  path
}

pub fn of_rim(of: Patch) -> Text {
  var path = ""
  for (from, to) in of.rim() {
    path.add("M{coordinates(of.on.spot_of(from) - of.center)}")
    path.add("L{coordinates(of.on.spot_of(to) - of.center)}")
  }

  path
}

pub fn placement(lens: Lens, origin: Spot) -> Text {
  pixel = lens.pixel_of(origin)
  "translate({pixel.x.to_fixed(2)} {pixel.y.to_fixed(2)}) scale({lens.scale / units})"
}
