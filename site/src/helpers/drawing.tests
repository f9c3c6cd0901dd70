// Helpers that read the drawing back from the page.
import test_tabs { BoundingBox, BrowserTab, css }
import ../rules/plain { Tracing, middle_of }
import ../rules/spot { Spot }

// The middle of the picture, in a window of the usual size.
pub const middle = Spot { x: 400.0, y: 300.0 }

pub fn attribute(tab: BrowserTab, selector: Str, name: Str) -> Text {
  tab.attribute(css(selector), name) else panic("the element has no such attribute")
}

pub fn numbers_in(text: Str) -> List<F64> {
  var spaced = ""
  for char in text.chars {
    spaced.push_char(if char is '0'..='9' | '.' | '-' { char } else { ' ' })
  }

  spaced.split(' ').list().filter_map(word => word.to_float())
}

pub fn number_in(tab: BrowserTab, selector: Str, name: Str) -> F64 {
  attribute(tab, selector, name).to_float() else panic("it isn't a number")
}

// The spot that two of an element's attributes give.
pub fn spot_in(tab: BrowserTab, selector: Str, across: Str, down: Str) -> Spot {
  Spot { x: number_in(tab, selector, across), y: number_in(tab, selector, down) }
}

pub fn center_of_box(box: BoundingBox) -> Spot {
  Spot { x: box.x + box.width / 2.0, y: box.y + box.height / 2.0 }
}

// The middle of a control, in pixels from the window's top left.
pub fn point_of(tab: BrowserTab, target: Str) -> Spot { center_of_box(tab.bounding_box(target)) }

// This changes whenever the pavement moves.
pub fn placement(tab: BrowserTab, within: Str = "#plaza") -> Text {
  attribute(tab, "{within} .paving:first-of-type .block:first-of-type", "transform")
}

// The shapes in a path, in pixels. `group` is the element whose transform places the path.
pub fn shapes(tab: BrowserTab, group: Str, path: Str) -> List<List<Spot>> {
  [x, y, scale] =
    numbers_in(attribute(tab, group, "transform")) else panic("the transform has another form")
  pieces = attribute(tab, "{group} {path}", "d")
  pieces.split('M').list().filter(piece => not piece.is_empty()).map(piece => {
    numbers = numbers_in(piece)
    List.filled_by(numbers.size / 2, i => Spot {
      x: x + numbers[2 * i] * scale,
      y: y + numbers[2 * i + 1] * scale,
    })
  })
}

// The shapes in these paths, from every block of a layer.
pub fn shapes_in_blocks(tab: BrowserTab, layer: Str, paths: [Text]) -> List<List<Spot>> {
  var found = List<List<Spot>>()
  for block in 1..=tab.count(css("{layer} .block")) {
    for path in paths {
      found.append(shapes(tab, "{layer} .block:nth-of-type({block})", path))
    }
  }

  found
}

// Every stone or tile that's drawn in a layer of the pavement.
pub fn paving(tab: BrowserTab, layer: Str) -> List<List<Spot>> {
  shapes_in_blocks(tab, layer, List.filled_by(10, index => "path:nth-of-type({index + 1})"))
}

// The stones that are marked as laid differently.
pub fn purple(tab: BrowserTab, within: Str = "#plaza") -> List<List<Spot>> {
  shapes_in_blocks(tab, "{within} .differences", ["path"])
}

// The stones of a patch that's marked on the plaza.
pub fn marked(tab: BrowserTab, mark: Str) -> List<List<Spot>> {
  shapes(tab, "#plaza {mark}", ".stone-thick") + shapes(tab, "#plaza {mark}", ".stone-thin")
}

pub fn center_of_shapes(drawn: [List<Spot>]) -> Spot {
  middle_of(drawn.map(shape => middle_of(shape)))
}

pub fn center_of_mark(tab: BrowserTab, mark: Str) -> Spot { center_of_shapes(marked(tab, mark)) }

pub fn is_over(tab: BrowserTab, mark: Str) -> Bool {
  center_of_mark(tab, mark).distance_to(middle) < 0.5
}

// Whether one of the shapes has these corners, to within a fifth of a pixel.
pub fn has_shape(drawn: [List<Spot>], corners: [Spot]) -> Bool {
  drawn.any(shape => corners.all(corner => shape.any(spot => spot.distance_to(corner) < 0.2)))
}

pub fn is_in_picture(spot: Spot) -> Bool { 0.0 < spot.x < 800.0 and 0.0 < spot.y < 600.0 }

// Does as a phrase such as "Mirrored, then 72° left" says.
pub fn tracing(facing: Str, from: Spot, to: Spot) -> Tracing {
  angle = numbers_in(facing).first() else 0.0
  degrees = if facing.ends_with("left") { -angle } else { angle }
  Tracing { from, to, is_mirrored: facing.starts_with("Mirrored"), degrees }
}
