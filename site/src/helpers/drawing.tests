// Helpers that read the drawing back from the page.
import test_tabs { BrowserTab, css }
import ../rules/plain { Tracing }
import ../rules/spot { Spot }

pub fn attribute(tab: BrowserTab, selector: Str, name: Str) -> Text {
  tab.attribute(css(selector), name) else panic("the element has no such attribute")
}

pub fn numbers_in(text: Str) -> List<F64> {
  var spaced = ""
  for char in text.chars {
    spaced.push_char(if char is '0'..='9' | '.' | '-' { char } else { ' ' })
  }

  spaced.split(' ').list().filter_map(word => word.to_float())
}

// The shapes in a path, in pixels. `group` is the element whose transform places the path.
pub fn shapes(tab: BrowserTab, group: Str, path: Str) -> List<List<Spot>> {
  [x, y, scale] =
    numbers_in(attribute(tab, group, "transform")) else panic("the transform has another form")
  pieces = attribute(tab, "{group} {path}", "d")
  pieces.split('M').list().filter(piece => not piece.is_empty()).map(piece => {
    numbers = numbers_in(piece)
    List.filled_by(numbers.size / 2, i => Spot {
      x: x + numbers[2 * i] * scale,
      y: y + numbers[2 * i + 1] * scale,
    })
  })
}

// Every stone or tile that's drawn in a layer of the pavement.
pub fn paving(tab: BrowserTab, layer: Str) -> List<List<Spot>> {
  var found = List<List<Spot>>()
  for block in 1..=tab.count(css("{layer} .block")) {
    for path in 1..=10 {
      found.append(shapes(tab, "{layer} .block:nth-of-type({block})", "path:nth-of-type({path})"))
    }
  }

  found
}

// The stones of a patch that's marked on the plaza.
pub fn marked(tab: BrowserTab, mark: Str) -> List<List<Spot>> {
  shapes(tab, "#plaza {mark}", ".stone-thick") + shapes(tab, "#plaza {mark}", ".stone-thin")
}

// Whether one of the shapes has these corners, to within a fifth of a pixel.
pub fn has_shape(drawn: [List<Spot>], corners: [Spot]) -> Bool {
  drawn.any(shape => corners.all(corner => shape.any(spot => spot.distance_to(corner) < 0.2)))
}

pub fn is_in_picture(spot: Spot) -> Bool { 0.0 < spot.x < 800.0 and 0.0 < spot.y < 600.0 }

// Does as a phrase such as "Mirrored, then 72° left" says.
pub fn tracing(facing: Str, from: Spot, to: Spot) -> Tracing {
  angle = numbers_in(facing).first() else 0.0
  degrees = if facing.ends_with("left") { -angle } else { angle }
  Tracing { from, to, is_mirrored: facing.starts_with("Mirrored"), degrees }
}
