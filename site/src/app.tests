import test_tabs
import ./reading { drag, has_shape, is_in_picture, open_plaza, paving }
import ./rules/spot { Spot }

with test_tabs

fn expect_paved(drawn: [List<Spot>]) {
  for column in 0..=20 {
    for row in 0..=15 {
      pixel = Spot { x: F64(column) * 39.97, y: F64(row) * 39.97 }
      expect drawn.count(shape => pixel.is_inside(shape)) == 1
    }
  }
}

test "the picture is paved from edge to edge, one stone deep" {
  expect_paved(paving(open_plaza(), ".paving"))
}

test "the stones follow a drag, and are the same after going away and back" {
  tab = open_plaza()
  before = paving(tab, ".paving")
  drag(tab, [(300.0, 300.0), (700.0, 200.0)])
  after = paving(tab, ".paving")
  expect_paved(after)
  for shape in before {
    moved = shape.map(spot => spot + Spot { x: 400.0, y: -100.0 })
    if moved.any(is_in_picture) { expect has_shape(after, moved) }
  }

  for _ in 0..4 { drag(tab, [(300.0, 300.0), (700.0, 200.0)]) }
  for _ in 0..5 { drag(tab, [(700.0, 200.0), (300.0, 300.0)]) }
  expect paving(tab, ".paving") == before
}
