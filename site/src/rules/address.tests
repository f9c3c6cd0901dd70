import ./point { Direction }
import ./stone { Shape }

test "an address reads back as it was written" (
  level: Level,
  shape: Shape,
  family: Direction,
  first: i16,
  second: i16,
) {
  given = Address { level, stone: Stone { shape, family, first, second } }
  expect read_address(given.written()) == given
}

test "the order, the case and the spacing don't matter" {
  expect read_address(each("A12 C-7", " c−7,  a12 ", "A12 C-7 L0")).written() == "A12 C-7"
}

test "each mistake has its own refusal" {
  expect read_address(each("", "A1", "A1 F2", "A1 B", "A1 B2 C3", "é1 B2")) fails Refusal.unreadable
  expect read_address("A1 A2") fails Refusal.parallel
  expect read_address(each("A1 B2 L25", "A1 B2 L-1")) fails Refusal.no_such_level
  expect read_address(
    each("A10000000000000 C10000000000000", "A99999999999999 B0", "A9999999 B0 L24")
  ) fails Refusal.too_far
}

test "an address reads back up to a trillion paces each way, on any level, and no farther" {
  on = levels[each(0, 1, 12, 24)]
  way = each(Spot { x: 1.0 }, Spot { y: 1.0 }, Spot { x: 1.0, y: 1.0 }) * each(1.0, -1.0)
  edge = 1e12 / on.side()
  inside = Address { level: on.level, stone: on.stone_under(way * (edge - 2.0)) }
  outside = Address { level: on.level, stone: on.stone_under(way * (edge + 2.0)) }
  expect read_address(inside.written()) == inside
  expect read_address(outside.written()) fails Refusal.too_far
}
