import ./point { Direction }
import ./stone { Shape }

test "an address reads back as it was written" (
  level: Level,
  shape: Shape,
  family: Direction,
  first: i16,
  second: i16,
) {
  given = Address { level, stone: Stone { shape, family, first, second } }
  expect read_address(given.written()) == given
}

test "the order, the case and the spacing don't matter" {
  expect read_address(each("A12 C-7", " c−7,  a12 ", "A12 C-7 L0")).written() == "A12 C-7"
}

table Gap         | text: Str {
  left_out        | ""
  space           | " "
  comma           | ", "
  tab             | "\t"
  no_break        | "\u{a0}"
  narrow_no_break | "\u{202f}"
}

table Minus | text: Str {
  hyphen    | "-"
  minus     | "\u{2212}"
  en_dash   | "\u{2013}"
}

test "any address reads back with any kind of space, or none, and any kind of minus" (
  level: Level,
  shape: Shape,
  family: Direction,
  numbers: (i16, i16),
  gaps: [Gap; 4],
  minus: Minus,
  is_lower_case: Bool,
) {
  given = Address { level, stone: Stone { shape, family, first: numbers.0, second: numbers.1 } }
  var pasted = "{gaps[3].text}"
  for index, part in given.written().split(' ').list() {
    pasted.add(part.replace("-", minus.text) + gaps[index].text)
  }

  expect read_address(if is_lower_case { pasted.lower_ascii() } else { pasted }) == given
}

test "leaving the spaces out of a mistake doesn't change its refusal" {
  expect read_address(
    each("A12C", "A1F2", "A1B2C3", "A1B2L", "A1B2L3L4", "AB12", "1A2B")
  ) fails BadAddress.unreadable
  expect read_address("A1A2") fails BadAddress.parallel
  expect read_address(each("A1B2L25", "A1B2L\u{2013}1")) fails BadAddress.no_such_level
  expect read_address("A9999999B0L24") fails BadAddress.too_far
}

test "each mistake has its own refusal" {
  expect read_address(
    each("", "A1", "A1 F2", "A1 B", "A1 B2 C3", "é1 B2")
  ) fails BadAddress.unreadable
  expect read_address("A1 A2") fails BadAddress.parallel
  expect read_address(each("A1 B2 L25", "A1 B2 L-1")) fails BadAddress.no_such_level
  expect read_address(
    each("A10000000000000 C10000000000000", "A99999999999999 B0", "A9999999 B0 L24")
  ) fails BadAddress.too_far
}

test "an address reads back up to a trillion paces each way, on any level, and no farther" {
  on = levels[each(0, 1, 12, 24)]
  way = each(Spot { x: 1.0 }, Spot { y: 1.0 }, Spot { x: 1.0, y: 1.0 }) * each(1.0, -1.0)
  edge = 1e12 / on.side()
  inside = Address { level: on.level, stone: on.stone_under(way * (edge - 2.0)) }
  outside = Address { level: on.level, stone: on.stone_under(way * (edge + 2.0)) }
  expect read_address(inside.written()) == inside
  expect read_address(outside.written()) fails BadAddress.too_far
}
