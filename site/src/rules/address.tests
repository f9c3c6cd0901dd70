import ./point { Direction }
import ./stone { Shape }

test "an address reads back as it was written" (
  level: Level,
  shape: Shape,
  family: Direction,
  first: i16,
  second: i16,
) {
  given = Address { level, stone: Stone { shape, family, first, second } }
  expect read_address(given.written()) == given
}

test "the order, the case and the spacing don't matter" {
  expect read_address(each("A12 C-7", " c−7,  a12 ", "A12 C-7 L0")).written() == "A12 C-7"
}

test "each mistake has its own refusal" {
  expect read_address(each("", "A1", "A1 F2", "A1 B", "A1 B2 C3", "é1 B2")) fails Refusal.unreadable
  expect read_address("A1 A2") fails Refusal.parallel
  expect read_address(each("A1 B2 L25", "A1 B2 L-1")) fails Refusal.no_such_level
  expect read_address(
    each("A10000000000000 C10000000000000", "A99999999999999 B0", "A9999999 B0 L24")
  ) fails Refusal.too_far
}
