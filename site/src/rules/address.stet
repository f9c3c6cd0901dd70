// An address is written as two lanes, such as "A12 C-7", and then a level such as "L3" if it's
// above the ground.
import ./camera
import ./pavement { Level, levels }
import ./spot { Spot }
import ./stone { Lane, Stone, crossing, last_inner_lane }

const family_letters: [Str; 5] = ["A", "B", "C", "D", "E"]

pub data Address { level: Level, stone: Stone }

pub table BadAddress | advice: Str {
  unreadable         | "An address is two lanes from A to E, such as A12 C-7."
  parallel           | "Lanes with the same letter never cross. Use two different letters."
  no_such_level      | "Levels go from L0 to L24."
  too_far            | "That stone exists, but this page can only take you a trillion paces each way."
}

pub fn lane_name(lane: Lane) -> Text { "{family_letters[lane.family]}{lane.number}" }

// The two lanes, in the order of their letters.
pub fn Address.lanes(self) -> [Lane; 2] {
  (first, second) = (@stone.first_lane(), @stone.second_lane())
  if first.family < second.family { [first, second] } else { [second, first] }
}

pub fn Address.written(self) -> Text {
  lanes = @lanes().map(lane_name).join(" ")
  if @level == 0 { lanes } else { "{lanes} L{@level}" }
}

// In paces on the ground, from the middle of the plaza.
pub fn Address.position(self) -> Spot { levels[@level].center(@stone) * levels[@level].side() }

// Whether the camera can go there. From the plaza's edge, a visitor can tap stones beyond that.
pub fn Address.is_in_reach(self) -> Bool {
  camera.can_reach(levels[@level], levels[@level].center(@stone))
}

pub fn read_address(text: Str) -> Address fails BadAddress {
  claim if succeeds { result.stone.is_inner() }

  tidy = tidied(text)
  words = tidy.split(' ').list().filter(word => not word.is_empty())
  if not (2 <= words.size <= 3) { fail BadAddress.unreadable }
  stone = crossing(read_lane(words[0]), read_lane(words[1])) else fail BadAddress.parallel
  found = Address { level: if words.size == 3 { read_level(words[2]) } else { 0 }, stone }
  if not found.is_in_reach() { fail BadAddress.too_far }
  found
}

// Pasted text may have no-break spaces, and a minus sign or an en dash. A letter starts a new word,
// with or without a space.
fn tidied(text: Str) -> Text {
  var tidy = ""
  for char in text.upper_ascii().chars {
    match char {
      ',' | '\t' | '\u{a0}' | '\u{202f}' => tidy.push(' ')
      '\u{2212}' | '\u{2013}' => tidy.push('-')
      'A'..='Z' => tidy.add(" {char}")
      else => tidy.push_char(char)
    }
  }

  tidy
}

fn read_lane(word: Str) -> Lane fails BadAddress {
  for family in 0..5 {
    if word.strip_prefix(family_letters[family])?.to_int() is some(number) {
      if not (-last_inner_lane <= number <= last_inner_lane) { fail BadAddress.too_far }
      return Lane { family, number }
    }
  }

  fail BadAddress.unreadable
}

fn read_level(word: Str) -> Level fails BadAddress {
  number = word.strip_prefix("L")?.to_int() else fail BadAddress.unreadable
  Level.of(number) else fail BadAddress.no_such_level
}
