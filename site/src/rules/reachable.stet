// The proof of no gaps stops short of the last lane. This shows that the page does too.
import ./address { read_address }
import ./block { in_view }
import ./camera { Camera }
import ./golden
import ./grid { crossing, line, passed }
import ./no_gaps { has_side }
import ./pavement { Level, Pavement }
import ./point { Direction }
import ./stone { Stone, last_lane }

// Each of a stone's sides is another stone's too.
pub spec fn is_surrounded(on: Pavement, one: Stone) -> Bool {
  opaque

  every side in 0..4 {
    any other: Stone {
      other != one and has_side(on, other, on.corners(one)[side], on.corners(one)[(side + 1) % 4])
    }
  }
}

pub proof fn no_gaps_at_an_address(text: Str, on: Pavement) {
  claim if read_address(text) returns found { is_surrounded(on, found.stone) }

  inner_stones_are_surrounded(on)
}

// This holds from any place and height, in a picture of up to a million pixels each way.
pub proof fn no_gaps_in_view(camera: Camera, level: Level, on: Pavement) {
  require camera.frame.is_within(1e6)
  claim if in_view(camera.lens(level)) returns blocks {
    every block in blocks {
      if block.stones() returns drawn {
        every one in drawn { is_surrounded(on, one) }
      }
    }
  }

  inner_stones_are_surrounded(on)
}

proof fn inner_stones_are_surrounded(on: Pavement) {
  claim every one: Stone {
    if one.is_inner() { is_surrounded(on, one) }
  } by {
    prove every family in 0..5 { -last_lane < passed(one, on.tip(one), family) < last_lane } by {
      inner_stone_is_short_of_last_lane(on, one, family)
    }

    prove every side in 0..4 {
      any other: Stone {
        other != one and has_side(on, other, on.corners(one)[side], on.corners(one)[(side + 1) % 4])
      }
    } by {
      no_gaps.sides_are_shared(on, one, side)
    }
  }
}

// A crossing is at most 2φ times as far out in any family as it is in its own two.
proof fn inner_stone_is_short_of_last_lane(on: Pavement, one: Stone, family: Direction) {
  spec number = passed(one, on.tip(one), family)

  require one.is_inner()

  claim -last_lane < number < last_lane

  spec at = crossing(on, one).along(family)
  spec (low, high) = (line(on, family, 1 - last_lane), line(on, family, last_lane - 1))
  prove low.is_at_most(at) and at.is_at_most(high)
  golden.order_is_transitive(line(on, family, number), at, high)
  golden.order_is_transitive(line(on, family, number + 1), low, at)
}
