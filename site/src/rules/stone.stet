// Step from a stone over one side, then over the opposite side of the next, and so on, and you
// follow a lane. Lanes come in five families, one for each direction of side. Any two from
// different families cross at just one stone, so the pair is that stone's address.
import ./point { Direction }

// This keeps every sum about a stone within the whole numbers that a browser is quick with.
pub const last_lane = 10_000_000_000_000

// The page keeps within this lane, so that each of its stones has neighbors with addresses.
pub const last_inner_lane = 3_000_000_000_000

pub type LaneNumber = Int where -last_lane <= it <= last_lane
pub data Lane { family: Direction, number: LaneNumber }

// `spread` is how many families apart a stone's two lanes are.
pub table Shape | spread: Direction {
  thick         | 1
  thin          | 2
}

// `first` numbers a lane of `family`, and `second` one of the family that the shape implies.
pub data Stone { shape: Shape, family: Direction, first: LaneNumber, second: LaneNumber }

pub fn Shape.partner_of(self, family: Direction) -> Direction { (family + @spread) % 5 }

pub fn Stone.first_lane(self) -> Lane { Lane { family: @family, number: @first } }

pub fn Stone.second_lane(self) -> Lane {
  Lane { family: @shape.partner_of(@family), number: @second }
}

pub fn Stone.is_on(self, lane: Lane) -> Bool { lane == @first_lane() or lane == @second_lane() }

pub spec fn Stone.is_inner(self) -> Bool {
  -last_inner_lane <= @first <= last_inner_lane and -last_inner_lane <= @second <= last_inner_lane
}

// The stone at which two lanes cross. Lanes of one family never do.
pub fn crossing(one: Lane, other: Lane) -> Stone? {
  claim (result is none) == (one.family == other.family)
  claim if result is some(stone) { stone.is_on(one) and stone.is_on(other) }

  match (other.family + 5 - one.family) % 5 {
    1 => Stone { shape: :thick, family: one.family, first: one.number, second: other.number }
    2 => Stone { shape: :thin, family: one.family, first: one.number, second: other.number }
    3 => Stone { shape: :thin, family: other.family, first: other.number, second: one.number }
    4 => Stone { shape: :thick, family: other.family, first: other.number, second: one.number }
    else => none
  }
}

// No two stones have the same pair of lanes.
pub proof fn lanes_name_one_stone(stone: Stone) {
  claim crossing(stone.first_lane(), stone.second_lane()) == stone
  claim crossing(stone.second_lane(), stone.first_lane()) == stone
}
