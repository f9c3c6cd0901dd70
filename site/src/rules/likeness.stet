// How far the pavement round a twin goes on matching the pavement round the original.
import ./matching { counterpart }
import ./motion { Motion }
import ./pavement { Pavement }
import ./spot { Spot }
import ./stone { Stone }

// A comparison gives up at this radius, which takes in some 60,000 stones.
const widest = 128.0

// The two places match throughout a circle of this radius, which has the centers of `stone_count`
// stones in it. `to_first_difference` leads from the original's center to where they first differ,
// unless the comparison gave up.
pub data Likeness { radius: F64, stone_count: Int, to_first_difference: Spot? }

// `step` leads from the middle to the nearest part of the stone.
type Neighbor { stone: Stone, step: Spot, distance_to_center: F64 }

// The stones that come within `radius` of a spot, nearest first. It grows when a comparison needs
// more.
pub type Surroundings {
  on: Pavement,
  middle: Spot,
  radius: F64 = 0.0,
  neighbors: List<Neighbor> = [],
}

pub fn Surroundings.new(on: Pavement, middle: Spot) -> Surroundings { Surroundings { on, middle } }

pub fn Surroundings.compare(edit self, motion: Motion) -> Likeness {
  var matched = 0
  loop {
    if matched == @neighbors.size {
      if @radius >= widest { return @likeness(matched, none) }
      @widen()
    }

    next = @neighbors[matched]
    if counterpart(@on, motion, next.stone) is none { return @likeness(matched, next.step) }
    matched += 1
  }
}

fn Surroundings.likeness(self, matched: Int, to_first_difference: Spot?) -> Likeness {
  radius = to_first_difference?.length() else @radius
  Likeness {
    radius,
    stone_count: @neighbors[..matched].count(it => it.distance_to_center < radius),
    to_first_difference,
  }
}

fn Surroundings.widen(edit self) {
  wider = max(@radius * 2.0, 8.0)
  var ring = List<Neighbor>()
  for stone in @on.stones_near(@middle, wider + 1.0) {
    outline = @on.outline(stone).map(spot => spot - @middle)
    step = nearest_to_origin(outline)
    if @radius <= step.length() < wider {
      ring.push(Neighbor {
        stone,
        step,
        distance_to_center: (outline[0] + outline[2]).length() / 2.0,
      })
    }
  }

  @neighbors.append(ring.sorted_by(it => it.step.length()))
  @radius = wider
}

// This relies on each side's being one unit long.
fn nearest_to_origin(outline: [Spot]) -> Spot {
  if Spot {}.is_inside(outline) { return Spot {} }
  var nearest = outline[0]
  for index, from in outline {
    side = outline[(index + 1) % outline.size] - from
    foot = from + side * (-from.dot(side)).clamp(0.0, 1.0)
    if foot.length() < nearest.length() { nearest = foot }
  }

  nearest
}
