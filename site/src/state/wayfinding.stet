// The stone whose address is on show.
import ../rules/address { Address, read_address }
import ../rules/pavement { levels }
import ../rules/spot { Spot }
import ./viewpoint

pub var marked: Address? = none

// Why the last address that was given led nowhere.
pub var advice = ""

fn mark(found: Address) {
  @marked = found
  @advice = ""
}

pub fn tap(pixel: Spot) {
  lens = viewpoint.lens
  mark(Address { level: lens.on.level, stone: lens.on.stone_under(lens.spot_at(pixel)) })
}

pub fn go_to(found: Address) {
  mark(found)
  on = levels[found.level]
  viewpoint.fly_over(on, on.center(found.stone))
}

pub fn go_to_written(text: Str) {
  found = read_address(text) catch mistake {
    @advice = mistake.advice
    return
  }

  go_to(found)
}

pub fn go_to_spot(spot: Spot) {
  go_to(Address { level: 0, stone: levels[0].stone_under(spot) })
}

pub fn go_far_away() {
  go_to_spot(Spot.toward(F64(Random.below(360))) * F64(1_000_000 + Random.below(1_000_000_000)))
}
