import ./motion { facings }
import ./pavement { Level, levels }
import ./point { Point }
import ./spot { Spot }

test "a counterpart is found just when looking at every stone there finds one" (
  level: Level,
  x: i8,
  y: i8,
  way: u8,
) {
  on = levels[level]
  corner = on.tip(on.stone_under(Spot { x: F64(x), y: F64(y) }))
  moving = facings[way % 20].taking(on.tip(on.stone_under(Spot {})), corner)
  there = on.stones_near(on.spot_of(corner), 5.0)
  for from in on.stones_near(Spot {}, 3.0) {
    moved: List<Point> = on.corners(from).map(it => moving.apply(it))
    expect counterpart(on, moving, from)
      == there.first_where(to => on.corners(to).all(it => moved.has(it)))
  }
}
