import ./pavement { Level, levels }
import ./spot { Spot }

fn round_patch(level: Level, middle: Spot, radius: F64) -> Patch {
  Patch.of(levels[level], levels[level].stones_near(middle, radius)) else panic("there's no patch")
}

test "a search can be doubled up to 200, while it lists fewer than six twins" {
  full = Roster(round_patch(0, Spot {}, 1.0), 10.0)
  expect full.rows.size == 6 and full.wider_reach() is none
  (reach, wider) =
    each((25.0, some(50.0)), (50.0, some(100.0)), (100.0, some(200.0)), (200.0, none))
  expect Roster { ..full, reach, rows: full.rows[..each(0, 5)] }.wider_reach() == wider
}
