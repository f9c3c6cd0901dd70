import ./address { read_address }
import ./pavement { Level, ground, levels }
import ./plain { Chart }
import ./spot { Spot }
import ./twins { expect_same_ground, expect_true_likeness, round_patch, tracing_to }

test "a search can be doubled up to 200, while it lists fewer than six twins" {
  full = Roster(round_patch(0, Spot {}, 1.0), 10.0)
  expect full.rows.size == 6 and full.wider_reach() is none
  (reach, wider) =
    each((25.0, some(50.0)), (50.0, some(100.0)), (100.0, some(200.0)), (200.0, none))
  expect Roster { ..full, reach, rows: full.rows[..each(0, 5)] }.wider_reach() == wider
}

// Adds a stone, and checks each row by tracing. Gives the refusal that each twin would have had.
fn add_both_ways(edit roster: Roster, stone: Stone) -> List<Refusal?> {
  (before, chart) = (roster, Chart.beside(roster.patch.on, stone))
  roster = roster.plus(stone)
  expect roster.patch.stones == before.patch.stones + [stone] and roster.count is none
  expect roster.rows.size == before.rows.size
  var refusals = List<Refusal?>()
  for index, row in before.rows {
    twin = row else {
      expect roster.rows[index] is none
      continue
    }

    tracing = tracing_to(twin, before.patch, chart)
    laid = chart.survey(tracing.carry(chart.center([stone])), 1.0)
    stones = laid.get(tracing.print(chart, stone)).map(other => twin.patch.stones + [other])
    expected: Refusal? = match stones {
      none => :laid_differently
      some(all) if all.any(it => roster.patch.stones.has(it)) => :overlapping
      else => none
    }

    expect refusal(before.patch, twin, stone) == expected
    expect (roster.rows[index] is none) == (expected is not none)
    refusals.push(expected)
    if roster.rows[index] is some(grown) {
      expect grown.patch.stones == stones and grown.motion == twin.motion
      expect_true_likeness(roster.patch, grown)
      expect_same_ground(roster.patch, grown, 0.5, 0.5, 3.0)
    }
  }

  refusals
}

test "a twin gains the stone that tracing finds, unless there's none or the two would overlap" {
  set_time_limit(120s)
  (level, middle) = each((0, Spot {}), (3, Spot { x: 40.0 }), (0, Spot { x: 9e11, y: -9e11 }))
  first = Roster(round_patch(level, middle, 1.0), 5.0)
  var refusals = Set<Refusal?>()
  for stone in levels[level].stones_near(middle, 3.0) {
    if first.patch.stones.has(stone) { continue }
    var roster = copy first
    for it in add_both_ways(edit roster, stone) { refusals.add(it) }
  }

  expect refusals.size == 3
}

type Taps = List<(i8, i8)> where it.size <= 5

test "when any few stones are added, anywhere, the rows and the count are those that tracing finds" (
  level: Level,
  x: i32,
  y: i32,
  taps: Taps,
) {
  set_time_limit(120s)
  on = levels[level]
  middle = Spot { x: F64(x), y: F64(y) } * (465.0 / on.side())
  var roster = Roster(round_patch(level, middle, 1.0), 6.283)
  for (across, down) in taps {
    stone = on.stone_under(middle + Spot { x: F64(across), y: F64(down) } / 40.0)
    if not roster.patch.stones.has(stone) { _ = add_both_ways(edit roster, stone) }
  }

  expect roster.counted().count == plain.distances_to_copies(on, roster.patch.stones, 6.283).size
}

test "a stone is refused if it's in the patch, or 25 sides beyond it" {
  roster = Roster(round_patch(0, Spot {}, 2.6), 25.0)
  twin = roster.rows[5] else panic("there are six")
  for stone in roster.patch.stones { expect refusal(roster.patch, twin, stone) == :already_in }

  // The patch's radius is 3.6, and this twin is alike for 81 paces.
  for (x, expected) in [(27.5, none), (29.7, some(Refusal.too_far))] {
    expect refusal(roster.patch, twin, ground.stone_under(Spot { x })) == expected
  }
}

test "a row that's no longer a twin leaves room for a wider search" {
  // Twin 1 is laid differently at this stone.
  stone = read_address("A2 C-2").stone
  roster = Roster(round_patch(0, Spot {}, 2.6), 25.0).plus(stone)
  expect roster.rows.size == 6 and roster.rows[0] is none and roster.wider_reach() == 50.0
}
