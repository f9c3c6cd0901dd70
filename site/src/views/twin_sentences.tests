import ../rules/likeness { Likeness }
import ../rules/motion { Motion }
import ../rules/patch { Patch }
import ../rules/pavement { ground, levels }
import ../rules/spot { Spot }
import ../rules/twins { round_patch }

// Tracing finds this patch's nearest twins 16.08 and 16.83 paces off.
test "the findings say “some” only if there are twins that aren't listed" {
  patch = round_patch(0, Spot {}, 8.0)
  expect findings(Roster(patch, 16.0)).starts_with("No twin was found within 16 paces.")
  expect findings(Roster(patch, 16.1)) == "1 twin within 16.1 paces."
  expect findings(Roster(patch, 25.0))
    == "17 twins within 25 paces. Here are some of the nearest and the most alike."
}

// The one twin is 16.08 paces off, and these stones move the two centers together or apart.
test "the findings name a listed twin that an added stone took out of reach, and don't count it" {
  patch = round_patch(0, Spot {}, 8.0)
  first = Roster(patch, 16.1)
  var seen = Set<Bool>()
  for stone in ground.stones_near(Spot {}, 9.0) {
    if patch.stones.has(stone) { continue }
    grown = first.plus(stone)
    expect findings(grown) == "Searching…"
    twin = grown.rows[0] else continue
    is_within = twin.patch.center.distance_to(grown.patch.center) <= 16.1
    if not seen.add(is_within) { continue }
    words = findings(grown.counted())
    if is_within {
      expect words == "1 twin within 16.1 paces."
    } else {
      expect words.starts_with("No twin was found within 16.1 paces.")
      expect words.ends_with(" Twin 1 is now more than 16.1 paces away.")
    }
  }

  expect seen.size == 2
}

test "on any level and at any reach, the findings mention overlapping copies just when there's no twin" {
  patch = round_patch(each(0, 1, 24), Spot {}, 8.0)
  searches = [4.0, 10.0, 25.0].map(reach => Roster(patch, reach))
  expect searches[0].count == 0 and searches[2].count is some(1..)
  for search in searches {
    expect findings(search).contains("Copies that overlap your patch don’t count.")
      == (search.count == 0)
  }
}

// A figure shows to a tenth of a pace, and a tile's side is many paces.
test "on any level, a verdict gives a figure above 0, or else says that the middle differs" {
  on = levels[each(0, 1, 7, 24)]
  paces = each(0.0, 1e-9, 0.049, 0.051, 0.5, 10.0, 100.0)
  radius = paces / on.side()
  twin = Twin {
    patch: Patch.of(on, [on.stone_under(Spot {})]) else panic("there's no patch"),
    motion: Motion {},
    likeness: Likeness { radius, stone_count: 0, to_first_difference: Spot { x: radius } },
  }

  said = verdict(twin)
  expect not said.contains(" 0 paces")
  expect said.contains("at its middle") == (paces < 0.05)
  expect said.starts_with("The two places match for ") == (paces > 0.05)
}
