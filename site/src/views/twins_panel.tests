import ../rules/pavement { ground, levels }
import ../rules/spot { Spot }

// Tracing finds this patch's nearest twins 16.08 and 16.83 paces off.
test "the findings say “some” only if there are twins that aren't listed" {
  patch = Patch.of(ground, ground.stones_near(Spot {}, 8.0)) else panic("there's no patch")
  expect findings(Search(patch, 16.0)).starts_with("No twin was found within 16 paces.")
  expect findings(Search(patch, 16.1)) == "1 twin within 16.1 paces."
  expect findings(Search(patch, 25.0))
    == "17 twins within 25 paces. Here are some of the nearest and the most alike."
}

test "on any level and at any reach, the findings mention overlapping copies just when there's no twin" {
  on = levels[each(0, 1, 24)]
  patch = Patch.of(on, on.stones_near(Spot {}, 8.0)) else panic("there's no patch")
  searches = [4.0, 10.0, 25.0].map(reach => Search(patch, reach))
  expect searches[0].count == 0 and searches[2].count > 0
  for search in searches {
    expect findings(search).contains("Copies that overlap your patch don’t count.")
      == (search.count == 0)
  }
}
