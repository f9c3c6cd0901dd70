import ../rules/pavement { ground }
import ../rules/spot { Spot }

// Tracing finds this patch's nearest twins 16.08 and 16.83 paces off.
test "the findings say “some” only if there are twins that aren't listed" {
  patch = Patch.of(ground, ground.stones_near(Spot {}, 8.0)) else panic("there's no patch")
  expect findings(Search(patch, 16.0)).starts_with("No twin was found within 16 paces.")
  expect findings(Search(patch, 16.1)) == "1 twin within 16.1 paces."
  expect findings(Search(patch, 25.0))
    == "17 twins within 25 paces. Here are some of the nearest and the most alike."
}
