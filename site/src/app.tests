// The page as a whole. The files beside this one each test a subject, and share what's in helpers/.
import test_tabs { css }
import ./helpers/acting { press, row }
import ./helpers/drawing { is_over, purple }
import ./helpers/halves { compare_at }
import ./helpers/opening { open_plaza, open_split }
import ./helpers/panel { expect_patch, findings, text_of, ways }

with test_tabs

test "README.md's example runs as shown" {
  set_time_limit(120s)
  tab = open_plaza()
  press(tab, "Pick one for me")
  expect_patch(tab, "26 stones", 97)
  expect findings(tab).starts_with("97 twins within 25 paces.")
  expect ways(tab).size == 6 and ways(tab)[0] == "6.5 paces north"
  press(tab, row(1))
  expect text_of(tab, "#verdict")
    .starts_with("The two places match for 4.2 paces in every direction, which takes in 68 stones.")
  expect tab.count(css(".likeness")) == 1 and not purple(tab).is_empty()
  press(tab, "Side by side")
  expect compare_at(tab, 0.0, 0.0).starts_with("Same:")
  press(tab, "Back")
  expect tab.is_visible("Your patch of 26 stones") and is_over(tab, ".original")
}

test "pressing things at random breaks nothing" {
  set_time_limit(120s)
  tab = open_plaza()
  tab.click("Pick one for me")
  tab.run_random_steps(60)
}

test "pressing things at random in a split breaks nothing" {
  set_time_limit(120s)
  open_split(2).run_random_steps(40)
}
