// The page as a whole. The files beside this one each test a subject, and share what's in helpers/.
import test_tabs
import ./helpers/opening { open_plaza, open_split }

with test_tabs

test "pressing things at random breaks nothing" {
  set_time_limit(120s)
  tab = open_plaza()
  tab.click("Pick one for me")
  tab.run_random_steps(60)
}

test "pressing things at random in a split breaks nothing" {
  set_time_limit(120s)
  open_split(2).run_random_steps(40)
}
