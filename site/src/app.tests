import test_tabs { css, open_tab, wait }
import ./results/made_up { made_up }
import ./views/driving { open_with }

with test_tabs

test "a session of random clicks and keys never breaks the page" {
  set_time_limit(180s)
  tab = open_tab("/")
  tab.set_frame_rate(4)
  tab.run_random_steps(60)
}

test "Tab reaches everything that has a tooltip, except the dots that the table lists" {
  tab = open_with([made_up(:tom, "heed", 270, 2300), made_up(:tom, "turn", 1500, 3000)])
  wait(200ms)
  expect tab.count(css(".flag[data-tip]")) == 2
  expect tab.count(css(`[data-tip]:not(button, [tabindex="0"], .dot, .target)`)) == 0
}
