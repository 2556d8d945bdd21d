import test_tabs { open_tab, role, wait }
import ./reading { choose, tiles }

with test_tabs

test "every tile is there in mid-air, and an interrupted pour still ends in the right place" {
  set_time_limit(120s)
  tab = open_tab("/")
  tab.set_frame_rate(5)
  grid = tiles(tab)
  tab.click(role(:tab, "Jobs"))
  wait(1s)
  flying = tiles(tab)
  expect flying.size == 2572 and flying != grid
  wait(400ms)
  expect tiles(tab) != flying
  choose(tab, "Weeks")
  expect tiles(tab) == grid
}

test "someone who asks for less motion gets the heaps at once" {
  set_time_limit(120s)
  tab = open_tab("/")
  tab.set_reduced_motion(true)
  grid = tiles(tab)
  tab.click(role(:tab, "Jobs"))
  at_once = tiles(tab)
  wait(3s)
  expect at_once != grid and tiles(tab) == at_once
}
