import test_tabs { BrowserTab, css, wait }
import ./playing { is_blue, is_white, pixel_of, point_to, start_race, shows }

with test_tabs

// The player's first cane runs from (140, 1160) up to (140, 1060), and takes five seconds to climb.
// A vine that lets go at once circles around the foot of it.
fn start_circling() -> BrowserTab {
  tab = start_race()
  tab.press("space")
  tab
}

test "the far side of the sweep is at the pointer" {
  tab = start_circling()
  point_to(tab, 40, 1100)
  wait(250ms)
  expect shows(tab, 40, 1100, is_white)
  point_to(tab, 260, 1120)
  wait(250ms)
  expect shows(tab, 260, 1120, is_white) and not shows(tab, 40, 1100, is_white)
}

test "the sweep stops short of a pointer that's out of reach" {
  tab = start_circling()
  point_to(tab, -200, 1160)
  wait(250ms)
  expect shows(tab, -30, 1160, is_white) and not shows(tab, -200, 1160, is_white)
}

test "the arrow keys take over from the pointer, and stop when they're released" {
  // Half a second is 60 degrees of lean, and takes the reach from 90 to 150 or down to 50.
  (lean, width, x, y) = each(("left", "up", 10, 1085), ("right", "down", 183, 1135))
  tab = start_circling()
  point_to(tab, 140, 1070)
  wait(250ms)
  for key in [lean, width] { tab.key_down(key) }
  wait(500ms)
  for key in [lean, width] { tab.key_up(key) }
  wait(1s)
  expect shows(tab, x, y, is_white)
}

test "an arrow marks the support that the sweep would catch" {
  // The first string runs from (39, 1018) to (237, 926).
  tab = start_race()
  point_to(tab, 300, 1160)
  wait(3s)
  expect not shows(tab, 217, 935, is_blue)
  point_to(tab, 140, 900)
  wait(250ms)
  expect shows(tab, 217, 935, is_blue)
}
