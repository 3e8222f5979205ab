import test_tabs { BrowserTab, css, wait }
import ./playing {
  is_blue, is_white, open_with_season, pixel_of, point_to, pot_button, start_race, shows,
}

with test_tabs

// The player's first cane runs from (140, 1160) up to (140, 1060), and takes five seconds to climb.
// A vine that lets go at once circles around the foot of it.
fn start_circling() -> BrowserTab {
  tab = start_race()
  tab.press("space")
  tab
}

test "the far side of the sweep is at the pointer" {
  tab = start_circling()
  point_to(tab, 40, 1100)
  wait(250ms)
  expect shows(tab, 40, 1100, is_white)
  point_to(tab, 260, 1120)
  wait(250ms)
  expect shows(tab, 260, 1120, is_white) and not shows(tab, 40, 1100, is_white)
}

test "the sweep stops short of a pointer that's out of reach" {
  tab = start_circling()
  point_to(tab, -200, 1160)
  wait(250ms)
  expect shows(tab, -30, 1160, is_white) and not shows(tab, -200, 1160, is_white)
}

test "the arrow keys take over from the pointer, and stop when they're released" {
  // Half a second is 60 degrees of lean, and takes the reach from 90 to 150 or down to 50.
  (lean, width, x, y) = each(("left", "up", 10, 1085), ("right", "down", 183, 1135))
  tab = start_circling()
  point_to(tab, 140, 1070)
  wait(250ms)
  for key in [lean, width] { tab.key_down(key) }
  wait(500ms)
  for key in [lean, width] { tab.key_up(key) }
  wait(1s)
  expect shows(tab, x, y, is_white)
}

test "an arrow marks the support that the sweep would catch" {
  // The first string runs from (39, 1018) to (237, 926).
  tab = start_race()
  point_to(tab, 300, 1160)
  wait(3s)
  expect not shows(tab, 217, 935, is_blue)
  point_to(tab, 140, 900)
  wait(250ms)
  expect shows(tab, 217, 935, is_blue)
}

fn condition(tab: BrowserTab) -> Text { tab.texts(css(".standings .glory span"))[0] }

test "a click, a tap, Space and the button all let go" {
  tab = start_race()
  point_to(tab, -100, 1160)
  wait(500ms)
  expect condition(tab) == "climbing"
  match each(0..4) {
    0 => {
      tab.pointer_down()
      tab.pointer_up()
    }
    1 => {
      pixel = pixel_of(tab, -100, 1160)
      tab.finger_down(css("canvas"), pixel.x, pixel.y)
      tab.finger_up()
    }
    2 => tab.press("space")
    else => tab.click("Let go")
  }

  wait(250ms)
  expect condition(tab) == "circling"
}

test "a player who lets go as the race starts can still catch something, on wall 36" {
  set_time_limit(120s)
  tab = open_with_season(36, "gentle", [])
  tab.click("Continue season")
  tab.click(pot_button(2))
  tab.click("Start the race")
  tab.press("space")
  tab.press("z")
  wait(1s)
  expect condition(tab) == "circling"

  // The only support in reach is 25 degrees to the right.
  point_to(tab, 507, 883)
  wait(8s)
  expect (tab.attribute(css(".standings .glory progress"), "value")?.to_int() else 0) >= 5
}

test "a right click, or a touch that's interrupted, doesn't let go" {
  tab = start_race()
  tab.right_click(css("canvas"))
  tab.finger_down(css("canvas"), 100.0, 600.0)
  tab.cancel_touch()
  wait(250ms)
  expect condition(tab) == "climbing"
}

// A vine that keeps hold of the first string twines to its end, which is 21.3% of the way up, give
// or take the 0.4% of a coil. One that lets go at the catch stays below 19%.
fn keeps_hold_of_first_string(tab: BrowserTab) -> Bool {
  point_to(tab, -200, 1250)
  wait(10s)
  tab.attribute(css(".standings .glory progress"), "value") is some("20" | "21")
}

test "lifting the finger that aimed a catch doesn't drop that catch, though another tap does" {
  set_time_limit(120s)
  taps_again = each(false, true)
  tab = start_race()
  point_to(tab, 100, 970)
  tab.pointer_down()
  wait(6s)
  tab.pointer_up()
  if taps_again {
    tab.pointer_down()
    tab.pointer_up()
  }

  expect keeps_hold_of_first_string(tab) != taps_again
}

test "a Space that's still held down doesn't drop the next catch" {
  set_time_limit(120s)
  tab = start_race()
  point_to(tab, 100, 970)
  wait(4s)
  tab.key_down("space")
  wait(2s)
  tab.key_repeat("space")
  expect keeps_hold_of_first_string(tab)
}

test "Space lets go, and doesn't press the button that has the focus" {
  tab = start_race()
  tab.press_in("Whole wall", "space")
  wait(250ms)
  expect condition(tab) == "circling" and tab.attribute("Whole wall", "aria-pressed") == "true"
}

test "a key that's held when the race is paused is forgotten" {
  tab = start_circling()
  point_to(tab, 40, 1100)
  wait(250ms)
  tab.key_down("right")
  tab.press("p")
  tab.click("Resume")
  wait(1s)
  expect shows(tab, 40, 1100, is_white)
}
