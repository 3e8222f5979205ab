import test_tabs { TestColor, css, open_tab, wait }
import ./playing { is_blue, open_game, point_to, shows, start_race }

with test_tabs

test "the first screen has blue sky over a brick wall" {
  tab = open_tab("/")
  wait(100ms)
  sky = tab.color_at(css("canvas"), 20.0, 5.0)
  brick = tab.color_at(css("canvas"), 20.0, 600.0)
  expect sky.b > sky.r + 40 and brick.r > brick.b + 40
}

fn is_shadow(color: TestColor) -> Bool { color.r < 165 and color.r > color.g }

test "the player's tip is drawn where it is" {
  tab = start_race()
  wait(250ms)

  // A quarter of a second earns about 20 units, which climb 5 of a cane.
  expect shows(tab, 140, 1155, is_blue) and not shows(tab, 380, 1155, is_blue)
}

test "shade is drawn on the side that's away from the sun" {
  set_time_limit(180s)

  // The vine stays on its first cane, at 140, and the sun is 21 degrees to the right after 50 s.
  tab = start_race()
  point_to(tab, 100, 1160)
  wait(50s)
  expect shows(tab, 85, 1165, is_shadow) and not shows(tab, 85, 1040, is_shadow)
}

test "the game fits a phone, upright or on its side" {
  (width, height) = each((360, 700), (800, 380))
  tab = open_game()
  tab.resize(width, height)
  tab.click("Start climbing")
  expect not tab.overflows_horizontally(css("html, .panel"))
  button = tab.bounding_box("Let go")
  expect button.y + button.height <= F64(height)
  expect tab.bounding_box(css("canvas")).height >= 380.0
}

test "nothing that someone does at random breaks the page" {
  set_time_limit(180s)
  open_game().run_random_steps(40)
}
