import test_tabs { BrowserTab, css, role, wait }
import ./playing { is_white, open_on_phone, pixel_of, shows }

with test_tabs

const wall = css("canvas")

fn tap_with_second_finger(tab: BrowserTab, target: Str) {
  box = tab.bounding_box(target)
  tab.finger_down(target, box.width / 2.0, box.height / 2.0, finger: 2)
  tab.finger_up(finger: 2)
  wait(250ms)
}

fn is_on(tab: BrowserTab, target: Str) -> Bool { tab.attribute(target, "aria-pressed") == "true" }

test "while one finger steers, another can let go, show the whole wall and pause" {
  set_time_limit(120s)
  tab = open_on_phone(390, 750)
  tab.tap("Start climbing")
  tab.finger_down(wall, 5.0, tab.bounding_box(wall).height - 30.0)
  wait(1s)
  expect tab.texts(css(".standings .glory span")) == ["climbing"]
  tap_with_second_finger(tab, "Let go")
  expect tab.texts(css(".standings .glory span")) == ["circling"]

  tap_with_second_finger(tab, "Whole wall")
  wait(2s)
  expect is_on(tab, "Whole wall") and not shows(tab, 260, 1140, is_white)
  pixel = pixel_of(tab, 260, 1140)
  tab.finger_move(wall, pixel.x, pixel.y)
  wait(250ms)
  expect shows(tab, 260, 1140, is_white)

  tap_with_second_finger(tab, "Pause")
  clock = tab.texts(role(:timer))
  wait(1s)
  tab.finger_up()
  wait(1s)
  expect tab.is_visible("Resume") and tab.texts(role(:timer)) == clock

  tab.tap("Resume")
  for is_wanted in [false, true, false] {
    tab.tap("Whole wall")
    wait(250ms)
    expect is_on(tab, "Whole wall") == is_wanted
  }
}
