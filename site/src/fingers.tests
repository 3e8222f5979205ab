import test_tabs { BrowserTab, css, role, wait }
import ./playing { is_white, open_on_phone, pixel_of, shows }

with test_tabs

const wall = css("canvas")

fn put_second_finger_on(tab: BrowserTab, target: Str) {
  box = tab.bounding_box(target)
  tab.finger_down(target, box.width / 2.0, box.height / 2.0, finger: 2)
}

fn tap_with_second_finger(tab: BrowserTab, target: Str) {
  put_second_finger_on(tab, target)
  tab.finger_up(finger: 2)
  wait(250ms)
}

fn is_on(tab: BrowserTab, target: Str) -> Bool { tab.attribute(target, "aria-pressed") == "true" }

test "while one finger steers, another can let go, show the whole wall and pause" {
  set_time_limit(120s)
  tab = open_on_phone(390, 750)
  tab.tap("Start climbing")
  tab.finger_down(wall, 5.0, tab.bounding_box(wall).height - 30.0)
  wait(1s)
  expect tab.texts(css(".standings .glory span")) == ["climbing"]
  tap_with_second_finger(tab, "Let go")
  expect tab.texts(css(".standings .glory span")) == ["circling"]

  tap_with_second_finger(tab, "Whole wall")
  wait(2s)
  expect is_on(tab, "Whole wall") and not shows(tab, 260, 1140, is_white)
  pixel = pixel_of(tab, 260, 1140)
  tab.finger_move(wall, pixel.x, pixel.y)
  wait(250ms)
  expect shows(tab, 260, 1140, is_white)

  tap_with_second_finger(tab, "Pause")
  clock = tab.texts(role(:timer))
  wait(1s)
  tab.finger_up()
  wait(1s)
  expect tab.is_visible("Resume") and tab.texts(role(:timer)) == clock

  tab.tap("Resume")
  for is_wanted in [false, true, false] {
    tab.tap("Whole wall")
    wait(250ms)
    expect is_on(tab, "Whole wall") == is_wanted
  }
}

// What the page shows a moment later, and which of its switches are on.
fn outcome(tab: BrowserTab) -> (Text, List<Text>) {
  wait(500ms)
  (tab.screen(), tab.texts(css("[aria-pressed=true]")))
}

// Each of these has the buttons that lead to a screen, and then one that's on it.
const routes: List<List<Text>> = [
  ["Start climbing"],
  ["Keen"],
  ["Start a season", "Start the race"],
  ["Start climbing", "Let go"],
  ["Start climbing", "Whole wall"],
  ["Start climbing", "Sound"],
  ["Start climbing", "Pause"],
  ["Start climbing", "Pause", "Resume"],
  ["Start climbing", "Pause", "Start again"],
  ["Start climbing", "Pause", "Leave the race"],
]

test "on any screen, a button does just the same when another finger is down" {
  set_time_limit(5m)
  route = routes[each(0..routes.size)]
  button = route[route.size - 1]
  [alone, shared] = ["one finger", "two fingers"].map(browser => {
    tab = open_on_phone(390, 750, browser: browser)
    for earlier in route[..route.size - 1] {
      tab.tap(earlier)
      wait(500ms)
    }

    // This touch may steer, so both tabs get it.
    tab.finger_down(if tab.is_visible("Resume") { css("dialog") } else { wall }, 15.0, 15.0)
    if browser == "one finger" {
      tab.cancel_touch()
      tab.tap(button)
    } else {
      put_second_finger_on(tab, button)
      tab.finger_up(finger: 2)
    }

    shown = outcome(tab)
    tab.close()
    shown
  }) else panic("there are two tabs")

  expect shared == alone
}

test "a tap acts once, whichever finger comes down first and whichever lifts first" {
  set_time_limit(120s)
  (is_wall_first, first_to_lift) = (each(true, false), each(1, 2))
  tab = open_on_phone(390, 750)
  tab.tap("Start climbing")
  if is_wall_first { tab.finger_down(wall, 5.0, 300.0) }
  put_second_finger_on(tab, "Whole wall")
  if not is_wall_first { tab.finger_down(wall, 5.0, 300.0) }
  tab.finger_move(wall, 150.0, 200.0)
  for finger in [first_to_lift, 3 - first_to_lift] { tab.finger_up(finger: finger) }
  wait(250ms)
  expect is_on(tab, "Whole wall")
}

test "a finger that slides from one button to another, or is interrupted, presses neither" {
  set_time_limit(120s)
  tab = open_on_phone(390, 750)
  tab.tap("Start climbing")
  tab.finger_down(wall, 5.0, 300.0)
  put_second_finger_on(tab, "Whole wall")
  if each(true, false) {
    tab.finger_move("Pause", 20.0, 20.0, finger: 2)
    tab.finger_up(finger: 2)
  } else {
    tab.cancel_touch()
  }

  wait(250ms)
  expect not is_on(tab, "Whole wall") and not tab.is_visible("Resume")
}

test "a pinch that begins and ends on a button doesn't press it" {
  set_time_limit(120s)
  tab = open_on_phone(390, 750)
  tab.finger_down("Start climbing", 40.0, 24.0)
  put_second_finger_on(tab, "Start climbing")
  tab.finger_move("Start climbing", 120.0, 24.0, finger: 2)
  tab.finger_up(finger: 2)
  tab.finger_up()
  wait(250ms)
  expect tab.is_visible("Start climbing")
}
