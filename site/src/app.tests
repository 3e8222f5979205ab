import test_tabs { BoundingBox, BrowserTab, TestColor, css, open_blank_tab, open_tab, wait }
import ./paint/camera { Camera }
import ./playing {
  climb_straight_up, expect_whole_tables, is_blue, open_game, open_on_phone, open_with_season,
  point_to, pot_button, season_text, shows, start_race,
}
import ./rules/vector { Vector }

with test_tabs

test "the first screen has blue sky over a brick wall" {
  tab = open_tab("/")
  wait(100ms)
  sky = tab.color_at(css("canvas"), 20.0, 5.0)
  brick = tab.color_at(css("canvas"), 20.0, 600.0)
  expect sky.b > sky.r + 40 and brick.r > brick.b + 40
}

fn is_shadow(color: TestColor) -> Bool { color.r < 165 and color.r > color.g }

test "the player's tip is drawn where it is" {
  tab = start_race()
  wait(250ms)

  // A quarter of a second earns about 20 units, which climb 5 of a cane.
  expect shows(tab, 140, 1155, is_blue) and not shows(tab, 380, 1155, is_blue)
}

test "shade is drawn on the side that's away from the sun" {
  set_time_limit(180s)

  // The vine stays on its first cane, at 140, and the sun is 21 degrees to the right after 50 s.
  tab = start_race()
  point_to(tab, 100, 1160)
  wait(50s)
  expect shows(tab, 85, 1165, is_shadow) and not shows(tab, 85, 1040, is_shadow)
}

// Whether there's a match, and each is wholly in the window and in the part of the panel that
// shows.
fn is_in_view(tab: BrowserTab, target: Str, window_height: Int) -> Bool {
  panel = tab.bounding_box(css(".panel"))
  (top, bottom) = (max(panel.y, 0.0), min(panel.y + panel.height, F64(window_height)))
  boxes = tab.bounding_boxes(target)
  not boxes.is_empty() and boxes.all(box => top <= box.y and box.y + box.height <= bottom)
}

test "the game fits a phone, upright or on its side" {
  (width, height) = each((360, 700), (800, 380))
  tab = open_game()
  tab.resize(width, height)
  tab.click("Start climbing")
  expect not tab.overflows_horizontally(css("html, .panel"))
  expect is_in_view(tab, "Let go", height)
  expect tab.bounding_box(css("canvas")).height >= 380.0
}

test "a season fits a phone, upright or on its side" {
  set_time_limit(120s)
  (width, height) = each((360, 700), (800, 380))
  tab = open_with_season(1, "ruthless", ["1 2 3 4"])
  tab.resize(width, height)
  if height > width { expect is_in_view(tab, "Continue season", height) }
  tab.click("Continue season")
  expect not tab.overflows_horizontally(css("html, .panel"))
  expect is_in_view(tab, "Start the race", height)
  tab.click("Start the race")
  expect not tab.overflows_horizontally(css("html, .panel"))
  expect is_in_view(tab, "Let go", height) and tab.bounding_box(css("canvas")).height >= 380.0
}

test "on a phone the pots are in view and large enough to tap, and stay put as they're chosen" {
  set_time_limit(120s)
  (width, height) = each((320, 568), (360, 640), (390, 800), (667, 320))
  tab = open_blank_tab()
  tab.add_touch_screen()
  tab.resize(width, height)
  tab.store(:local, "season", season_text(98, "ruthless", ["1 2 3 4"]))
  tab.visit("/")
  tab.set_frame_rate(4)
  tab.tap("Continue season")
  boxes = tab.bounding_boxes(css(".line-up button"))
  expect boxes.size == 4 and boxes.all(box => box.width >= 48.0 and box.height >= 48.0)
  for (number, pot) in [(3, "third"), (4, "right"), (2, "second")] {
    tab.tap(pot_button(number))
    expect tab.texts(css(".lead b")) == ["{pot} pot"]
    expect tab.bounding_boxes(css(".line-up button")) == boxes
    expect not tab.overflows_horizontally(css("html, .panel, .line-up button"))
    expect is_in_view(tab, css(".lead"), height) and is_in_view(tab, "Start the race", height)
  }
}

const short_phones = [(375, 553), (320, 568), (320, 480)]

// Without the wait, the page would drop this as the second half of a double tap.
fn tap_after_scrolling_down(tab: BrowserTab, button: Str) {
  tab.scroll_by(css(".panel"), 0.0, 2000.0)
  wait(750ms)
  tab.tap(button)
}

// All that's needed to start a season's race can be seen without scrolling.
fn expect_opens_in_view(tab: BrowserTab, height: Int) {
  expect is_in_view(tab, css("h1"), height) and is_in_view(tab, css(".lead"), height)
  expect is_in_view(tab, css(".line-up button"), height)
    and is_in_view(tab, "Start the race", height)
}

test "on a short phone, a new season opens with its heading, its pots and its button in view" {
  set_time_limit(120s)
  (width, height) = short_phones[each(0..3)]
  tab = open_on_phone(width, height)
  tap_after_scrolling_down(tab, "Start a season")
  expect tab.texts(css("h1")) == ["Race 1 of 4"]
  expect_opens_in_view(tab, height)
}

test "however it's reached, the screen before a race opens in view, and a race at its top" {
  set_time_limit(5m)
  (width, height) = short_phones[each(0..3)]
  tab = open_on_phone(width, height)

  // This has the longest sentence that there is.
  tab.store(:local, "season", season_text(97, "ruthless", ["1 2 3 4"]))
  tap_after_scrolling_down(tab, "Continue season")
  expect_opens_in_view(tab, height)

  tap_after_scrolling_down(tab, "Start the race")
  expect is_in_view(tab, css("h1"), height)
  tap_after_scrolling_down(tab, "Pause")
  tab.tap("Start again")
  expect_opens_in_view(tab, height)

  tab.tap("Start the race")
  climb_straight_up(tab)
  tap_after_scrolling_down(tab, "Next race")
  expect_opens_in_view(tab, height)

  // Another tab scores this race, and later ends the season.
  tab.store(:local, "season", season_text(97, "ruthless", ["1 2 3 4"; 3]))
  tap_after_scrolling_down(tab, "Start the race")
  expect_opens_in_view(tab, height)
  expect is_in_view(tab, css(".notice"), height)

  tab.store(:local, "season", "\{}")
  tap_after_scrolling_down(tab, "Start the race")
  expect is_in_view(tab, css(".notice"), height) and is_in_view(tab, "Start climbing", height)
}

test "the wall still shows on half of a phone's screen" {
  tab = open_game()
  tab.resize(412, 390)
  tab.click("Start climbing")
  expect tab.bounding_box(css("canvas")).width >= 200.0
}

// Whether the advice is over the player's tip, when that's at this point and the camera follows it.
fn is_under_advice(tab: BrowserTab, tip: Vector) -> Bool {
  canvas = tab.bounding_box(css("canvas"))
  pixel = Camera.close_up(Vector { x: canvas.width, y: canvas.height }, tip).to_screen(tip)
  BoundingBox {
    x: canvas.x + pixel.x - 3.0,
    y: canvas.y + pixel.y - 3.0,
    width: 6.0,
    height: 6.0,
  }.overlaps(tab.bounding_box(css(".advice")))
}

test "the advice doesn't hide the seedling on a small phone that's on its side" {
  tab = open_game()
  tab.resize(667, 320)
  tab.click("Start climbing")
  expect not is_under_advice(tab, Vector { x: 140.0, y: 1160.0 })
}

test "a window of any shape has room for the wall, and the advice never hides the player's tip" {
  set_time_limit(180s)
  height = each(300, 390, 519, 520, 640, 1100)
  tab = open_game()
  tab.click("Start climbing")

  // This brings up advice that's as long as any.
  tab.press("space")
  wait(1s)
  expect tab.has_text(css(".advice"), "Your sweep touches nothing")

  for width in [320, 412, 559, 560, 667, 819, 820, 1280] {
    tab.resize(width, height)
    canvas = tab.bounding_box(css("canvas"))
    expect canvas.width * canvas.height >= 0.3 * F64(width * height)
    for y in 60..=1160 by 100 {
      expect [40.0, 500.0, 960.0].all(x => not is_under_advice(tab, Vector { x, y: F64(y) }))
    }
  }
}

// These are on both sides of each width at which the layout changes. The first is what's left of
// 320 beside a scroll bar.
const widths = [303, 320, 340, 359, 360, 375, 390, 480, 559, 560, 667, 819, 820, 1280, 2560]

test "in any window, by touch or mouse, no table is cut off at the side" {
  set_time_limit(5m)
  tab = if each(true, false) { open_on_phone(320, 568) } else { open_game() }

  // These give the widest cells there are: a vine that's "% up", and points with a bonus.
  if each(true, false) {
    tab.store(:local, "season", season_text(98, "gentle", ["2+ 1+ 3+ 4+"; 3]))
    for button in ["Continue season", "Start the race"] { tab.click(button) }
  } else {
    tab.store(:local, "progress", `{"contest":{"wall":14,"skill":"ruthless"},"records":[]}`)
    tab.reload()
    tab.click("Start climbing")
  }

  climb_straight_up(tab)
  expect tab.has_text(css("table"), "% up")
  for width in widths {
    for height in [300, 640, 1180] { expect_whole_tables(tab, width, height) }
  }
}

test "nothing that someone does at random breaks the page" {
  set_time_limit(180s)
  open_game().run_random_steps(40)
}
