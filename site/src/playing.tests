// Helpers for the tests that play the game.
import test_tabs { BrowserTab, TestColor, becomes_true, css, open_blank_tab, open_tab }
import ./paint/camera { Camera }
import ./rules/vector { Vector }

// Four frames a second is the fewest at which the game keeps time.
pub fn open_game() -> BrowserTab {
  tab = open_tab("/")
  tab.set_frame_rate(4)
  tab
}

pub fn open_on_phone(width: Int, height: Int, browser: Str = "tab") -> BrowserTab {
  tab = open_blank_tab(browser: browser)
  tab.add_touch_screen()
  tab.resize(width, height, pixel_ratio: 2.0)
  tab.visit("/")
  tab.set_frame_rate(4)
  tab
}

// Call this on the first screen, while that's at wall 1.
pub fn choose_contest(tab: BrowserTab, wall: Int, rivals: Str) {
  for _ in 1..wall { tab.click("Next wall") }
  tab.click(rivals)
}

// The camera is kept still, so that a test can tell where everything is.
pub fn start_race() -> BrowserTab {
  tab = open_game()
  tab.click("Start climbing")
  tab.press("z")
  tab
}

pub fn pixel_of(tab: BrowserTab, x: Int, y: Int) -> Vector {
  box = tab.bounding_box(css("canvas"))
  Camera.whole_wall(Vector { x: box.width, y: box.height })
    .to_screen(Vector { x: F64(x), y: F64(y) })
}

pub fn point_to(tab: BrowserTab, x: Int, y: Int) {
  pixel = pixel_of(tab, x, y)
  tab.point_at(css("canvas"), pixel.x, pixel.y)
}

// Whether any pixel at or next to this point on the wall has such a color.
pub fn shows(tab: BrowserTab, x: Int, y: Int, is_wanted: fn(TestColor) -> Bool) -> Bool {
  pixel = pixel_of(tab, x, y)
  [(0.0, 0.0), (-1.0, 0.0), (1.0, 0.0), (0.0, -1.0), (0.0, 1.0)].any(((right, down)) => {
    is_wanted(tab.color_at(css("canvas"), pixel.x + right, pixel.y + down))
  })
}

pub fn is_white(color: TestColor) -> Bool { min(color.r, min(color.g, color.b)) > 205 }
pub fn is_blue(color: TestColor) -> Bool { color.b > color.r + 100 and color.b > color.g + 60 }

// The widest sweep, straight up, happens to beat gentle rivals on the first two walls.
pub fn climb_straight_up(tab: BrowserTab) {
  tab.key_down("up")
  wait_for_results(tab)
  tab.key_up("up")
}

pub fn wait_for_results(tab: BrowserTab) {
  expect becomes_true(90s, () => tab.is_visible("Time-lapse"))
}

// Nothing in the panel is cut off at the side, or has to be swiped into view.
pub fn expect_whole_tables(tab: BrowserTab, width: Int, height: Int) {
  tab.resize(width, height)
  expect not tab.overflows_horizontally(css("html, .panel, .panel :has(table), th, td"))
  panel = tab.bounding_box(css(".panel"))
  expect panel.x >= 0.0 and panel.x + panel.width <= F64(width)
  for cell in tab.bounding_boxes(css("th, td")) {
    expect panel.x <= cell.x and cell.x + cell.width <= panel.x + panel.width
  }
}

// A season as the browser keeps it. Each card has four places in the order of the species, and a
// "+" follows any that had the bonus, as in "1 2 3+ 4". With no `pots`, it's as it was saved before
// they could be chosen.
pub fn season_text(first_wall: Int, skill: Str, cards: [Str], pots: Str = "") -> Text {
  listed = cards.map(card => {
    scores =
      card.split(' ').list().map(word => "\{\"place\":{word[..1]},\"has_bonus\":{word.size > 1}}")
    "[{scores.join(",")}]"
  })

  order = if pots.is_empty() { "" } else { "\"pots\":[\"{pots.replace(" ", `","`)}\"]," }
  `{"season":{"id":"kept",`
    + order
    + "\"first_wall\":{first_wall},\"skill\":\"{skill}\",\"cards\":[{listed.join(",")}]}}"
}

pub fn open_with_season(first_wall: Int, skill: Str, cards: [Str], pots: Str = "") -> BrowserTab {
  tab = open_game()
  tab.store(:local, "season", season_text(first_wall, skill, cards, pots: pots))
  tab.reload()
  tab
}

// The pots are numbered from 1, on the left.
pub fn pot_button(number: Int) -> Text { css(".line-up button:nth-child({number})") }

pub fn pots_on_offer(tab: BrowserTab) -> List<Int> {
  [1, 2, 3, 4].filter(number => tab.is_enabled(pot_button(number)))
}

pub fn season_offer(tab: BrowserTab) -> Text { tab.texts(css(".season-offer p"))[0] }

pub fn table_rows(tab: BrowserTab) -> List<Text> { tab.texts(css(".season-table tbody tr")) }

pub fn race_straight_up(tab: BrowserTab) {
  tab.click("Start the race")
  climb_straight_up(tab)
}
