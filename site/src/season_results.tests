import test_tabs { BrowserTab, css, role, wait }
import ./playing {
  choose_contest, climb_straight_up, expect_whole_tables, is_blue, shows, open_game, open_on_phone,
  open_with_season, pot_button, pots_on_offer, race_straight_up, season_offer, season_text,
  table_rows,
}

with test_tabs

test "a season's first race ends as a single race does, and only a vine that arrived has the bonus" {
  set_time_limit(180s)
  tab = open_game()
  choose_contest(tab, 8, "Keen")
  tab.click("Start a season")
  race_straight_up(tab)
  expect tab.texts(css("tbody td:nth-child(2)"))[..4] == ["49.3 s", "66.0 s", "73.7 s", "99% up"]
  expect table_rows(tab) == [
    "1. Runner bean 5 – – – 5",
    "2. Bindweed 5* – – – 5",
    "3. Black-eyed Susan 2 – – – 2",
    "4. You 1 – – – 1",
  ]

  expect not tab.is_visible("Race again") and tab.count(role(:alert), showing: "count") == 0
  tab.click("Next race")
  expect tab.texts(css(".lead")) == ["Wall 9, against keen rivals. You start from the second pot."]
}

test "a season outlasts a reload, a race that's left and a single race, and sets no best time" {
  set_time_limit(300s)
  tab = open_game()
  tab.click("Start a season")
  race_straight_up(tab)
  expect tab.texts(css("tbody tr"))[0].starts_with("1. You 41.3 s")
  expect tab.texts(css("tbody tr"))[1].starts_with("2. Black-eyed Susan 41.6 s 19 s")
  expect table_rows(tab) == [
    "1. You 5 – – – 5",
    "2. Black-eyed Susan 5* – – – 5",
    "3. Runner bean 2 – – – 2",
    "4. Bindweed 1 – – – 1",
  ]

  tab.reload()
  expect season_offer(tab) == "Gentle rivals. Race 2 of 4 is next, and you have 5 points."
  expect tab.texts(css(".record")) == ["You have no time here against gentle rivals yet."]
  kept = tab.stored(:local, "season")

  tab.click("Continue season")
  tab.click("Start the race")
  tab.press("z")
  wait(10s)
  tab.press("p")
  tab.click("Leave the race")
  tab.click("Ruthless")
  choose_contest(tab, 50, "Start climbing")
  wait(250ms)
  expect tab.texts(css("h1")) == ["Wall 50"] and shows(tab, 140, 1155, is_blue)
  climb_straight_up(tab)
  expect tab.is_visible("Race again") and table_rows(tab).is_empty()
  tab.click("Change rivals")
  expect tab.stored(:local, "season") == kept

  tab.click("Continue season")
  expect tab.texts(css(".lead"))
    == ["Wall 2, against gentle rivals. You start from the second pot."]
  race_straight_up(tab)
  expect table_rows(tab) == [
    "1. You 5 5 – – 10",
    "2. Runner bean 2 5* – – 7",
    "3. Black-eyed Susan 5* 1 – – 6",
    "4. Bindweed 1 2 – – 3",
  ]
}

test "a season keeps its own wall and rivals, and leaves the first screen's choices alone" {
  set_time_limit(180s)
  tab = open_game()
  for button in ["Start a season", "Not now"] { tab.click(button) }
  choose_contest(tab, 7, "Ruthless")
  tab.click("Continue season")
  race_straight_up(tab)
  expect tab.texts(css("tbody tr"))[0].starts_with("1. You 41.3 s")
  tab.click("Not now")
  expect tab.is_visible("Wall 7") and tab.attribute("Ruthless", "aria-pressed") == "true"
  expect season_offer(tab) == "Gentle rivals. Race 2 of 4 is next, and you have 5 points."
}

// Each row of the race's results, as in "1. You 41.3 s".
fn finishes(tab: BrowserTab) -> List<Text> {
  times = tab.texts(css("tbody td:nth-child(2)"))
  names = tab.texts(css("tbody b"))
  [0, 1, 2, 3].map(row => "{names[row]} {times[row]}")
}

test "races are run from the pots that were chosen, and each uses up its own" {
  set_time_limit(300s)
  tab = open_game()
  tab.click("Start a season")
  tab.click(pot_button(2))
  race_straight_up(tab)
  expect finishes(tab) == [
    "1. Bindweed 41.5 s",
    "2. You 43.7 s",
    "3. Black-eyed Susan 53.7 s",
    "4. Runner bean 68% up",
  ]
  expect table_rows(tab) == [
    "1. Bindweed 7* – – – 7",
    "2. You 3 – – – 3",
    "3. Black-eyed Susan 2 – – – 2",
    "4. Runner bean 1 – – – 1",
  ]

  tab.reload()
  tab.click("Continue season")
  expect tab.is_disabled(pot_button(2))
  tab.click(pot_button(1))
  expect tab.texts(css(".lead")) == ["Wall 2, against gentle rivals. You start from the left pot."]
  race_straight_up(tab)
  expect finishes(tab) == [
    "1. You 40.5 s",
    "2. Black-eyed Susan 52.2 s",
    "3. Bindweed 52.4 s",
    "4. Runner bean 58.9 s",
  ]
  expect table_rows(tab) == [
    "1. Bindweed 7* 4* – – 11",
    "2. You 3 5 – – 8",
    "3. Black-eyed Susan 2 3 – – 5",
    "4. Runner bean 1 1 – – 2",
  ]

  tab.click("Next race")
  expect tab.texts(css(".lead b")) == ["third pot"]
}

test "wall 36 ends as it always has from the second pot, for a player who doesn't let go" {
  set_time_limit(180s)
  tab = open_with_season(36, "gentle", [])
  tab.click("Continue season")
  tab.click(pot_button(2))
  race_straight_up(tab)
  expect finishes(tab) == [
    "1. You 41.3 s",
    "2. Black-eyed Susan 48.3 s",
    "3. Bindweed 50.5 s",
    "4. Runner bean 54.6 s",
  ]
  expect table_rows(tab).has("2. Runner bean 3* – – – 3")
}

test "a season in which no pot is chosen goes from left to right" {
  set_time_limit(10m)
  tab = open_game()
  tab.click("Start a season")
  for pot in ["left", "second", "third", "right"] {
    expect tab.texts(css(".lead b")) == ["{pot} pot"]
    race_straight_up(tab)
    if pot != "right" { tab.click("Next race") }
  }

  expect tab.texts(css(".season-table b"))
    == ["1. Runner bean", "2. You", "3. Black-eyed Susan", "4. Bindweed"]
  expect tab.texts(css(".season-table strong")) == ["17", "13", "12", "10"]
}

test "a season that was saved before pots could be chosen carries on, without its left pot" {
  set_time_limit(180s)
  tab = open_with_season(1, "gentle", ["1 3 4 2+"])
  tab.click("Continue season")
  expect tab.texts(css("h1")) == ["Race 2 of 4"] and tab.texts(css(".lead b")) == ["second pot"]
  expect tab.is_disabled(pot_button(1))
  tab.click(pot_button(4))
  race_straight_up(tab)
  expect finishes(tab) == [
    "1. Black-eyed Susan 46.9 s",
    "2. Runner bean 52.4 s",
    "3. Bindweed 67.4 s",
    "4. You 62% up",
  ]
  expect table_rows(tab) == [
    "1. Black-eyed Susan 5* 5 – – 10",
    "2. Runner bean 2 5* – – 7",
    "3. You 5 1 – – 6",
    "4. Bindweed 1 2 – – 3",
  ]

  tab.reload()
  tab.click("Continue season")
  expect pots_on_offer(tab) == [2, 3]
}

test "leaving after arriving, but before the race has ended, scores nothing" {
  set_time_limit(180s)
  tab = open_game()
  tab.click("Start a season")
  tab.click("Start the race")
  tab.key_down("up")
  wait(42s)
  expect tab.texts(css(".advice")) == ["You're in the sun patch!"]
  tab.reload()
  expect season_offer(tab) == "Gentle rivals. Race 1 of 4 is next, and you have 0 points."
}

// Holding ↑ on wall 2 from the right pot, you're last. Black-eyed Susan wins, and the bean is
// second with the bonus.
fn finish_season(tab: BrowserTab, earlier: [Str]) {
  tab.store(:local, "season", season_text(98, "gentle", earlier))
  tab.click("Continue season")
  race_straight_up(tab)
}

fn best_season(tab: BrowserTab) -> List<Text> { tab.texts(css(".season-offer .record")) }

test "the champion is named, and the best total and the star are kept for that grade" {
  set_time_limit(300s)
  tab = open_game()
  tab.click("Keen")
  finish_season(tab, ["1 2 3+ 4", "2+ 3 4 1", "2+ 1 3 4"])
  expect tab.texts(css("h1")) == ["You're the champion!"]
  expect tab.texts(css(".ceremony p")) == ["16 points in a gentle season"]
  expect table_rows(tab) == [
    "1. You 5 5* 5* 1 16",
    "2. Runner bean 3 2 5 5* 15",
    "3. Black-eyed Susan 1 5 1 5 12",
    "4. Bindweed 4* 1 2 2 9",
  ]

  expect tab.count(css(".petals .glory")) == tab.count(css(".petals i")) > 0
  expect not tab.is_visible("Next race") and not tab.is_visible("Race again")
  tab.click("Back to the start")
  expect tab.is_visible("Start a season") and tab.count(css(".petals i")) == 0
  expect best_season(tab).is_empty()
  tab.click("Gentle")
  expect best_season(tab) == ["★ Champion. Your best season against gentle rivals is 16 points."]

  finish_season(tab, ["2+ 1 3 4", "1+ 2 3 4", "3+ 1 2 4"])
  expect tab.texts(css("h1")) == ["Runner bean is the champion"]
  expect table_rows(tab)[..2] == ["1. Runner bean 5 3 5 5* 18", "2. You 5* 7* 4* 1 17"]

  // A later season that can't be read takes no record with it.
  tab.store(:local, "season", "weeds")
  tab.reload()
  expect best_season(tab) == ["★ Champion. Your best season against gentle rivals is 17 points."]
}

test "joint champions are all named, and it all fits a phone" {
  set_time_limit(300s)
  tab = open_game()
  finish_season(tab, ["3+ 1 4 2", "1 3 4 2+", "4 2 1 3"])
  expect tab.texts(css("h1")) == ["Runner bean and Black-eyed Susan are joint champions!"]
  for (width, height) in [(320, 568), (360, 700), (667, 320)] {
    tab.resize(width, height)
    expect not tab.overflows_horizontally(css("html, .panel, .placings, .ceremony"))
  }

  tab.click("Back to the start")
  expect best_season(tab) == ["Your best season against gentle rivals is 11 points."]
}

test "a season's results and its table show whole on a touch screen" {
  set_time_limit(300s)
  tab = open_on_phone(360, 640)
  tab.tap("Start a season")
  race_straight_up(tab)
  expect tab.texts(css("tbody td:nth-child(4)"))[..4] == ["0 s", "1 s", "22 s", "57 s"]
  expect tab.texts(css(".season-table strong")) == ["5", "5", "2", "1"]
  expect_whole_tables(tab, 360, 640)
}

test "a season can be played when nothing can be saved" {
  set_time_limit(180s)
  tab = open_game()
  tab.set_storage_full(true)
  tab.click("Start a season")
  race_straight_up(tab)
  expect table_rows(tab)[0] == "1. You 5 – – – 5"
  tab.click("Next race")
  expect tab.texts(css("h1")) == ["Race 2 of 4"]
}
