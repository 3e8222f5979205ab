import test_tabs { css, open_blank_tab, wait }
import ./playing { climb_straight_up, open_game }

with test_tabs

test "the wall and the rivals are remembered, and the walls go round" {
  tab = open_game()
  tab.click("Previous wall")
  tab.click("Keen")
  tab.reload()
  expect tab.is_visible("Wall 99") and tab.attribute("Keen", "aria-pressed") == "true"
  tab.click("Next wall")
  expect tab.is_visible("Wall 1")
}

test "a time is kept for its own wall and rivals, whatever another tab chooses meanwhile" {
  set_time_limit(180s)
  tab = open_game()
  tab.click("Next wall")
  tab.click("Start climbing")
  tab.store(:local, "progress", `{"contest":{"wall":7,"skill":"ruthless"},"records":[]}`)
  climb_straight_up(tab)

  // The same climb takes 41.3 s on the first wall.
  won = "★ Won. Your best here against gentle rivals is 40.5 s."
  expect tab.texts(css(".record")) == [won]
  tab.click("Next wall")
  expect tab.is_visible("Wall 3")
  expect tab.texts(css(".record")) == ["You have no time here against gentle rivals yet."]

  tab.click("Previous wall")
  tab.reload()
  expect tab.texts(css(".record")) == [won]
  tab.click("Keen")
  expect tab.texts(css(".record")) == ["You have no time here against keen rivals yet."]
}

test "a time is kept as soon as the player arrives, before there are any results" {
  set_time_limit(180s)
  tab = open_game()
  tab.click("Start climbing")
  tab.key_down("up")
  wait(10s)
  expect tab.texts(css(".advice")) == ["Slant across the rays to catch more of them."]
  wait(32s)
  expect tab.texts(css(".advice")) == ["You're in the sun patch!"]
  expect not tab.is_visible("Time-lapse")
  tab.reload()
  expect tab.texts(css(".record")) == ["★ Won. Your best here against gentle rivals is 41.3 s."]
}

test "the game starts afresh if what's saved makes no sense" {
  tab = open_blank_tab()
  tab.store(:local, "progress", each("weeds", `{"contest":{"wall":0}}`))
  tab.visit("/")
  expect tab.is_visible("Wall 1")
}

test "the game can be played when nothing can be saved" {
  set_time_limit(180s)
  tab = open_game()
  tab.set_storage_full(true)
  tab.click("Next wall")
  tab.click("Start climbing")
  climb_straight_up(tab)
  expect tab.texts(css("h1")) == ["The sun patch is yours!"]
}
