import test_tabs { css, role, wait }
import ./playing {
  choose_contest, open_game, open_with_season, point_to, start_race, wait_for_results,
}

with test_tabs

test "the panel shows what a seedling earns, spends and saves while it circles" {
  set_time_limit(120s)
  tab = start_race()
  tab.press("space")
  wait(10s)

  // Two seed leaves span 8 or 9 lanes. Each lane has 5 rays that are worth 12, 60 times a second,
  // and 400 of light make a unit. Circling spends one unit in each tick.
  expect tab.texts(css(".growth b"))[0] is "72 units a second" | "81 units a second"
  [earned, spent, saved] = tab.texts(css(".growth dd")).filter_map(text => text.to_int()) else {
    panic("there are three figures")
  }

  expect 720 <= earned <= 810 and 585 <= spent <= 600 and saved == earned - spent
  expect tab.texts(role(:timer)) == ["Sunset in 70 s"]
}

test "a player who stays in the pot is last, and is told what to do" {
  tab = start_race()
  expect tab.texts(css(".advice")) == ["Put your circle's edge on a cane or a string."]
  tab.press("space")
  wait(3s)
  expect tab.texts(css(".advice"))
    == ["Your sweep touches nothing. Lean it, widen it or narrow it."]
  expect tab.texts(css(".standings b"))[3] == "You"
}

test "the standings are in order of height" {
  set_time_limit(120s)
  tab = start_race()
  point_to(tab, 600, 400)
  wait(12s)
  heights = [1, 2, 3, 4].filter_map(place => {
    tab.attribute(css(".standings li:nth-child({place}) progress"), "value")?.to_int()
  })

  expect heights == heights.sorted().reversed() and heights[0] > heights[3]
}

test "the standings hold steady while a rival twines along the top strings to the patch" {
  set_time_limit(180s)
  tab = open_game()
  choose_contest(tab, 8, "Keen")
  tab.click("Start climbing")
  tab.key_down("up")
  wait(63.75s)
  for _ in 0..9 {
    expect tab.texts(css(".standings b")) == ["Runner bean", "Bindweed", "You", "Black-eyed Susan"]
    wait(250ms)
  }

  wait_for_results(tab)
  expect tab.texts(css("tbody b"))
    == ["1. Runner bean", "2. Bindweed", "3. Black-eyed Susan", "4. You"]
  expect tab.texts(css("tbody td:nth-child(2)")) == ["49.3 s", "66.0 s", "73.7 s", "99% up"]

  // The bindweed shades for 3 s more after it has arrived, which doesn't count.
  shading = tab.texts(css("tbody td:nth-child(3)"))
  expect (shading[1], shading[3]) == ("14 s", "43 s")
}

test "a season's race shows each vine's Shading so far, which stops when the vine arrives" {
  set_time_limit(180s)
  tab = open_with_season(8, "keen", [])
  tab.click("Continue season")
  tab.click("Start the race")
  tab.key_down("up")
  expect tab.texts(css(".standings small")) == ["Shading 0 s"; 4]

  // The bindweed arrives at 66 s, and goes on casting shade.
  wait(67s)
  expect tab.texts(css(".standings .bindweed small")) == ["Shading 14 s"]
  wait(12.75s)
  so_far = tab.texts(css(".standings small"))
  expect (so_far[1], so_far[3]) == ("Shading 14 s", "Shading 43 s")
  wait_for_results(tab)
  expect so_far == tab.texts(css("tbody td:nth-child(3)"))[..4].map(shown => "Shading {shown}")
}

test "a single race doesn't show Shading until its results" {
  tab = start_race()
  expect tab.count(css(".standings li")) == 4 and tab.count(css(".standings small")) == 0
}

test "the top of the first cane is 9% of the way up" {
  set_time_limit(120s)
  tab = start_race()
  point_to(tab, -100, 1160)
  wait(6s)
  expect tab.attribute(css(".standings .glory progress"), "value") == "9"
}

test "nothing grows while the race is paused" {
  set_time_limit(120s)
  tab = start_race()
  wait(1s)
  tab.click("Pause")
  before = tab.texts(css(".growth dd"))
  wait(3s)
  expect tab.texts(css(".growth dd")) == before
  tab.press("escape")
  wait(1s)
  expect tab.texts(role(:timer)) == ["Sunset in 78 s"]
}

test "going to another tab pauses the race" {
  tab = start_race()
  expect not tab.is_visible("Resume")
  tab.hide()
  tab.show()
  expect tab.is_visible("Resume")
}

test "a paused race can be started again, or left" {
  tab = start_race()
  wait(2s)
  tab.press("p")
  tab.click("Start again")
  expect tab.texts(css(".growth dd")) == ["0", "0", "0"]
  tab.press("p")
  tab.click("Leave the race")
  expect tab.is_visible("Start climbing")
}

test "the whole wall stays on from one race to the next, until a reload" {
  set_time_limit(120s)
  tab = open_game()
  for button in ["Start climbing", "Whole wall", "Pause", "Leave the race"] { tab.click(button) }
  for button in ["Start a season", "Start the race"] { tab.click(button) }
  expect tab.attribute("Whole wall", "aria-pressed") == "true"
  tab.reload()
  tab.click("Start climbing")
  expect tab.attribute("Whole wall", "aria-pressed") == "false"
}
