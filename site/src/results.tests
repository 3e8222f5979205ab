import test_tabs { TestColor, becomes_true, css, role, wait }
import ./playing {
  choose_contest, climb_straight_up, expect_whole_tables, is_blue, open_game, open_on_phone, shows,
  start_race, wait_for_results,
}
import ./rules/driving { filmed_race }
import ./rules/rival { Skill }

with test_tabs

test "the results are those of the race that was played, against the rivals that were chosen" {
  set_time_limit(180s)
  (wall, skill, verdict) =
    each((1, Skill.gentle, "The sun patch is yours!"), (4, Skill.ruthless, "You came second"))
  tab = open_game()
  choose_contest(tab, wall, skill.label)
  tab.click("Start climbing")
  climb_straight_up(tab)
  expect tab.texts(css("h1")) == [verdict]

  (race, film) = filmed_race(wall, skill)
  rows = tab.texts(css("tbody tr"))
  expect rows.size == 4
  for index, species in race.arrivals.keys() {
    name = if species == :glory { "You" } else { species.label }
    seconds = (F64(race.arrivals.values()[index]) / 60.0).to_fixed(1)
    shade = "{(film.ticks_shading(species) + 30) / 60} s {(film.ticks_shaded(species) + 30) / 60} s"
    expect rows[index] == "{index + 1}. {name} {seconds} s {shade}"
  }

  ledger = race.vines[0].ledger
  (earned, spent) = ((ledger.light / 400).with_commas(), ledger.spent.with_commas())
  expect tab.texts(css(".summary"))
    == ["Your leaves earned {earned} units of growth, and you spent {spent}."]
}

test "the first race in README.md goes as it says" {
  set_time_limit(180s)
  tab = open_game()
  tab.press("enter")
  wait(each(250ms, 3s))
  climb_straight_up(tab)
  expect tab.texts(css("h1")) == ["The sun patch is yours!"]
  expect tab.texts(css("tbody tr"))[0].starts_with("1. You 41.3 s")
}

test "racing again is on the same wall, and the same steering gives the same results" {
  set_time_limit(300s)
  tab = open_game()
  choose_contest(tab, 2, "Ruthless")
  for button in ["Start climbing", "Race again"] {
    tab.click(button)
    expect tab.texts(css("h1")) == ["Wall 2"]
    climb_straight_up(tab)
    expect tab.texts(css("h1")) == ["You came third"]
    expect tab.texts(css("tbody tr")) == [
      "1. Bindweed 40.1 s 20 s 3 s",
      "2. Runner bean 43.5 s 24 s 0 s",
      "3. You 60.4 s 0 s 35 s",
      "4. Black-eyed Susan 69.8 s 3 s 50 s",
    ]
  }
}

test "coming last sets a time with no star, and changing rivals starts from the same choices" {
  set_time_limit(180s)
  tab = open_game()
  choose_contest(tab, 6, "Ruthless")
  tab.click("Start climbing")
  climb_straight_up(tab)
  expect tab.texts(css("h1")) == ["You came last"]
  expect tab.texts(css("tbody tr"))[3] == "4. You 53.9 s 1 s 20 s"
  expect tab.texts(css(".record")) == ["Your best here against ruthless rivals is 53.9 s."]
  tab.click("Change rivals")
  expect tab.is_visible("Start climbing") and tab.is_visible("Wall 6")
  expect tab.attribute("Ruthless", "aria-pressed") == "true"
}

test "rivals shaded for much of the day go on climbing, and their rows show whole on a touch screen" {
  set_time_limit(300s)
  tab = open_on_phone(320, 568)
  choose_contest(tab, 14, "Ruthless")
  tab.click("Start climbing")
  climb_straight_up(tab)
  expect tab.texts(css("tr")) == [
    "Vine Finish Shading Shaded",
    "1. Black-eyed Susan 39.0 s 13 s 0 s",
    "2. You 45.4 s 13 s 9 s",
    "3. Bindweed 72.3 s 0 s 38 s",
    "4. Runner bean 84% up 4 s 57 s",
  ]

  for (width, height) in [(844, 390), (667, 320), (820, 1180), (360, 640), (320, 568)] {
    expect_whole_tables(tab, width, height)
  }
}

test "a vine that never leaves its pot sees the sun set, and can race again" {
  set_time_limit(180s)
  tab = start_race()
  tab.press("space")
  wait_for_results(tab)
  tab.press("space")
  expect tab.texts(css("h1")) == ["The sun set on you"]
  expect tab.texts(css("tbody tr"))[3].starts_with("4. You 0% up")

  // It spent one unit in each of the day's 4,800 ticks at most, and earned more.
  expect tab.has_text(css(".summary"), "you spent 4,")
  tab.click("Race again")
  wait(1s)
  expect tab.texts(role(:timer)) == ["Sunset in 79 s"]
}

fn is_sunny(color: TestColor) -> Bool { color.r > 240 and color.g > 220 }

test "the time-lapse plays the race again, and can be stopped, wound and saved" {
  set_time_limit(180s)
  tab = start_race()
  climb_straight_up(tab)
  tab.click("Stop the time-lapse")
  stopped_at = tab.texts(role(:timer))
  wait(1s)
  expect tab.texts(role(:timer)) == stopped_at

  // The winner's great flower is only there at the end, and the patch starts on the right.
  (race, _) = filmed_race(1, :gentle)
  crown = race.vines[0].shoot.stem_end
  (x, y) = (crown.x.to_int_clamped() - 14, crown.y.to_int_clamped())
  tab.type("Moment in the race", "0")
  wait(250ms)
  expect not shows(tab, x, y, is_blue) and shows(tab, 780, 45, is_sunny)

  tab.click("Play the time-lapse")
  wait(2s)
  expect tab.texts(role(:timer)) == ["14.0 s"]
  wait(12s)
  expect tab.texts(role(:timer)) == ["{(F64(race.tick) / 60.0).to_fixed(1)} s"]
  expect shows(tab, x, y, is_blue) and not shows(tab, 780, 45, is_sunny)

  tab.click("Save picture")
  expect becomes_true(5s, () => tab.downloads().size == 1)
  expect tab.downloads()[0].body[1..4] == "PNG".bytes

  tab.click("Play the time-lapse")
  expect tab.texts(role(:timer)) == ["0.0 s"]
}
