import test_tabs { css, open_blank_tab, role, wait }
import ./playing { open_game, open_with_season, season_offer, season_text }

with test_tabs

test "a season starts on the chosen wall, against the chosen rivals, and waits for the player" {
  tab = open_game()
  tab.click("Previous wall")
  tab.click("Keen")
  tab.click("Start a season")
  wait(5s)
  expect tab.texts(css("h1")) == ["Race 1 of 4"]
  expect tab.texts(css(".lead")) == ["Wall 99, against keen rivals. You start from the left pot."]

  tab.click("Start the race")
  expect tab.texts(role(:timer)) == ["Sunset in 80 s"]
  tab.reload()
  expect season_offer(tab) == "Keen rivals. Race 1 of 4 is next, and you have 0 points."
  expect not tab.is_visible("Start a season")
}

test "starting again, leaving or reloading scores nothing, and the season waits at that race" {
  set_time_limit(120s)
  tab = open_with_season(1, "gentle", ["4 1 2+ 3"])
  tab.click("Continue season")
  tab.click("Start the race")
  wait(3s)
  tab.press("p")
  match each("again", "leave", "reload") {
    "again" => {
      tab.click("Start again")
      expect tab.texts(css("h1")) == ["Race 2 of 4"]
      tab.click("Not now")
    }
    "leave" => tab.click("Leave the race")
    else => tab.reload()
  }

  expect season_offer(tab) == "Gentle rivals. Race 2 of 4 is next, and you have 1 point."
}

test "abandoning a season asks first" {
  tab = open_with_season(1, "ruthless", ["1+ 2 3 4", "2 1 3 4"])
  tab.click("Abandon season")
  tab.click("Keep it")
  expect season_offer(tab) == "Ruthless rivals. Race 3 of 4 is next, and you have 10 points."

  tab.click("Abandon season")
  tab.click("Abandon it")
  expect tab.is_visible("Start a season")
  tab.reload()
  expect tab.is_visible("Start a season") and not tab.is_visible("Continue season")
}

test "a saved season that can't be read is dropped, and the old times are kept" {
  set_time_limit(120s)
  tab = open_blank_tab()
  record = `{"wall":1,"skill":"gentle","ticks":2478,"is_won":true}`
  tab.store(
    :local,
    "progress",
    `{"contest":{"wall":1,"skill":"gentle"},"records":[` + record + "]}",
  )
  tab.store(
    :local,
    "season",
    each(
      "weeds",
      season_text(100, "keen", []),
      season_text(1, "kind", []),
      season_text(1, "keen", ["1 2 3"]),
      season_text(1, "keen", ["1 2 3 5"]),
      season_text(1, "keen", ["1 2 3 4"; 4]),
      season_text(1, "keen", ["1 2 3 4"; 5]),
      season_text(1, "keen", ["1 2 3 4"], pots: "third"),
      season_text(1, "keen", ["1 2 3 4"; 2], pots: "third third left right"),
      season_text(1, "keen", ["1 2 3 4"], pots: "urn second third right"),
    ),
  )

  tab.visit("/")
  tab.click("Start a season")
  tab.reload()
  expect season_offer(tab) == "Gentle rivals. Race 1 of 4 is next, and you have 0 points."
  expect tab.is_visible("★ Won. Your best here against gentle rivals is 41.3 s.")
}
