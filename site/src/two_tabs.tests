// A season that's open in two tabs. Where a test has just one, `store` stands for the other.
import test_tabs { BrowserTab, css }
import ./playing {
  climb_straight_up, open_game, open_with_season, pot_button, pots_on_offer, race_straight_up,
  season_offer, season_text, table_rows, wait_for_results,
}

with test_tabs

// The first tab starts a season, and both then wait at its first race.
fn two_tabs_at_race_1() -> (BrowserTab, BrowserTab) {
  first = open_game()
  first.click("Start a season")
  second = open_game()
  second.click("Continue season")
  (first, second)
}

fn leave_and_abandon(tab: BrowserTab) {
  for button in ["Not now", "Abandon season", "Abandon it"] { tab.click(button) }
}

fn season_after(races: Int) -> Text { season_text(1, "gentle", ["1 2 3 4"; 3][..races]) }

test "a race that another tab has scored doesn't start, and the season is shown as it stands" {
  set_time_limit(300s)
  (first, second) = two_tabs_at_race_1()
  race_straight_up(first)
  second.click("Start the race")
  expect second.texts(css("h1")) == ["Race 2 of 4"]
  expect second.texts(css(".notice")) == ["Another tab has already scored that race."]
  expect pots_on_offer(second) == [2, 3, 4] and second.texts(css(".lead b")) == ["second pot"]

  second.click("Start the race")
  expect second.texts(css("h1")) == ["Wall 2"] and not second.is_visible(css(".notice"))
}

test "a race doesn't start if another tab has abandoned its season, even for one just like it" {
  set_time_limit(120s)
  (first, second) = two_tabs_at_race_1()
  leave_and_abandon(first)
  if each(false, true) { first.click("Start a season") }
  second.click("Start the race")
  expect second.is_visible("Start climbing")
  expect second.texts(css(".notice")) == ["Another tab has finished or abandoned that season."]
}

test "whatever another tab has saved, a race starts just if the saved season is waiting at it" {
  set_time_limit(5m)
  round = each(0..4)
  tab = open_game()

  // Each of these has what's saved, and the round that this tab's season is then at.
  var meanwhile: List<(Text, Int?)> = [
    ("\{}", none),
    // An open tab keeps its season when the save can't be read, and its race then counts.
    ("weeds", some(round)),
    (season_after(round).replace("kept", "newer"), none),
  ]
  for later in round..4 { meanwhile.push((season_after(later), some(later))) }

  for (text, now) in meanwhile {
    tab.store(:local, "season", season_after(round))
    tab.reload()
    tab.click("Continue season")
    tab.click(pot_button(4))
    tab.store(:local, "season", text)
    tab.click("Start the race")
    expect tab.is_visible("Pause") == (now == round) and tab.stored(:local, "season") == text
    expect tab.is_visible(css(".notice")) == (now != round)
    if now is none { expect tab.is_visible("Start climbing") }
    if now is some(later) and later != round {
      expect tab.texts(css("h1")) == ["Race {later + 1} of 4"]
      expect tab.attribute(pot_button(later + 1), "aria-pressed") == "true"
    }
  }
}

test "the reason that a race didn't start stays while a pot is chosen, and goes with the screen" {
  set_time_limit(120s)
  tab = open_with_season(1, "gentle", [])
  tab.click("Continue season")
  tab.store(:local, "season", season_after(1))
  tab.click("Start the race")
  tab.click(pot_button(3))
  expect tab.is_visible(css(".notice"))
  for button in ["Not now", "Continue season"] {
    tab.click(button)
    expect not tab.is_visible(css(".notice"))
  }
}

test "the reason that a season is gone stays while a wall and rivals are chosen, until a race" {
  set_time_limit(120s)
  (first, second) = two_tabs_at_race_1()
  leave_and_abandon(second)
  for button in ["Start the race", "Next wall", "Keen"] {
    first.click(button)
    expect first.texts(css(".notice")) == ["Another tab has finished or abandoned that season."]
  }

  first.click("Start climbing")
  expect first.texts(css("h1")) == ["Wall 2"]
  for button in ["Pause", "Leave the race"] { first.click(button) }
  expect first.is_visible("Start climbing") and not first.is_visible(css(".notice"))
}

test "starting again shows the first screen, with no reason, if another tab abandoned the season" {
  set_time_limit(120s)
  has_another = each(false, true)
  (first, second) = two_tabs_at_race_1()
  for button in ["Start the race", "Pause"] { first.click(button) }
  leave_and_abandon(second)
  if has_another { second.click("Start a season") }
  first.click("Start again")
  expect first.is_visible("Start climbing") and not first.is_visible(css(".notice"))
  expect first.is_visible("Continue season") == has_another
  expect first.is_visible("Start a season") != has_another
}

test "starting again doesn't carry a choice to the next race, if another tab has scored this one" {
  set_time_limit(120s)
  tab = open_with_season(1, "gentle", [])
  tab.click("Continue season")
  tab.click(pot_button(3))
  tab.click("Start the race")
  pots = each("third second left right", "right second third left")
  tab.store(:local, "season", season_text(1, "gentle", ["1 2 3 4"], pots: pots))
  tab.press("p")
  tab.click("Start again")
  expect tab.texts(css("h1")) == ["Race 2 of 4"] and tab.texts(css(".lead b")) == ["left pot"]
}

// Both tabs are waiting at the same race, and run it at once. The second's vine stays in its pot,
// so that race lasts longer and would score less.
fn expect_only_first_scored(first: BrowserTab, second: BrowserTab) {
  for tab in [first, second] { tab.click("Start the race") }
  second.press("space")
  climb_straight_up(first)
  expect second.is_visible("Pause") and not first.is_visible(css(".notice"))
  (rows, kept) = (table_rows(first), first.stored(:local, "season"))

  wait_for_results(second)
  expect second.has_text(css(".notice"), "This race didn't count.")
  expect table_rows(second) == rows and table_rows(first) == rows
  expect second.stored(:local, "season") == kept
}

test "two tabs can both start race 1, and the season then has its points once" {
  set_time_limit(300s)
  (first, second) = two_tabs_at_race_1()
  expect_only_first_scored(first, second)
  expect table_rows(second)[0] == "1. You 5 – – – 5"
}

test "of two tabs that run a later race, only the first to finish scores it and uses up its pot" {
  set_time_limit(10m)
  first = open_with_season(1, "gentle", ["1 3 4 2+"])
  second = open_game()

  // The second tab takes the same pot as the first, or another.
  for (tab, number) in [(first, 2), (second, each(2, 4))] {
    tab.click("Continue season")
    tab.click(pot_button(number))
  }

  expect_only_first_scored(first, second)
  expect table_rows(second)[0] == "1. You 5 5 – – 10"
  second.click("Next race")
  expect second.texts(css("h1")) == ["Race 3 of 4"] and pots_on_offer(second) == [3, 4]
}

test "a last race sets no record if another tab has abandoned its season, or started another" {
  set_time_limit(300s)
  tab = open_with_season(1, "gentle", ["1 2 3 4"; 3])
  tab.click("Continue season")
  tab.click("Start the race")
  left = each("\{}", season_text(1, "gentle", ["1 2 3 4"; 3]).replace("kept", "newer"))
  tab.store(:local, "season", left)
  climb_straight_up(tab)
  expect tab.has_text(css(".notice"), "This race didn't count.")
  expect table_rows(tab).is_empty() and tab.stored(:local, "season") == left

  tab.click("Back to the start")
  expect tab.texts(css(".record")) == ["You have no time here against gentle rivals yet."]
}

test "a yes doesn't abandon a season that another tab started while the question was open" {
  tab = open_with_season(1, "ruthless", ["1 2 3 4"])
  tab.click("Abandon season")
  tab.store(:local, "season", season_text(5, "keen", []).replace("kept", "newer"))
  tab.click("Abandon it")
  expect season_offer(tab) == "Keen rivals. Race 1 of 4 is next, and you have 0 points."
}
