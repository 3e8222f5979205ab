import test_tabs { BrowserTab, css, wait }
import ./playing {
  is_blue, open_game, open_with_season, pot_button, pots_on_offer, season_offer, season_text, shows,
}

with test_tabs

const pots_across = [140, 380, 620, 860]

const line_ups = [
  "You, Runner bean, Bindweed, Black-eyed Susan",
  "Black-eyed Susan, You, Runner bean, Bindweed",
  "Bindweed, Black-eyed Susan, You, Runner bean",
  "Runner bean, Bindweed, Black-eyed Susan, You",
]

// The row, the sentence, the mark and the seedling all show this pot, and the race is waiting.
fn expect_chosen(tab: BrowserTab, number: Int) {
  wait(250ms)
  expect tab.texts(css(".line-up b")).join(", ") == line_ups[number - 1]
  expect tab.texts(css(".lead b")) == ["{["left", "second", "third", "right"][number - 1]} pot"]
  for index, x in pots_across {
    is_chosen = index + 1 == number
    expect tab.attribute(pot_button(index + 1), "aria-pressed") == "{is_chosen}"
    expect shows(tab, x + 70, 1178, is_blue) == is_chosen
    expect shows(tab, x, 1160, is_blue) == is_chosen
  }

  expect tab.is_visible("Start the race")
}

// Call this as a race starts.
fn expect_climbing_from(tab: BrowserTab, number: Int) {
  tab.press("z")
  wait(250ms)
  for index, x in pots_across { expect shows(tab, x, 1155, is_blue) == (index + 1 == number) }
}

test "each race shows its wall and its pots, and marks the player's on the wall" {
  set_time_limit(120s)
  (round, wall, pot) = each((0, 98, "left"), (1, 99, "second"), (2, 1, "third"), (3, 2, "right"))
  tab = open_with_season(98, "keen", ["1 2 3 4"; 3][..round])
  tab.click("Continue season")
  expect_chosen(tab, round + 1)
  expect tab.texts(css("h1")) == ["Race {round + 1} of 4"]
  expect tab.texts(css(".lead"))
    == ["Wall {wall}, against keen rivals. You start from the {pot} pot."]

  tab.click("Start the race")
  expect_climbing_from(tab, round + 1)
  expect tab.texts(css("h1")) == ["Wall {wall}"]
}

test "a race opens with the leftmost pot that the player hasn't had" {
  tab = open_with_season(1, "keen", ["1 2 3 4"; 2], pots: "second left right third")
  tab.click("Continue season")
  expect tab.texts(css(".lead b")) == ["third pot"]
  tab.click("Not now")
  tab.store(:local, "season", season_text(1, "keen", ["1 2 3 4"], pots: "right second third left"))
  tab.click("Continue season")
  expect tab.texts(css(".lead b")) == ["left pot"]
}

test "the screen follows each choice of pot, and the race starts from the last" {
  set_time_limit(120s)
  tab = open_game()
  tab.click("Start a season")
  expect_chosen(tab, 1)
  for number in [3, 4, 4, 1, 2] {
    tab.click(pot_button(number))
    expect_chosen(tab, number)
  }

  tab.click("Start the race")
  expect_climbing_from(tab, 2)
}

test "the keyboard chooses a pot too, by an arrow or on its button, and doesn't start the race" {
  set_time_limit(120s)
  tab = open_game()
  tab.click("Start a season")
  tab.click(pot_button(3))
  expect_chosen(tab, 3)
  match each("right", "enter", "space") {
    "right" => tab.press("right")
    key => {
      tab.press("tab")
      tab.press(key)
    }
  }

  expect_chosen(tab, 4)
}

test "the arrows pass over used pots and go round, and one press still starts the race" {
  set_time_limit(120s)
  tab = open_with_season(1, "gentle", ["1 2 3 4"], pots: "third second left right")
  tab.click("Continue season")
  for (key, number) in [("right", 2), ("right", 4), ("right", 1), ("left", 4), ("up", 4)] {
    tab.press(key)
    expect_chosen(tab, number)
  }

  tab.key_down("left")
  tab.key_repeat("left")
  tab.key_up("left")
  expect_chosen(tab, 2)

  // Once the race has begun, an arrow only steers.
  tab.press("enter")
  tab.press("right")
  expect tab.is_visible("Pause")
  expect_climbing_from(tab, 2)
}

test "a pot that the player has had can't be chosen again, and the screen says so" {
  set_time_limit(120s)
  hint = css(".pot-choice p")
  tab = open_with_season(1, "keen", ["1 2 3 4"; 2], pots: "third left second right")
  tab.click("Continue season")
  expect pots_on_offer(tab) == [2, 4]
  expect tab.texts(css(".line-up :disabled small")) == ["Used", "Used"]
  expect tab.texts(hint) == ["Click or tap a pot to choose it, or press ← or →. You get each once."]

  tab.click("Not now")
  tab.store(
    :local,
    "season",
    season_text(1, "keen", ["1 2 3 4"; 3], pots: "third left right second"),
  )
  tab.click("Continue season")
  tab.press("right")
  expect pots_on_offer(tab) == [2] and tab.texts(css(".lead b")) == ["second pot"]
  expect tab.texts(hint) == ["This is the only pot that you haven't had."]
}

test "starting again keeps the choice of pot, but leaving forgets it, and single races ignore it" {
  set_time_limit(180s)
  tab = open_game()
  tab.click("Start a season")
  tab.click(pot_button(3))
  tab.click("Start the race")
  tab.press("z")
  wait(10s)
  tab.press("z")
  tab.press("p")
  tab.click("Start again")
  expect_chosen(tab, 3)
  expect pots_on_offer(tab) == [1, 2, 3, 4]

  tab.click("Not now")
  tab.click("Start climbing")
  expect_climbing_from(tab, 1)
  tab.press("p")
  tab.click("Leave the race")
  expect season_offer(tab) == "Gentle rivals. Race 1 of 4 is next, and you have 0 points."
  tab.click("Continue season")
  expect_chosen(tab, 1)
}

test "a reload forgets the choice of pot, before the race or during it" {
  set_time_limit(120s)
  tab = open_with_season(1, "gentle", ["1 2 3 4"])
  tab.click("Continue season")
  tab.click(pot_button(4))
  if each(false, true) { tab.click("Start the race") }
  tab.reload()
  tab.click("Continue season")
  expect tab.texts(css(".lead b")) == ["second pot"] and pots_on_offer(tab) == [2, 3, 4]
}
