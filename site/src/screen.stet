// The screens that the game can be on, each with just what it needs to know.
import ./rules/season { Season }

// The first screen is `welcome`, and a season's race is `ready` while it waits for the player.
// Either `was_turned_back` if it's shown in place of a race that could no longer have counted.
// A season that's here is as it stood before the race, and a single race has none.
pub type Screen =
  | welcome(was_turned_back: Bool)
  | ready(season: Season, was_turned_back: Bool)
  | racing(season: Season?)
  | paused(season: Season?)
  | finished(Ending)

// What came of a race. A season that's here is as it stands afterward. In the last two cases the
// race didn't count, because another tab got in first.
pub type Ending =
  | single_race
  | scored(Season)
  | season_over(Season)
  | already_scored(Season)
  | season_gone

// The panel that's shown, by its class in style.css. A pause only puts a dialog over it.
pub fn Screen.panel(self) -> Literal {
  match self {
    :welcome(_) => "welcome"
    :ready(_, _) => "before-race"
    :racing(_) | :paused(_) => "racing"
    :finished(:single_race) => "single-results"
    :finished(_) => "season-results"
  }
}
