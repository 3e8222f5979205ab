// The panel before each race of a season, where the player chooses a pot.
import icons { Icon }
import widgets/list_keys { Move }
import ./game
import ./rules/pots { Pot, round_count }
import ./rules/season { Season }
import ./rules/species { player }
import ./words

// This passes over the pots that the player has had, and goes round at the ends.
pub fn move_choice(season: Season, move: Move) {
  from = Int(game.race.players_pot)
  to = list_keys.item_after(move, from, Pot.all.size, :wrap, at => season.can_choose(Pot.all[at]))
  game.choose_pot(Pot.all[to else from])
}

pub view BeforeRace(season: Season, was_turned_back: Bool) {
  <h1>{words.race_title(season)}</h1>
  if was_turned_back {
    <p class="notice" role="alert">"Another tab has already scored that race."</p>
  }
  <p class="lead" aria-live="polite">
    "Wall {season.wall()}, against {season.skill.name} rivals. You start from the "
    <b class="glory">"{game.race.pot(player).label} pot"</b> "."
  </p>
  <PotChoice season={season}/>
  <div class="actions">
    <button class="primary large" autofocus on.click={game.start_season_race(season)}>
      "Start the race"
    </button>
    <button class="large" on.click={game.leave()}>"Not now"</button>
  </div>
  <p class="footnote">
    "Places score 5, 3, 2 and 1. Of the vines that arrive, the one with the most Shading gets 2 more."
  </p>
}

view PotChoice(season: Season) {
  live line_up = pots.line_up(game.race.players_pot)

  <section class="pot-choice">
    <div class="line-up" role="group" aria-label="The pots, from the left">
      for pot in Pot.all {
        species = @line_up[Int(pot)]
        <button
          class="plain {species.name}"
          aria-label="The {pot.label} pot: {words.name(species)}"
          aria-pressed={species == player}
          disabled={not season.can_choose(pot)}
          on.click={game.choose_pot(pot)}
        >
          if season.can_choose(pot) {
            <Icon name={icons.sprout}/>
          } else {
            <small><Icon name={icons.lock}/>"Used"</small>
          }
          <b>{words.name(species)}</b>
        </button>
      }
    </div>
    <p class="hint">
      if season.round() == round_count - 1 {
        "This is the only pot that you haven't had."
      } else {
        "Click or tap a pot to choose it" <span class="wide-only">", or press ← or →"</span>
        ". You get each once."
      }
    </p>
  </section>
}
