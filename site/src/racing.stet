// The panel during a race, and the dialog that pauses one.
import icons { Icon }
import widgets/dialog { Dialog }
import ./game
import ./rules/condition { condition_of }
import ./rules/report
import ./rules/species { Species, player }
import ./sound { SoundSwitch }
import ./stage
import ./steering
import ./welcome { HowToPlay }
import ./words

// The gauge is full at this many units a second.
const ample_income = 300

pub view Racing() {
  <header class="setting">
    <h1>"Wall {game.wall}"</h1>
    <p role="timer">"Sunset in {report.seconds_of_daylight(game.race)} s"</p>
    <SoundSwitch/>
  </header>
  <ol class="standings" aria-label="Standings">
    for species in game.race.standings() { <Standing species={species}/> }
  </ol>
  <Growth/>
  <div class="actions">
    <button class="primary" disabled={not game.is_steering} on.click={steering.let_go()}>
      "Let go"
    </button>
    <button aria-pressed={stage.shows_whole_wall} on.click={stage.toggle_zoom()}>
      <Icon name={icons.zoom_out}/>"Whole wall"
    </button>
    <button on.click={game.pause()}><Icon name={icons.pause}/>"Pause"</button>
  </div>
  <HowToPlay/>
  if game.screen is :paused(_) { <Paused/> }
}

view Standing(species: Species) {
  live condition = condition_of(game.race, species)
  live climbed = report.percent_climbed(game.race, species)

  <li class={species.name} class.shaded={@condition is :shaded(_)}>
    <b>{words.name(species)}</b>
    <span>{words.status(@condition)}</span>
    <progress aria-label="{species.label}'s height" max="100" value={@climbed}></progress>
    if game.season is not none {
      <small>"Shading {game.film.seconds_shading(species)} s"</small>
    }
  </li>
}

view Growth() {
  live ledger = game.race.vine(player).ledger
  live income = report.income(game.race, player)

  <section class="growth" aria-label="Your growth">
    <p class="setting"><span>"Your leaves earn"</span><b>"{@income} units a second"</b></p>
    <progress aria-label="Your sunlight" max={ample_income} value={@income}></progress>
    <dl>
      <div><dt>"Earned"</dt><dd>{@ledger.earned().with_commas()}</dd></div>
      <div><dt>"Spent"</dt><dd>{@ledger.spent.with_commas()}</dd></div>
      <div><dt>"Saved"</dt><dd>{@ledger.saved().with_commas()}</dd></div>
    </dl>
  </section>
}

pub view Advice() {
  <p class="advice" role="status">{words.advice(game.race)}</p>
}

view Paused() {
  <Dialog class="paused" aria-label="Paused" on.close={game.resume()}>
    <h2>"Paused"</h2>
    <HowToPlay/>
    <div class="actions">
      <button class="primary" autofocus on.click={game.resume()}>"Resume"</button>
      <button on.click={game.start_again()}>"Start again"</button>
      <button on.click={game.leave()}>"Leave the race"</button>
    </div>
  </Dialog>
}
