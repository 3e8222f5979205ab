// The panel after a race.
import fields
import extra/data_table { column }
import ./bests { BestTime }
import ./ceremony { Ceremony }
import ./game
import ./rules/species { Species, player }
import ./screen { Ending }
import ./season_results { BackToStart, NextRace, NotCounted, SeasonTable }
import ./time_lapse { TimeLapse }
import ./words

data Row { place: Int, species: Species, finish: Text, shading: Text, shaded: Text }
Row is fields.Fields

fn row_for(species: Species) -> Row {
  Row {
    place: game.race.place(species),
    species,
    finish: words.finish(game.race, species),
    shading: "{game.film.seconds_shading(species)} s",
    shaded: "{game.film.seconds_shaded(species)} s",
  }
}

pub view Results(ending: Ending) {
  match ending {
    :single_race => {
      <Verdict/>
      <RaceSummary/>
      <TimeLapse/>
      <div class="actions">
        <button class="primary" on.click={game.start_single_race()}>"Race again"</button>
        <button on.click={game.change_wall(1)}>"Next wall"</button>
        <button on.click={game.leave()}>"Change rivals"</button>
      </div>
      <BestTime contest={game.contest}/>
    }
    :scored(season) => {
      <Verdict/>
      <RaceSummary/>
      <SeasonTable season={season}/>
      <NextRace season={season}/>
      <TimeLapse/>
    }
    :season_over(season) => {
      <Ceremony season={season}/>
      <RaceSummary/>
      <SeasonTable season={season}/>
      <BackToStart/>
      <TimeLapse/>
    }
    :already_scored(season) => {
      <Verdict/>
      <NotCounted/>
      <RaceSummary/>
      <SeasonTable season={season}/>
      <NextRace season={season}/>
      <TimeLapse/>
    }
    :season_gone => {
      <Verdict/>
      <NotCounted/>
      <RaceSummary/>
      <BackToStart/>
      <TimeLapse/>
    }
  }
}

// The focus comes to the heading, so that a late press of Space doesn't start another race.
view Verdict() {
  <h1 tabindex="-1" autofocus>{words.verdict(game.race)}</h1>
}

view RaceSummary() {
  live ledger = game.race.vine(player).ledger

  <p class="summary">
    "Your leaves earned {@ledger.earned().with_commas()} units of growth, "
    "and you spent {@ledger.spent.with_commas()}."
  </p>
  <Placings/>
}

view Placings() {
  live rows = game.race.standings().map(species => row_for(species))
  live columns = [
    column("species", "Vine", sortable: false),
    column("finish", "Finish", sortable: false, numeric: true),
    column("shading", "Shading", sortable: false, numeric: true),
    column("shaded", "Shaded", sortable: false, numeric: true),
  ]
  live table = data_table.table(@rows, row => row.species.name, @columns)

  <data_table.Table table={@table} label="Results" cards={false} class="placings">
    view cell(row, field) {
      if field == "species" {
        <b class={row.species.name}>"{row.place}. {words.name(row.species)}"</b>
      } else {
        "{@table.cell_text(row, field)}"
      }
    }
  </data_table.Table>
}
