// The panel after a race.
import fields
import extra/data_table { column }
import ./bests { BestTime }
import ./ceremony { Ceremony }
import ./game
import ./rules/species { Species, player }
import ./season_results { NotCounted, SeasonActions, SeasonTable }
import ./time_lapse { TimeLapse }
import ./words

data Row { place: Int, species: Species, finish: Text, shading: Text, shaded: Text }
Row is fields.Fields

fn row_for(species: Species) -> Row {
  Row {
    place: game.race.place(species),
    species,
    finish: words.finish(game.race, species),
    shading: "{game.film.seconds_shading(species)} s",
    shaded: "{game.film.seconds_shaded(species)} s",
  }
}

pub view Results() {
  live ledger = game.race.vine(player).ledger

  // The focus comes to the heading, so that a late press of Space doesn't start another race.
  if game.finished_season is some(season) {
    <Ceremony season={season}/>
  } else {
    <h1 tabindex="-1" autofocus>{words.verdict(game.race)}</h1>
  }
  if game.season is not none and not game.has_counted { <NotCounted/> }
  <p class="summary">
    "Your leaves earned {@ledger.earned().with_commas()} units of growth, "
    "and you spent {@ledger.spent.with_commas()}."
  </p>
  <Placings/>
  if game.season is none {
    <TimeLapse/>
    <div class="actions">
      <button class="primary" on.click={game.start()}>"Race again"</button>
      <button on.click={game.change_wall(1)}>"Next wall"</button>
      <button on.click={game.leave()}>"Change rivals"</button>
    </div>
    <BestTime contest={game.contest}/>
  } else {
    if game.season_after is some(season) { <SeasonTable season={season}/> }
    <SeasonActions/>
    <TimeLapse/>
  }
}

view Placings() {
  live rows = game.race.standings().map(species => row_for(species))
  live columns = [
    column("species", "Vine", sortable: false),
    column("finish", "Finish", sortable: false, numeric: true),
    column("shading", "Shading", sortable: false, numeric: true),
    column("shaded", "Shaded", sortable: false, numeric: true),
  ]
  live table = data_table.table(@rows, row => row.species.name, @columns)

  <data_table.Table table={@table} label="Results" cards={false} class="placings">
    view cell(row, field) {
      if field == "species" {
        <b class={row.species.name}>"{row.place}. {words.name(row.species)}"</b>
      } else {
        "{@table.cell_text(row, field)}"
      }
    }
  </data_table.Table>
}
