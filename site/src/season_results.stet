// What a season adds to the panel after a race.
import fields
import extra/data_table { column }
import ./game
import ./rules/points { Score, bonus_points }
import ./rules/pots { round_count }
import ./rules/season { Season }
import ./rules/species { Species }
import ./words

data Row { place: Int, species: Species, total: Int }
Row is fields.Fields

// A race's column is named by its number.
const race_fields = List.filled_by(round_count, round => "{round + 1}")

pub view SeasonTable(season: Season) {
  live rows = season.standings().map(species => {
    Row { place: season.place(species), species, total: season.total(species) }
  })

  live columns = [column("species", "Season", sortable: false)]
    + race_fields.map(
      name => column(name, "R{name}", sortable: false, numeric: true, has_data: false)
    )
    + [column("total", "Total", sortable: false, numeric: true)]
  live table = data_table.table(@rows, row => row.species.name, @columns)

  <section class="season-table">
    <data_table.Table table={@table} label="The season's table" cards={false} class="placings">
      view cell(row, field) {
        if race_fields.find(field) is some(round) {
          if season.cards.get(round) is some(card) {
            <Points score={card[Int(row.species)]}/>
          } else {
            "–"
          }
        } else if field == "species" {
          <b class={row.species.name}>"{row.place}. {words.name(row.species)}"</b>
        } else {
          <strong>"{row.total}"</strong>
        }
      }
    </data_table.Table>
    <p class="footnote">
      <span class="bonus">"*"</span> " includes {bonus_points} for the most Shading"
    </p>
  </section>
}

view Points(score: Score) {
  if score.has_bonus { <span class="bonus">"{score.points()}*"</span> } else { "{score.points()}" }
}

pub view NotCounted() {
  <p class="notice" role="alert">
    <b>"This race didn't count."</b> " Another tab had already scored it, or abandoned the season."
  </p>
}

pub view NextRace(season: Season) {
  <div class="actions">
    <button class="primary" on.click={game.continue_season(season.id)}>"Next race"</button>
    <button on.click={game.leave()}>"Not now"</button>
  </div>
}

pub view BackToStart() {
  <div class="actions">
    <button class="primary" on.click={game.leave()}>"Back to the start"</button>
  </div>
}
