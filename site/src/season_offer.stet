// The part of the first screen that starts, continues or abandons a season.
import widgets/dialog
import ./bests { BestSeason }
import ./game
import ./rules/species { player }
import ./saved
import ./words

action ask_to_abandon(id: Text) {
  skip if running

  is_sure = await dialog.confirm(
    "Abandon this season?",
    detail: "Its points will be lost. Your records will stay.",
    accept: "Abandon it",
    decline: "Keep it",
    is_destructive: true,
  )

  if is_sure { saved.abandon_season(id) }
}

pub view SeasonOffer() {
  <section class="season-offer" aria-label="Season" tabindex="-1">
    if saved.unfinished_season is some(season) {
      points = season.total(player).with_noun("point", "points")
      <p>
        "{season.skill.label} rivals. {words.race_title(season)} is next, and you have {points}."
      </p>
      <div class="actions">
        <button on.click={game.continue_season(season.id)}>"Continue season"</button>
        <button on.click={ask_to_abandon(season.id)}>"Abandon season"</button>
      </div>
    } else {
      <p>"Four walls from this one, a turn in every pot, and points for shade."</p>
      <div class="actions"><button on.click={game.start_season()}>"Start a season"</button></div>
    }
    <BestSeason skill={game.contest.skill}/>
  </section>
}
