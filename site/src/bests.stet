// The lines that give the player's records.
import ./rules/rival { Skill }
import ./saved { Contest }
import ./words

pub view BestTime(contest: Contest) {
  <p class="record">
    if saved.best_time(contest) is some(best) {
      if best.is_won { "★ Won. " }
      "Your best here against {contest.skill.name} rivals is {words.time(best.ticks)}."
    } else {
      "You have no time here against {contest.skill.name} rivals yet."
    }
  </p>
}

pub view BestSeason(skill: Skill) {
  if saved.best_season(skill) is some(best) {
    <p class="record">
      if best.is_won { "★ Champion. " }
      "Your best season against {skill.name} rivals is {best.total} points."
    </p>
  }
}
