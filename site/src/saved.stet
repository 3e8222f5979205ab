// What the browser remembers between visits.
import json { Json }
import storage
import ./rules/points { Card }
import ./rules/pots { Pot }
import ./rules/records { Record, SeasonRecord }
import ./rules/rival { Skill }
import ./rules/scorebook { Scorebook }
import ./rules/season { Season }
import ./rules/trellis { WallNumber }

// The wall to race on, and the rivals to race against.
pub data Contest { wall: WallNumber = 1, skill: Skill = :gentle }
pub Contest is Json

data Progress { contest: Contest = Contest {}, records: List<Record> = [] }
Progress is Json

live progress = storage.slot("progress", Progress {})

// These have slots of their own, so that a season that can't be read takes no records with it.
live scorebook = storage.slot("season", Scorebook())
live season_records = storage.slot("season-records", Map<Skill, SeasonRecord>())

pub live last_contest = @progress.value.contest
pub live unfinished_season = @scorebook.value.season

pub fn best_time(contest: Contest) -> Record? {
  records.find(@progress.value.records, contest.wall, contest.skill)
}

pub fn best_season(skill: Skill) -> SeasonRecord? { @season_records.value.get(skill) }

pub fn remember_contest(contest: Contest) { @progress.change(it => it.contest = contest) }

pub fn remember_finish(finish: Record) {
  @progress.change(it => records.add(edit it.records, finish))
}

pub fn start_season(fresh: Season) -> Season { @scorebook.change(it => it.start(fresh)) }
pub fn find_season(id: Str) -> Season? { @scorebook.value.find(id) }
pub fn is_waiting_at(shown: Season) -> Bool { @scorebook.value.is_waiting_at(shown) }
pub fn abandon_season(id: Str) { @scorebook.change(it => it.abandon(id)) }

// Returns the season with this race scored, or none if the race doesn't count.
pub fn score_race(raced: Season, players_pot: Pot, card: Card) -> Season? {
  scored = try @scorebook.change(it => it.score(raced, players_pot, card))
  if scored.is_over() {
    @season_records.change(it => records.add_season(edit it, scored))
  }

  scored
}
