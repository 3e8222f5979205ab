// The player's best time on each wall, and best total in a season, against each kind of rival.
import json { Json }
import ./rival { Skill }
import ./season { Season }
import ./species { player }

pub data Record { wall: Int, skill: Skill, ticks: Int, is_won: Bool }
pub Record is Json

pub fn find(records: [Record], wall: Int, skill: Skill) -> Record? {
  records.first_where(record => record.wall == wall and record.skill == skill)
}

// A wall stays won, even if a later race is lost in a better time.
pub fn add(edit records: List<Record>, finish: Record) {
  for edit record in records {
    if record.wall == finish.wall and record.skill == finish.skill {
      record.ticks = min(record.ticks, finish.ticks)
      record.is_won = record.is_won or finish.is_won
      return
    }
  }

  records.push(finish)
}

pub data SeasonRecord { total: Int, is_won: Bool }
pub SeasonRecord is Json

// A grade stays won, even if a later season is lost with more points.
pub fn add_season(edit records: Map<Skill, SeasonRecord>, season: Season) {
  require season.is_over()

  edit record = records.get_or_insert(season.skill, SeasonRecord { total: 0, is_won: false })
  record.total = max(record.total, season.total(player))
  record.is_won = record.is_won or season.champions().has(player)
}
