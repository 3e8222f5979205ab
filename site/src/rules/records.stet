// The player's best time on each wall, against each kind of rival.
import json { Json }
import ./rival { Skill }

pub data Record { wall: Int, skill: Skill, ticks: Int, is_won: Bool }
pub Record is Json

pub fn find(records: [Record], wall: Int, skill: Skill) -> Record? {
  records.first_where(record => record.wall == wall and record.skill == skill)
}

// A wall stays won, even if a later race is lost in a better time.
pub fn add(edit records: List<Record>, finish: Record) {
  for edit record in records {
    if record.wall == finish.wall and record.skill == finish.skill {
      record.ticks = min(record.ticks, finish.ticks)
      record.is_won = record.is_won or finish.is_won
      return
    }
  }

  records.push(finish)
}
