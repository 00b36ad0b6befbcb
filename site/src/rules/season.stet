// What has been played so far. It holds plain names and figures, as they were on the day, since a
// finished match is never judged again.
import json { Json }
import ./calendar { Week }
import ./league { Person }
import ./period { Day }

// A missing player's place, which stayed empty if it has no substitute.
pub data Gap is Json { regular: Text, substitute: Text? = none }

// One team's match, as it was played. It has no gaps if nobody was missing.
pub data FinishedSheet is Json {
  week: Week,
  day: Day,
  team: Text,
  opponent: Text,
  gaps: List<Gap>,
  rating: Int,
  usual_rating: Int,
}

pub data Season is Json {
  // The roster's past appearances only count in the first.
  is_first: Bool = true,
  // Every sheet of every finished day, with the newest last.
  history: List<FinishedSheet> = [],
}

pub fn Season.appearances(self, person: Person) -> Int {
  played = @history.count(sheet => sheet.gaps.any(gap => gap.substitute == person.name))
  if @is_first { person.past_appearances + played } else { played }
}

// A day as History shows it, with just the teams that were missing someone.
pub data FinishedDay { week: Week, day: Day, sheets: List<FinishedSheet> = [] }

// The newest is last.
pub fn Season.finished_days(self) -> List<FinishedDay> {
  claim result.flat_map(day => day.sheets) == @history.filter(sheet => not sheet.gaps.is_empty())
  claim every day in result {
    every sheet in day.sheets { sheet.week == day.week and sheet.day == day.day }
  }

  var days = List<FinishedDay>()
  for done, sheet in @history {
    invariant days.flat_map(day => day.sheets)
      == @history[..done].filter(it => not it.gaps.is_empty())

    is_same_day = days.last() is some(last) and last.week == sheet.week and last.day == sheet.day
    if not is_same_day { days.push(FinishedDay { week: sheet.week, day: sheet.day }) }
    if not sheet.gaps.is_empty() { days[days.size - 1].sheets.push(sheet) }
  }

  days
}
