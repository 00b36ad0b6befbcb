// What has been played so far. It holds plain names and figures, as they were on the day, since a
// finished match is never judged again.
import json { Json }
import ./calendar { Week }
import ./league { Person }
import ./period { Day }

// A missing player's place, which stayed empty if it has no substitute.
pub data Gap is Json { regular: Text, substitute: Text? = none }

// A team that was missing someone.
pub data ShortTeam is Json {
  name: Text,
  opponent: Text,
  gaps: List<Gap>,
  rating: Int,
  usual_rating: Int,
}

pub data FinishedDay is Json { week: Week, day: Day, teams: List<ShortTeam> }

pub data Season is Json {
  // The roster's past appearances only count in the first.
  is_first: Bool = true,
  // The newest is last.
  history: List<FinishedDay> = [],
}

pub fn Season.appearances(self, person: Person) -> Int {
  played = @history.sum(day => {
    day.teams.sum(team => team.gaps.count(gap => gap.substitute == person.name))
  })

  if @is_first { person.past_appearances + played } else { played }
}
