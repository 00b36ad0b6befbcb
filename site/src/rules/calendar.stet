// Which match day it is in the league. It has nothing to do with the device's clock.
import json { Json }
import ./period { Day }

pub type Week = Int where it >= 1

pub data Calendar is Json {
  week: Week = 1,
  today: Day = :tuesday,
  // Counted from the first visit, and on through any new season.
  days_passed: Size = 0,
}

pub fn Calendar.next_match_day(self) -> Calendar {
  match @today {
    :tuesday => Calendar { week: @week, today: :thursday, days_passed: @days_passed + 2 }
    :thursday => Calendar { week: @week + 1, today: :tuesday, days_passed: @days_passed + 5 }
  }
}

// What `days_passed` is when that day's open matches are played, which tells them from next week's.
pub fn Calendar.days_passed_on(self, day: Day) -> Size {
  if day == @today { @days_passed } else { @next_match_day().days_passed }
}

// Today and the next match day, which captains can already plan for.
pub fn Calendar.open_days(self) -> List<Day> { Day.all.sorted_by(day => day != @today) }
