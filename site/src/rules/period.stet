// The match days, and times on them.
import json { Json }

pub const minutes_a_day = 24 * 60

pub table Day | label: Str {
  tuesday     | "Tuesday"
  thursday    | "Thursday"
}

pub Day is Json

// A time of day, counted from midnight.
pub type Minute = Int where 0 <= it <= minutes_a_day

// A period includes its first minute and not its last, so one can start just as another ends.
pub data Period { day: Day, from: Minute, to: Minute } where from < to

pub spec fn Period.includes(self, day: Day, minute: Int) -> Bool {
  day == @day and @from <= minute < @to
}

pub fn Period.overlaps(self, other: Period) -> Bool {
  // If two periods share any minute, they share the one at which the later of them starts.
  spec start = max(@from, other.from)
  claim if result { @includes(@day, start) and other.includes(@day, start) }
  claim result or every minute in @from..@to { not other.includes(@day, minute) }

  @day == other.day and @from < other.to and other.from < @to
}

pub fn clock_text(minute: Minute) -> Text { "{minute / 60}:{(minute % 60).zero_pad(2)}" }

pub fn Period.hours(self) -> Text { "{clock_text(@from)}–{clock_text(@to)}" }
