// Every sentence that's chosen or put together from the rules' answers, in a part for each place
// where they're shown. A view keeps only its fixed words, and the names and figures in them.
import ./rules/change { Change }
import ./rules/desk { Objection }
import ./rules/league { Fixture, Person }
import ./rules/outlook { Outlook, Shortage }
import ./rules/period { Day, clock_text }
import ./rules/plan { Place, Plan }
import ./rules/sheet { Seat, Sheet }
import ./rules/verdict { Finding, Verdict }
import ./rules/walks { tight_matches }

part wording/banner, wording/cards, wording/left_out, wording/notices

pub const undo_limit = "You can undo this until the page is reloaded or another tab makes a change."

pub fn first_name(person: Person) -> Str { person.name.cut(' ').0 }

pub fn date(week: Int, day: Day) -> Text { "Week {week}, {day.label}" }

pub fn day_name(day: Day, today: Day) -> Text {
  if day == today { "Today" } else { day.label }
}

pub fn start(fixture: Fixture, today: Day) -> Text {
  "{day_name(fixture.period.day, today)} {clock_text(fixture.period.from)}"
}

fn points(count: Int) -> Text { count.with_noun("point", "points") }
