// The sentences that the page builds from the rules' answers.
import ./rules/change { Change }
import ./rules/desk { Objection }
import ./rules/league { Fixture, Person }
import ./rules/outlook { Outlook }
import ./rules/period { Day, clock_text }
import ./rules/plan { Place, Plan }
import ./rules/sheet { Seat, Sheet }
import ./rules/walks { tight_matches }

pub const undo_limit = "You can undo this until the page is reloaded or another tab makes a change."

pub fn first_name(person: Person) -> Str { person.name.cut(' ').0 }

pub fn date(week: Int, day: Day) -> Text { "Week {week}, {day.label}" }

pub fn day_name(day: Day, today: Day) -> Text {
  if day == today { "Today" } else { day.label }
}

pub fn start(fixture: Fixture, today: Day) -> Text {
  "{day_name(fixture.period.day, today)} {clock_text(fixture.period.from)}"
}

pub fn objection(reason: Objection) -> Text {
  match reason {
    :out_of_date => "That wasn't done, because the week had just changed. Check it, and try again."
    :over_rating_cap(team, rating) => "{team} would be over the cap, with a rating of {rating}. Release one of their substitutes first."
    :over_appearance_cap(name, count) => "{name} would be over the cap, with {count.with_noun("appearance", "appearances")}. Release them from a match first."
    :standing_in(name, team) =>
      "{name} is standing in for {team} at that time. Release them from that match first."
  }
}

pub fn points(count: Int) -> Text { count.with_noun("point", "points") }

pub fn last_asked(plan: Plan, person: Person) -> Text {
  days = plan.days_since_asked(person) else return "Never asked"
  if days == 0 { "Asked today" } else { "Asked {days.with_noun("day", "days")} ago" }
}

pub fn walks(plan: Plan, person: Person, fixture: Fixture) -> List<Text> {
  tight_matches(plan, person, fixture).map(other => {
    duty = if plan.referees(person, other) { "Referees" } else { "Plays" }
    when = if other.period.from < fixture.period.from {
      "until {clock_text(other.period.to)}"
    } else {
      "from {clock_text(other.period.from)}"
    }

    "{duty} in the {other.building.label} {when}"
  })
}

pub fn invitation(sheet: Sheet, seat: Seat, person: Person, today: Day) -> Text {
  period = sheet.fixture.period
  question = "Hi {first_name(person)}, could you play {seat.position.name} for {sheet.team}?"
  day: Text = if period.day == today { "today" } else { "on {period.day.label}" }
  details = "{day}, {period.hours()}, in the {sheet.fixture.building.label} gym"
  "{question} We play {sheet.opponent()} {details}."
}

pub fn headline(state: Outlook) -> Text {
  match state {
    :all_present => "Nobody is missing"
    :open(count) => "{count.with_noun("place", "places")} to fill"
    :waiting(count) => "Waiting for {count.with_noun("answer", "answers")}"
    :needs_referee => "Needs a referee"
    :ready => "Ready to play"
    :stuck(_) => "No full team is possible"
  }
}

pub fn lineup(sheet: Sheet, today: Day) -> Text {
  var text = "{sheet.team} v {sheet.opponent()}, {start(sheet.fixture, today)}\n"
  for seat in sheet.seats {
    player = seat.substitute() else seat.regular
    note: Text = if seat.status is :present { "" } else { ", for {seat.regular.name}" }
    text.add("{seat.position.label}: {player.name} ({player.rating}){note}\n")
  }

  text + "Team rating: {sheet.rating()}"
}

// What to tell the captain about a change whose effects they might not see.
pub fn notice(before: Plan, change: Change) -> Text? {
  match change {
    :refuse(_, person) => "{person.name} is off the lists for this match only."
    :drop_out(place) => dropout_notice(before, place)
    :come_back(place) => before.seat(place)
      .substitute()
      .map(it => "{it.name} is no longer needed, and has been released.")
    else => none
  }
}

fn dropout_notice(before: Plan, place: Place) -> Text? {
  (person, day) = (before.seat(place).regular, before.sheets[place.sheet].fixture.period.day)
  teams = before.places_given_up(place).map(it => before.sheets[it.sheet].team).join(" or ")
  matches = before.matches_refereed(person, day).map(it => it.title()).join(" and ")
  if teams.is_empty() and matches.is_empty() { return none }
  if teams.is_empty() {
    return "{person.name} has dropped out, and was to referee {matches}."
  }

  released = "{person.name} has dropped out, and is no longer standing in for {teams}."
  if matches.is_empty() { return released }
  "{released} {first_name(person)} was also to referee {matches}."
}
