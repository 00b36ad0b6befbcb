// What a vacancy's card says about its candidates and its substitute.
part of wording

// Why a list has been reordered, if the picks so far have moved the team off its usual rating.
pub fn balance(sheet: Sheet) -> Text? {
  drift = sheet.drift()
  if drift == 0 { return none }
  (side, remedy) = if drift > 0 { ("up", "lower") } else { ("down", "higher") }
  "Your picks put the team {points(drift.abs())} {side}, so a {remedy} rating fits best."
}

// The heading for the candidates who are this far from the ideal rating.
pub fn fit(gap: Int) -> Text {
  if gap == 0 { "Keeps the team level" } else { "{points(gap)} off" }
}

pub fn last_asked(plan: Plan, person: Person) -> Text {
  days = plan.days_since_asked(person) else return "Never asked"
  if days == 0 { "Asked today" } else { "Asked {days.with_noun("day", "days")} ago" }
}

pub fn walks(plan: Plan, person: Person, fixture: Fixture) -> List<Text> {
  tight_matches(plan, person, fixture).map(other => {
    duty = if plan.referees(person, other) { "Referees" } else { "Plays" }
    when = if other.period.from < fixture.period.from {
      "until {clock_text(other.period.to)}"
    } else {
      "from {clock_text(other.period.from)}"
    }

    "{duty} in the {other.building.label} {when}"
  })
}

pub fn invitation(sheet: Sheet, seat: Seat, person: Person, today: Day) -> Text {
  period = sheet.fixture.period
  question = "Hi {first_name(person)}, could you play {seat.position.name} for {sheet.team}?"
  day: Text = if period.day == today { "today" } else { "on {period.day.label}" }
  details = "{day}, {period.hours()}, in the {sheet.fixture.building.label} gym"
  "{question} We play {sheet.opponent()} {details}."
}
