// Why someone is, or isn't, on a team's lists.
part of wording

pub table reason(verdict: Verdict) -> Str {
  :unavailable(:playing)             => "Due to play at that time"
  :unavailable(:refereeing)          => "Refereeing at that time"
  :unavailable(:borrowed)            => "Already picked"
  :unavailable(:refused)             => "Said no to this match"
  :unavailable(:other_building)      => "In the other building"
  :unavailable(:in_meeting)          => "In a meeting"
  :unavailable(:no_appearances_left) => "No appearances left"
  :unavailable(:dropped_out)         => "Dropped out that day"
  :wrong_position                    => "Can't cover a vacancy"
  :others_unfilled                   => "Other places can't be filled"
  :no_room                           => "No full team within the cap"
  :offered                           => "On your lists"
}

pub fn reason_details(plan: Plan, sheet: Sheet, found: Finding) -> List<Text> {
  (person, period) = (found.person, sheet.fixture.period)
  matches = plan.league.fixtures.filter(it => it.period.overlaps(period))
  sheets = plan.sheets.filter(it => it.fixture.period.overlaps(period))
  match found.verdict {
    :unavailable(:playing) => sheets.filter(it => it.has_regular(person)).map(team_and_hours)
    :unavailable(:refereeing) =>
      matches.filter(it => plan.referees(person, it)).map(it => it.title())
    :unavailable(:borrowed) => sheets.filter(it => it.borrows(person)).map(team_and_hours)
    :unavailable(:in_meeting) => person.meetings
      .filter(it => it.period.overlaps(period))
      .map(it => "{it.title}, {it.period.hours()}")
    :unavailable(:no_appearances_left) => [
      "Has used {plan.appearances(person)} of {plan.limits.appearances}",
    ]
    :no_room if found.lowest_total is some(total) => ["Team would be {total} or more"]
    else => person.positions.map(it => Text(it.label))
  }
}

fn team_and_hours(sheet: Sheet) -> Text { "{sheet.team}, {sheet.fixture.period.hours()}" }
