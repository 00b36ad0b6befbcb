// What the banner says about a team, and the lineup that it copies. Matches uses the headline too.
part of wording

pub fn headline(state: Outlook) -> Text {
  match state {
    :all_present => "Nobody is missing"
    :open(count) => "{count.with_noun("place", "places")} to fill"
    :waiting(count) => "Waiting for {count.with_noun("answer", "answers")}"
    :needs_referee => "Needs a referee"
    :ready => "Ready to play"
    :stuck(_) => "No full team is possible"
  }
}

pub fn advice(state: Outlook, sheet: Sheet, cap: Int) -> Text {
  match state {
    :all_present => "If someone drops out, tick them on the court to see who could stand in."
    :open(_) => "{points(cap - sheet.rating())} left under the cap. Anyone listed leaves room for a full team."
    :waiting(_) => "{comparison(sheet)} Send each message, and record the reply."
    :needs_referee | :ready => "Everyone has said yes. {comparison(sheet)}"
    :stuck(shortage) => way_out(shortage, sheet, cap)
  }
}

fn comparison(sheet: Sheet) -> Text {
  drift = sheet.drift()
  if drift == 0 { return "The team is exactly as strong as usual." }
  direction = if drift > 0 { "stronger" } else { "weaker" }
  "The team is {points(drift.abs())} {direction} than usual."
}

fn way_out(shortage: Shortage, sheet: Sheet, cap: Int) -> Text {
  problem: Text = match shortage {
    :nobody_plays(position) => "Nobody who is available plays {position.name}."
    :too_few_people => "Too few people are available to cover all these positions at once."
    :over_cap(lowest) => "The lowest-rated full team would total {lowest}, and the cap is {cap}."
  }

  remedy = if sheet.has_substitutes() { "Try releasing a substitute, or see" } else { "See" }
  "{problem} {remedy} below for who is ruled out."
}

pub fn lost_referee(plan: Plan, fixture: Fixture) -> Text? {
  if not plan.has_lost_referee(fixture) { return none }
  "{plan.referee(fixture).name} has dropped out, so this match needs another referee."
}

pub fn lineup(sheet: Sheet, today: Day) -> Text {
  var text = "{sheet.team} v {sheet.opponent()}, {start(sheet.fixture, today)}\n"
  for seat in sheet.seats {
    player = seat.substitute() else seat.regular
    note: Text = if seat.status is :present { "" } else { ", for {seat.regular.name}" }
    text.add("{seat.position.label}: {player.name} ({player.rating}){note}\n")
  }

  text + "Team rating: {sheet.rating()}"
}
