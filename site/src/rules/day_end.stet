// What finishing a day goes by: today's picks, and the record that goes into History.
import ./plan { Place, Plan }
import ./season { FinishedDay, Gap, ShortTeam }
import ./sheet { Sheet }

// They go by start time, home team first, and then in the order of the cards.
pub fn todays_picks(plan: Plan) -> List<Place> {
  var picks = List<Place>()
  for index, sheet in plan.sheets {
    if not plan.is_today(sheet) { continue }
    picks += plan.places(index).filter(it => plan.seat(it).status is :borrowed(_, _))
  }

  picks.sorted_by(it => (plan.sheets[it.sheet].fixture.period.from, it.sheet, it.seat))
}

pub fn record_of_today(plan: Plan) -> FinishedDay {
  short = plan.sheets.filter(sheet => plan.is_today(sheet) and sheet.is_short())
  FinishedDay { week: plan.calendar.week, day: plan.calendar.today, teams: short.map(short_team) }
}

fn short_team(sheet: Sheet) -> ShortTeam {
  gaps = sheet.seats
    .filter(seat => seat.status is not :present)
    .map(seat => Gap { regular: seat.regular.name, substitute: seat.substitute()?.name })

  ShortTeam {
    name: sheet.team,
    opponent: sheet.opponent(),
    gaps,
    rating: sheet.rating(),
    usual_rating: sheet.usual_rating(),
  }
}

// Today's matches come round again, with nobody missing and no refusals.
pub fn reopen_todays_matches(edit plan: Plan) {
  today = plan.calendar.today
  finished = plan.league.fixtures.filter(it => it.period.day == today)
  plan.refusals.retain(no => not finished.any(fixture => fixture.id == no.fixture_id))
  for edit sheet in plan.sheets {
    if sheet.fixture.period.day != today { continue }
    for edit seat in sheet.seats { seat.status = :present }
  }
}
