// What finishing a day goes by: today's picks, and the record that goes into History.
import ./calendar { Week }
import ./plan { Place, Plan }
import ./season { FinishedSheet, Gap }
import ./sheet { Sheet }

// They go by start time, home team first, and then in the order of the cards.
pub fn todays_picks(plan: Plan) -> List<Place> {
  var picks = List<Place>()
  for index, sheet in plan.sheets {
    if not plan.is_today(sheet) { continue }
    picks += plan.places(index).filter(it => plan.seat(it).status is :borrowed(_, _))
  }

  picks.sorted_by(it => (plan.sheets[it.sheet].fixture.period.from, it.sheet, it.seat))
}

pub fn record_of_today(plan: Plan) -> List<FinishedSheet> {
  plan.sheets.filter(it => plan.is_today(it)).map(it => record_of(it, plan.calendar.week))
}

fn record_of(sheet: Sheet, week: Week) -> FinishedSheet {
  gaps = sheet.seats
    .filter(seat => seat.status is not :present)
    .map(seat => Gap { regular: seat.regular.name, substitute: seat.substitute()?.name })

  FinishedSheet {
    week,
    day: sheet.fixture.period.day,
    team: sheet.team,
    opponent: sheet.opponent(),
    gaps,
    rating: sheet.rating(),
    usual_rating: sheet.usual_rating(),
  }
}

// Today's matches come round again, with nobody missing and no refusals.
pub fn reopen_todays_matches(edit plan: Plan) {
  today = plan.calendar.today
  finished = plan.league.fixtures.filter(it => it.period.day == today)
  plan.refusals.retain(no => not finished.any(fixture => fixture.id == no.fixture_id))
  for edit sheet in plan.sheets {
    if sheet.fixture.period.day != today { continue }
    for edit seat in sheet.seats { seat.status = :present }
  }
}
