// What finishing a day goes by: today's picks, and the record that goes into History.
import ./calendar { Week }
import ./plan { Place, Plan }
import ./season { FinishedSheet, Gap }
import ./sheet { Seat, Sheet }
import ./time_passing {
  clears_todays_refusals, clears_todays_seats, is_listed_no_later, is_record_of, is_todays_pick,
  puts_back_todays_referees, records_today,
}

// They go by start time, home team first, and then in the order of the cards.
pub fn todays_picks(plan: Plan) -> List<Place> {
  claim every place: Place { result.has(place) == is_todays_pick(plan, place) }
  claim result.all_distinct(it => it)
  claim every i in 1..result.size { is_listed_no_later(plan, result[i - 1], result[i]) }

  var picks = List<Place>()
  for index, sheet in plan.sheets {
    invariant every place: Place {
      picks.has(place) == (place.sheet < index and is_todays_pick(plan, place))
    }

    invariant picks.all_distinct(it => it)

    if not plan.is_today(sheet) { continue }
    picks += plan.places(index).filter(it => plan.seat(it).status is :borrowed(_, _))
  }

  picks.sorted_by(it => (plan.sheets[it.sheet].fixture.period.from, it.sheet, it.seat))
}

pub fn record_of_today(plan: Plan) -> List<FinishedSheet> {
  claim records_today(result, plan)

  plan.sheets.filter(it => plan.is_today(it)).map(it => record_of(it, plan.calendar.week))
}

fn record_of(sheet: Sheet, week: Week) -> FinishedSheet {
  claim is_record_of(result, sheet, week)

  gaps = sheet.seats
    .filter(seat => seat.status is not :present)
    .map(seat => Gap { regular: seat.regular.name, substitute: seat.substitute()?.name })

  FinishedSheet {
    week,
    day: sheet.fixture.period.day,
    team: sheet.team,
    opponent: sheet.opponent(),
    gaps,
    rating: sheet.rating(),
    usual_rating: sheet.usual_rating(),
  }
}

// Today's matches come round again, with nobody missing, no refusals and their usual referees.
pub fn reopen_todays_matches(edit plan: Plan) {
  proved require every it in plan.appointments { plan.league.fixtures.has(it.fixture) }
  claim identical(plan, Plan {
    ..old plan,
    sheets: plan.sheets,
    refusals: plan.refusals,
    appointments: plan.appointments,
  })

  claim clears_todays_seats(old plan, plan) and clears_todays_refusals(old plan, plan)
  claim puts_back_todays_referees(old plan, plan)

  finished = plan.league.fixtures.filter(it => it.period.day == plan.calendar.today)
  plan.refusals.retain(no => not finished.any(fixture => fixture.id == no.fixture_id))
  plan.appointments.retain(it => it.fixture.period.day != plan.calendar.today)
  plan.sheets = plan.sheets.map(it => if plan.is_today(it) { with_all_present(it) } else { it })
}

fn with_all_present(sheet: Sheet) -> Sheet {
  Sheet { ..sheet, seats: sheet.seats.map(seat => Seat { ..seat, status: :present }) }
}
