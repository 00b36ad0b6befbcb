// Finishing a day: who played, the record that goes into History, and the move to the next day.
part of desk

// Today's picks that aren't among `played` didn't play.
pub fn Desk.finish_day(edit self, played: [Place]) {
  spec before = old @plan
  claim @plan.league == before.league and @plan.limits == before.limits
  claim moves_the_clock(before, @plan)
  claim clears_todays_seats(before, @plan) and clears_todays_refusals(before, @plan)
  claim puts_back_todays_referees(before, @plan)
  claim counts_late_yeses(before, @plan, played)
  claim adds_the_day(before, @plan, played)
  claim keeps_appearances(before, @plan, played)

  picks = todays_picks(@plan)
  @note_late_yeses(picks.filter(it => played.has(it)))
  not_played = picks.filter(it => not played.has(it))

  // `release_all` only says how many appearances come back if no place is listed twice.
  prove not_played.all_distinct(it => it)

  // It counts them from the plan as it is now, and the claims count from `before`. The late yeses
  // moved no seat, so the two agree.
  spec asked = @plan
  prove every person: Person {
    appearances_of(asked, person) == appearances_of(before, person)
  }

  prove every person: Person {
    places_held(asked, not_played, person) == places_held(before, not_played, person)
  }

  @release_all(not_played)

  // `adds_the_day` asks for some plan that has the teams as they played, and this is it.
  prove is_as_played(@plan, before, played)
  @close_day()
}

// They go by start time, home team first, and then in the order of the cards.
pub fn todays_picks(plan: Plan) -> List<Place> {
  claim every place: Place { result.has(place) == is_todays_pick(plan, place) }
  claim result.all_distinct(it => it)
  claim every i in 1..result.size { is_listed_no_later(plan, result[i - 1], result[i]) }

  var picks = List<Place>()
  for index, sheet in plan.sheets {
    invariant every place: Place {
      picks.has(place) == (place.sheet < index and is_todays_pick(plan, place))
    }

    invariant picks.all_distinct(it => it)

    if not plan.is_today(sheet) { continue }
    picks += plan.places(index).filter(it => plan.seat(it).status is :borrowed(_, _))
  }

  picks.sorted_by(it => (plan.sheets[it.sheet].fixture.period.from, it.sheet, it.seat))
}

// Someone who played without having said yes has as good as said it now.
fn Desk.note_late_yeses(edit self, places: [Place]) {
  spec before = old @plan
  claim identical(@plan, Plan { ..before, asks: @plan.asks })
  claim costs_turns(before, @plan, yet_to_say_yes(before, places))

  for done, place in places {
    invariant costs_turns(before, @plan, yet_to_say_yes(before, places[..done]))

    if @plan.seat(place).status is :borrowed(person, false) { @note_asked(copy person) }
  }
}

fn Desk.close_day(edit self) {
  spec before = old @plan
  claim @plan.league == before.league
    and @plan.limits == before.limits
    and @plan.asks == before.asks
  claim moves_the_clock(before, @plan)
  claim clears_todays_seats(before, @plan) and clears_todays_refusals(before, @plan)
  claim puts_back_todays_referees(before, @plan)
  claim files_today(before, before.season, @plan.season)
  claim every person in before.league.people {
    appearances_of(@plan, person) == appearances_of(before, person)
  }

  @plan.season.history += record_of_today(@plan)
  reopen_todays_matches(edit @plan)
  @plan.calendar = @plan.calendar.next_match_day()

  // Each pick that has left its seat now counts once in History.
  prove every person in before.league.people {
    appearances_of(@plan, person) == appearances_of(before, person)
  } by {
    picks_become_places(before, @plan, person)
  }
}

fn record_of_today(plan: Plan) -> List<FinishedSheet> {
  claim records_today(result, plan)

  plan.sheets.filter(it => plan.is_today(it)).map(it => record_of(it, plan.calendar.week))
}

fn record_of(sheet: Sheet, week: Week) -> FinishedSheet {
  claim is_record_of(result, sheet, week)

  gaps = sheet.seats
    .filter(seat => seat.status is not :present)
    .map(seat => Gap { regular: seat.regular.name, substitute: seat.substitute()?.name })

  FinishedSheet {
    week,
    day: sheet.fixture.period.day,
    team: sheet.team,
    opponent: sheet.opponent(),
    gaps,
    rating: sheet.rating(),
    usual_rating: sheet.usual_rating(),
  }
}

// Today's matches come round again, with nobody missing, no refusals and their usual referees.
fn reopen_todays_matches(edit plan: Plan) {
  proved require every it in plan.appointments { plan.league.fixtures.has(it.fixture) }
  claim identical(plan, Plan {
    ..old plan,
    sheets: plan.sheets,
    refusals: plan.refusals,
    appointments: plan.appointments,
  })

  claim clears_todays_seats(old plan, plan) and clears_todays_refusals(old plan, plan)
  claim puts_back_todays_referees(old plan, plan)

  finished = plan.league.fixtures.filter(it => it.period.day == plan.calendar.today)
  plan.refusals.retain(no => not finished.any(fixture => fixture.id == no.fixture_id))
  plan.appointments.retain(it => it.fixture.period.day != plan.calendar.today)
  plan.sheets = plan.sheets.map(it => if plan.is_today(it) { with_all_present(it) } else { it })
}

fn with_all_present(sheet: Sheet) -> Sheet {
  Sheet { ..sheet, seats: sheet.seats.map(seat => Seat { ..seat, status: :present }) }
}
