// What each change does to the plan, and what it leaves alone, written out for the prover.
import ../change { Change }
import ../league { Fixture, Person }
import ../plan { Ask, Place, Plan, Refusal }
import ../sheet { Seat, Sheet, Status }
import ./figures {
  day_asked, distance_with, holds, is_lent_that_day, referee_of, seat_at, stands_in, team_rating,
  was_asked_no_later,
}
import ./referees { is_standing_in_during, should_be_offered_as_referee }
import ./substitutes { can_be_completed, is_within, none_is_nearer, should_be_offered }
import ./time_passing {
  adds_the_day, begins_a_season, counts_late_yeses, is_for_today, keeps_appearances,
  moves_the_clock, plays_today, puts_back_todays_referees,
}

// The same plan, apart from who is in one seat.
pub spec fn with_status(plan: Plan, place: Place, status: Status) -> Plan {
  require plan.has(place)

  sheet = plan.sheets[place.sheet]
  seats = sheet.seats.with_item_at(place.seat, Seat { ..sheet.seats[place.seat], status })
  Plan { ..plan, sheets: plan.sheets.with_item_at(place.sheet, Sheet { ..sheet, seats }) }
}

// They're the same plan, apart from these places being vacant.
pub spec fn vacates_only(before: Plan, after: Plan, places: [Place]) -> Bool {
  identical(after, Plan { ..before, sheets: after.sheets }) and every place: Place {
    after.has(place) == before.has(place)
      and if before.has(place) {
        seat_at(after, place).status
          == if places.has(place) { :vacant } else { seat_at(before, place).status }
      }
  }
}

// This person is now behind everyone else in turn, and the others are in the order that they were.
pub spec fn goes_last(before: [Ask], after: [Ask], person: Person) -> Bool {
  opaque
  (every other: Person {
    other == person or not was_asked_no_later(after, person, other)
  })
    and every a: Person {
      every b: Person {
        if a != person and b != person {
          was_asked_no_later(after, a, b) == was_asked_no_later(before, a, b)
        }
      }
    }
}

// This person was last asked on this day, and everyone else when they were before.
pub spec fn dates_only(before: [Ask], after: [Ask], person: Person, day: Size) -> Bool {
  opaque
  every anyone: Person {
    day_asked(after, anyone) == if anyone == person { day } else { day_asked(before, anyone) }
  }
}

// They go last in turn, and show as asked today.
pub spec fn costs_a_turn(before: Plan, after: Plan, person: Person) -> Bool {
  goes_last(before.asks, after.asks, person)
    and dates_only(before.asks, after.asks, person, before.calendar.days_passed)
}

// They're the same plan, apart from picks for one sheet's vacancies that nobody has answered yet.
pub spec fn only_adds_picks(before: Plan, after: Plan, sheet: Size) -> Bool {
  identical(after, Plan { ..before, sheets: after.sheets }) and every place: Place {
    after.has(place) == before.has(place)
      and if before.has(place) {
        (was, now) = (seat_at(before, place).status, seat_at(after, place).status)
        now == was or (place.sheet == sheet and was is :vacant and now is :borrowed(_, false))
      }
  }
}

// Exactly which changes are accepted.
pub spec fn is_allowed(change: Change, plan: Plan) -> Bool {
  match change {
    :pick(place, person) => should_be_offered(plan, place, person)
    :release(place, person) | :ask(place, person) | :confirm(place, person) =>
      plan.has(place) and holds(person, seat_at(plan, place))
    :refuse(place, person) => plan.has(place) and may_refuse(plan, place, person)
    :come_back(place) => plan.has(place) and may_come_back(plan, place)
    :set_limits(limits) => is_within(plan, limits)
    :set_referee(fixture, person) => may_referee(plan, person, fixture)
    :drop_out(_) | :withdraw_refusal(_) | :pick_the_rest(_) | :finish_day(_) | :start_season => true
  }
}

// Someone who holds another seat in the match has to be asked about that one.
pub spec fn may_refuse(plan: Plan, place: Place, person: Person) -> Bool {
  require plan.has(place)

  holds(person, seat_at(plan, place)) or every sheet in plan.sheets {
    not (sheet.fixture.id == plan.sheets[place.sheet].fixture.id and stands_in(person, sheet))
  }
}

// Someone who is picked as a substitute at that time has to be released first.
pub spec fn may_referee(plan: Plan, person: Person, fixture: Fixture) -> Bool {
  should_be_offered_as_referee(plan, person, fixture)
    and not is_standing_in_during(plan, person, fixture)
}

pub spec fn may_come_back(plan: Plan, place: Place) -> Bool {
  require plan.has(place)

  team = with_status(plan, place, :present).sheets[place.sheet]
  team_rating(team) <= plan.limits.rating
    or every seat in team.seats { seat.status is not :borrowed(_, _) }
}

// All that an accepted change does, and all that it leaves alone. `apply` and `saved_after` both
// claim this, so a new condition only has to be added here.
pub spec fn has_its_effects(change: Change, before: Plan, after: Plan) -> Bool {
  picks_follow(change, before, after)
    and seats_follow(change, before, after)
    and refusals_follow(change, before, after)
    and turns_follow(change, before, after)
    and limits_follow(change, before, after)
    and referees_follow(change, before, after)
    and season_follows(change, before, after)
}

// A pick leaves a team that can be completed, and "Pick for me" completes any team that can be, as
// near its usual rating as it can be.
spec fn picks_follow(change: Change, before: Plan, after: Plan) -> Bool {
  match change {
    :pick(place, _) => after.has(place) and can_be_completed(after, after.sheets[place.sheet])
    :pick_the_rest(sheet)
      if before.sheets.get(sheet) is some(team) and can_be_completed(before, team) => sheet
          < after.sheets.size
        and every seat in after.sheets[sheet].seats { seat.status is not :vacant }
        and none_is_nearer(before, team, distance_with(after.sheets[sheet], []))
    :pick_the_rest(_) => after == before
    else => true
  }
}

// A player who drops out leaves their own seat, and each that they hold as a substitute that day.
pub spec fn is_vacated_by_dropout(plan: Plan, own: Place, place: Place) -> Bool {
  require plan.has(place)

  plan.has(own)
    and seat_at(plan, own).status is :present
    and (place == own or is_lent_that_day(plan, own, place))
}

spec fn seat_follows(change: Change, before: Plan, place: Place, now: Status) -> Bool {
  require before.has(place)

  was = seat_at(before, place)
  match change {
    :drop_out(at) if is_vacated_by_dropout(before, at, place) => now is :vacant
    :come_back(at) if at == place => now is :present
    :pick(at, person) if at == place => was.status is :vacant and now == :borrowed(person, false)
    :release(at, person) if at == place => holds(person, was) and now is :vacant
    :confirm(at, person) if at == place => holds(person, was) and now == :borrowed(person, true)
    :refuse(at, person) if at == place and holds(person, was) => now is :vacant
    :pick_the_rest(sheet) if sheet == place.sheet and was.status is :vacant =>
      now is :vacant | :borrowed(_, false)
    :finish_day(_) if plays_today(before, before.sheets[place.sheet]) => now is :present
    else => now == was.status
  }
}

// A change does its work on the seats that it concerns, and every other pick and yes stays as it
// was.
spec fn seats_follow(change: Change, before: Plan, after: Plan) -> Bool {
  every place: Place {
    if before.has(place) {
      after.has(place) and seat_follows(change, before, place, seat_at(after, place).status)
    }
  }
}

// A refusal only comes by being recorded, and only goes by being withdrawn or with its match.
spec fn refusals_follow(change: Change, before: Plan, after: Plan) -> Bool {
  every no: Refusal {
    after.refusals.has(no) == match change {
      :refuse(place, person)
        if no.person == person and before.sheets.get(place.sheet)?.fixture.id == no.fixture_id =>
          true
      :withdraw_refusal(withdrawn) if withdrawn == no => false
      :finish_day(_) if is_for_today(before, no) => false
      else => before.refusals.has(no)
    }
  }
}

// A copied message, a yes or a no costs a turn, and so does playing without a yes. Nothing else
// does.
spec fn turns_follow(change: Change, before: Plan, after: Plan) -> Bool {
  match change {
    :ask(_, person) | :confirm(_, person) | :refuse(_, person) =>
      costs_a_turn(before, after, person)
    :finish_day(played) => counts_late_yeses(before, after, played)
    else => after.asks == before.asks
  }
}

spec fn limits_follow(change: Change, before: Plan, after: Plan) -> Bool {
  after.limits == if change is :set_limits(limits) { limits } else { before.limits }
}

// This person is now the match's referee, and every other match has the one that it had.
pub spec fn appoints_only(before: Plan, after: Plan, fixture: Fixture, person: Person) -> Bool {
  referee_of(after.appointments, fixture).name == person.name
    and every other in before.league.fixtures {
      other.id == fixture.id
        or referee_of(after.appointments, other) == referee_of(before.appointments, other)
    }
}

// A referee stays until they're replaced or their match is finished, even if they drop out.
spec fn referees_follow(change: Change, before: Plan, after: Plan) -> Bool {
  match change {
    :set_referee(fixture, person) => appoints_only(before, after, fixture, person)
    :finish_day(_) => puts_back_todays_referees(before, after)
    else => after.appointments == before.appointments
  }
}

// Only finishing a day or starting a season moves the clock or touches History.
spec fn season_follows(change: Change, before: Plan, after: Plan) -> Bool {
  match change {
    :finish_day(played) => moves_the_clock(before, after)
      and adds_the_day(before, after, played)
      and keeps_appearances(before, after, played)
    :start_season => begins_a_season(before, after)
    else => after.calendar == before.calendar and after.season == before.season
  }
}
