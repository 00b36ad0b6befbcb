// The brief's rules, written out for the prover. None of this runs. It deliberately doesn't call
// the code that decides who is available or works out a figure, so that a slip there can't hide
// here too. The few functions that it does call have claims that say exactly what they return.
import ./cover { is_cover }
import ./figures {
  appearances_of, combined_rating, distance_from_usual, distance_with, holds, open_positions,
  referee_of, seat_at, stands_in, team_rating, was_asked_no_later,
}
import ./league { Fixture, League, Person, Position }
import ./period { Day }
import ./plan { Appointment, Limits, Place, Plan }
import ./sheet { Sheet }

// A fixture has its own record of each person, so it's the name that says who they are.
pub spec fn is_due_to_play(person: Person, fixture: Fixture) -> Bool {
  (any regular in fixture.home.regulars { regular.person.name == person.name })
    or (any regular in fixture.away.regulars { regular.person.name == person.name })
}

// They work in the building, and have no meeting, match or refereeing at that time.
pub spec fn can_attend(
  league: League,
  appointments: [Appointment],
  person: Person,
  fixture: Fixture,
) -> Bool {
  person.building == fixture.building
    and (every meeting in person.meetings { not meeting.period.overlaps(fixture.period) })
    and every other in league.fixtures {
      if other.period.overlaps(fixture.period) {
        not is_due_to_play(person, other) and referee_of(appointments, other).name != person.name
      }
    }
}

// The sheet doesn't borrow them at that time, or have them down as missing that day.
pub spec fn leaves_free(sheet: Sheet, person: Person, fixture: Fixture) -> Bool {
  period = sheet.fixture.period
  every seat in sheet.seats {
    not (period.overlaps(fixture.period) and holds(person, seat))
      and not (period.day == fixture.period.day
        and seat.regular.name == person.name
        and seat.status != :present)
  }
}

pub spec fn may_be_asked(plan: Plan, person: Person, fixture: Fixture) -> Bool {
  opaque
  plan.league.people.has(person)
    and can_attend(plan.league, plan.appointments, person, fixture)
    and (every sheet in plan.sheets { leaves_free(sheet, person, fixture) })
    and (every no in plan.refusals { no.person != person or no.fixture_id != fixture.id })
    and appearances_of(plan, person) < plan.limits.appearances
}

// With this person in the place, these people can fill all the other vacancies within the cap.
pub spec fn fills_the_others(plan: Plan, place: Place, person: Person, others: [Person]) -> Bool {
  require plan.has(place)

  sheet = plan.sheets[place.sheet]
  is_cover(others, open_positions(sheet.seats.without(place.seat)), plan.available(sheet.fixture), [
    person,
  ]) and team_rating(sheet) + person.rating + combined_rating(others) <= plan.limits.rating
}

pub spec fn leaves_room(plan: Plan, place: Place, person: Person) -> Bool {
  opaque

  require plan.has(place)

  any others: List<Person> { fills_the_others(plan, place, person, others) }
}

// The rules allow these people to fill the sheet's vacancies, in order.
pub spec fn completes(plan: Plan, sheet: Sheet, rest: [Person]) -> Bool {
  is_cover(rest, open_positions(sheet.seats), plan.available(sheet.fixture), [])
    and team_rating(sheet) + combined_rating(rest) <= plan.limits.rating
}

pub spec fn can_be_completed(plan: Plan, sheet: Sheet) -> Bool {
  any rest: List<Person> { completes(plan, sheet, rest) }
}

// No allowed way of filling the sheet's vacancies comes nearer than this to its usual rating.
pub spec fn none_is_nearer(plan: Plan, sheet: Sheet, distance: Int) -> Bool {
  every rest: List<Person> {
    if completes(plan, sheet, rest) { distance <= distance_with(sheet, rest) }
  }
}

pub spec fn should_be_offered(plan: Plan, place: Place, person: Person) -> Bool {
  plan.has(place)
    and seat_at(plan, place).status is :vacant
    and may_be_asked(plan, person, plan.sheets[place.sheet].fixture)
    and person.positions.has(seat_at(plan, place).position)
    and leaves_room(plan, place, person)
}

// They should be offered for the place, if the rating cap were high enough.
pub spec fn suits_at_some_rating(plan: Plan, place: Place, person: Person) -> Bool {
  if not plan.has(place) { return false }

  (sheet, seat) = (plan.sheets[place.sheet], seat_at(plan, place))
  other_vacancies = open_positions(sheet.seats.without(place.seat))
  seat.status is :vacant
    and may_be_asked(plan, person, sheet.fixture)
    and person.positions.has(seat.position)
    and any others: List<Person> {
      is_cover(others, other_vacancies, plan.available(sheet.fixture), [person])
    }
}

// Whoever leaves the team nearer its usual rating comes first, and then whoever was asked longest
// ago.
pub spec fn may_come_before(plan: Plan, place: Place, a: Person, b: Person) -> Bool {
  require plan.has(place)

  (sheet, seat) = (plan.sheets[place.sheet], seat_at(plan, place))
  (a_gap, b_gap) = (distance_from_usual(sheet, seat, a), distance_from_usual(sheet, seat, b))
  a_gap < b_gap or (a_gap == b_gap and was_asked_no_later(plan.asks, a, b))
}

pub spec fn may_hold(plan: Plan, person: Person, fixture: Fixture, position: Position) -> Bool {
  can_attend(plan.league, plan.appointments, person, fixture)
    and person.positions.has(position)
    and (every no in plan.refusals { no.person != person or no.fixture_id != fixture.id })
}

pub spec fn substitutes_may_play(plan: Plan) -> Bool {
  every sheet in plan.sheets {
    every seat in sheet.seats {
      if seat.status is :borrowed(person, _) {
        may_hold(plan, person, sheet.fixture, seat.position)
      }
    }
  }
}

pub spec fn is_within(plan: Plan, limits: Limits) -> Bool {
  every sheet in plan.sheets {
    every seat in sheet.seats {
      if seat.status is :borrowed(person, _) {
        team_rating(sheet) <= limits.rating and appearances_of(plan, person) <= limits.appearances
      }
    }
  }
}

pub spec fn nobody_is_double_booked(sheets: [Sheet]) -> Bool {
  every a, first in sheets {
    every b, second in sheets {
      every i, seat in first.seats {
        every j, other in second.seats {
          if first.fixture.period.overlaps(second.fixture.period)
              and seat.status is :borrowed(person, _)
              and holds(person, other) {
            a == b and i == j
          }
        }
      }
    }
  }
}

pub spec fn is_out_on(plan: Plan, person: Person, day: Day) -> Bool {
  any sheet in plan.sheets {
    sheet.fixture.period.day == day
      and any seat in sheet.seats { seat.regular.name == person.name and seat.status != :present }
  }
}

pub spec fn counts_on_no_dropout(plan: Plan) -> Bool {
  every sheet in plan.sheets {
    every seat in sheet.seats {
      if seat.status is :borrowed(person, _) {
        not is_out_on(plan, person, sheet.fixture.period.day)
      }
    }
  }
}

// What has to stay true of every pick, whatever happens after it's made.
pub spec fn keeps_rules(plan: Plan) -> Bool {
  substitutes_may_play(plan)
    and is_within(plan, plan.limits)
    and nobody_is_double_booked(plan.sheets)
    and counts_on_no_dropout(plan)
}

// They work in the building or are its usual referee, and have no meeting, match of their own team
// or other refereeing at that time.
pub spec fn is_free_to_referee(
  league: League,
  appointments: [Appointment],
  person: Person,
  fixture: Fixture,
) -> Bool {
  (person.building == fixture.building or person.name == fixture.usual_referee.name)
    and (every meeting in person.meetings { not meeting.period.overlaps(fixture.period) })
    and every other in league.fixtures {
      if other.period.overlaps(fixture.period) {
        not is_due_to_play(person, other)
          and (other.id == fixture.id or referee_of(appointments, other).name != person.name)
      }
    }
}

pub spec fn should_be_offered_as_referee(plan: Plan, person: Person, fixture: Fixture) -> Bool {
  plan.league.people.has(person)
    and is_free_to_referee(plan.league, plan.appointments, person, fixture)
    and not is_out_on(plan, person, fixture.period.day)
}

// The usual referee comes first, and the rest go by name.
pub spec fn is_offered_before(fixture: Fixture, a: Person, b: Person) -> Bool {
  usual = fixture.usual_referee.name
  a.name == usual or (b.name != usual and a.name <= b.name)
}

pub spec fn is_standing_in_during(plan: Plan, person: Person, fixture: Fixture) -> Bool {
  any sheet in plan.sheets {
    sheet.fixture.period.overlaps(fixture.period) and stands_in(person, sheet)
  }
}

// What has to stay true of every referee whom a captain has chosen.
pub spec fn appointments_hold(league: League, appointments: [Appointment]) -> Bool {
  appointments.all_distinct(it => it.fixture.id) and every it in appointments {
    league.fixtures.has(it.fixture)
      and league.people.has(it.person)
      and is_free_to_referee(league, appointments, it.person, it.fixture)
  }
}
