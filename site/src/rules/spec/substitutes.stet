// Who may stand in, who is offered and in what order, written out for the prover.
//
// Nothing in this folder runs. It deliberately doesn't call the code that decides who is available
// or works out a figure, so that a slip there can't hide here too. The few functions that it does
// call have claims that say exactly what they return.
import ../league { Fixture, League, Person, Position }
import ../plan { Appointment, Limits, Place, Plan }
import ../sheet { Sheet }
import ./figures {
  appearances_of, combined_rating, distance_from_usual, distance_with, holds, is_due_to_play,
  is_out_on, open_positions, referee_of, seat_at, team_rating, was_asked_no_later,
}

// They work in the building, and have no meeting, match or refereeing at that time.
pub spec fn can_attend(
  league: League,
  appointments: [Appointment],
  person: Person,
  fixture: Fixture,
) -> Bool {
  person.building == fixture.building
    and (every meeting in person.meetings { not meeting.period.overlaps(fixture.period) })
    and every other in league.fixtures {
      if other.period.overlaps(fixture.period) {
        not is_due_to_play(person, other) and referee_of(appointments, other).name != person.name
      }
    }
}

// The sheet doesn't borrow them at that time, or have them down as missing that day.
pub spec fn leaves_free(sheet: Sheet, person: Person, fixture: Fixture) -> Bool {
  period = sheet.fixture.period
  every seat in sheet.seats {
    not (period.overlaps(fixture.period) and holds(person, seat))
      and not (period.day == fixture.period.day
        and seat.regular.name == person.name
        and seat.status != :present)
  }
}

pub spec fn may_be_asked(plan: Plan, person: Person, fixture: Fixture) -> Bool {
  opaque
  plan.league.people.has(person)
    and can_attend(plan.league, plan.appointments, person, fixture)
    and (every sheet in plan.sheets { leaves_free(sheet, person, fixture) })
    and (every no in plan.refusals { no.person != person or no.fixture_id != fixture.id })
    and appearances_of(plan, person) < plan.limits.appearances
}

// A cover has a different person for each position, who can play it, is free and isn't taken.
pub spec fn is_cover(
  cover: [Person],
  positions: [Position],
  free: [Person],
  taken: [Person],
) -> Bool {
  cover.size == positions.size and every i in 0..cover.size {
    cover[i].positions.has(positions[i])
      and free.has(cover[i])
      and not taken.has(cover[i])
      and every earlier in 0..i { cover[earlier] != cover[i] }
  }
}

// With this person in the place, these people can fill all the other vacancies within the cap.
pub spec fn fills_the_others(plan: Plan, place: Place, person: Person, others: [Person]) -> Bool {
  require plan.has(place)

  sheet = plan.sheets[place.sheet]
  is_cover(others, open_positions(sheet.seats.without(place.seat)), plan.available(sheet.fixture), [
    person,
  ]) and team_rating(sheet) + person.rating + combined_rating(others) <= plan.limits.rating
}

pub spec fn leaves_room(plan: Plan, place: Place, person: Person) -> Bool {
  opaque

  require plan.has(place)

  any others: List<Person> { fills_the_others(plan, place, person, others) }
}

// The rules allow these people to fill the sheet's vacancies, in order.
pub spec fn completes(plan: Plan, sheet: Sheet, rest: [Person]) -> Bool {
  is_cover(rest, open_positions(sheet.seats), plan.available(sheet.fixture), [])
    and team_rating(sheet) + combined_rating(rest) <= plan.limits.rating
}

pub spec fn can_be_completed(plan: Plan, sheet: Sheet) -> Bool {
  any rest: List<Person> { completes(plan, sheet, rest) }
}

// No allowed way of filling the sheet's vacancies comes nearer than this to its usual rating.
pub spec fn none_is_nearer(plan: Plan, sheet: Sheet, distance: Int) -> Bool {
  every rest: List<Person> {
    if completes(plan, sheet, rest) { distance <= distance_with(sheet, rest) }
  }
}

pub spec fn should_be_offered(plan: Plan, place: Place, person: Person) -> Bool {
  plan.has(place)
    and seat_at(plan, place).status is :vacant
    and may_be_asked(plan, person, plan.sheets[place.sheet].fixture)
    and person.positions.has(seat_at(plan, place).position)
    and leaves_room(plan, place, person)
}

// They should be offered for the place, if the rating cap were high enough.
pub spec fn suits_at_some_rating(plan: Plan, place: Place, person: Person) -> Bool {
  if not plan.has(place) { return false }

  (sheet, seat) = (plan.sheets[place.sheet], seat_at(plan, place))
  other_vacancies = open_positions(sheet.seats.without(place.seat))
  seat.status is :vacant
    and may_be_asked(plan, person, sheet.fixture)
    and person.positions.has(seat.position)
    and any others: List<Person> {
      is_cover(others, other_vacancies, plan.available(sheet.fixture), [person])
    }
}

pub spec fn is_listed(plan: Plan, sheet: Size, person: Person) -> Bool {
  any place: Place {
    place.sheet == sheet and should_be_offered(plan, place, person)
  }
}

// They're on none of the sheet's lists, and would be on one if the rating cap were high enough.
pub spec fn is_kept_out_by_the_cap(plan: Plan, sheet: Size, person: Person) -> Bool {
  not is_listed(plan, sheet, person) and any place: Place {
    place.sheet == sheet and suits_at_some_rating(plan, place, person)
  }
}

// Whoever leaves the team nearer its usual rating comes first, and then whoever was asked longest
// ago.
pub spec fn may_come_before(plan: Plan, place: Place, a: Person, b: Person) -> Bool {
  require plan.has(place)

  (sheet, seat) = (plan.sheets[place.sheet], seat_at(plan, place))
  (a_gap, b_gap) = (distance_from_usual(sheet, seat, a), distance_from_usual(sheet, seat, b))
  a_gap < b_gap or (a_gap == b_gap and was_asked_no_later(plan.asks, a, b))
}

pub spec fn may_hold(plan: Plan, person: Person, fixture: Fixture, position: Position) -> Bool {
  can_attend(plan.league, plan.appointments, person, fixture)
    and person.positions.has(position)
    and (every no in plan.refusals { no.person != person or no.fixture_id != fixture.id })
}

pub spec fn substitutes_may_play(plan: Plan) -> Bool {
  every sheet in plan.sheets {
    every seat in sheet.seats {
      if seat.status is :borrowed(person, _) {
        may_hold(plan, person, sheet.fixture, seat.position)
      }
    }
  }
}

pub spec fn is_within(plan: Plan, limits: Limits) -> Bool {
  every sheet in plan.sheets {
    every seat in sheet.seats {
      if seat.status is :borrowed(person, _) {
        team_rating(sheet) <= limits.rating and appearances_of(plan, person) <= limits.appearances
      }
    }
  }
}

pub spec fn nobody_is_double_booked(sheets: [Sheet]) -> Bool {
  every a, first in sheets {
    every b, second in sheets {
      every i, seat in first.seats {
        every j, other in second.seats {
          if first.fixture.period.overlaps(second.fixture.period)
              and seat.status is :borrowed(person, _)
              and holds(person, other) {
            a == b and i == j
          }
        }
      }
    }
  }
}

pub spec fn counts_on_no_dropout(plan: Plan) -> Bool {
  every sheet in plan.sheets {
    every seat in sheet.seats {
      if seat.status is :borrowed(person, _) {
        not is_out_on(plan, person, sheet.fixture.period.day)
      }
    }
  }
}

// What has to stay true of every pick, whatever happens after it's made.
pub spec fn keeps_rules(plan: Plan) -> Bool {
  substitutes_may_play(plan)
    and is_within(plan, plan.limits)
    and nobody_is_double_booked(plan.sheets)
    and counts_on_no_dropout(plan)
}
