// The brief's rules, written out for the prover. None of this runs. It deliberately doesn't call
// the functions that decide who is available, so that a slip in one of them can't hide here too.
import ./cover { is_cover, total_rating }
import ./league { Fixture, League, Person, Position }
import ./plan { LastAsked, Limits, Place, Plan }
import ./sheet { Sheet, vacant_positions }

pub spec fn has_a_part_in(person: Person, fixture: Fixture) -> Bool {
  fixture.referee == person
    or (any regular in fixture.home.regulars { regular.person == person })
    or (any regular in fixture.away.regulars { regular.person == person })
}

// They work in the building, and have no meeting, match or refereeing at that time.
pub spec fn can_attend(league: League, person: Person, fixture: Fixture) -> Bool {
  person.building == fixture.building
    and (every meeting in person.meetings { not meeting.period.overlaps(fixture.period) })
    and every other in league.fixtures {
      not (other.period.overlaps(fixture.period) and has_a_part_in(person, other))
    }
}

// The sheet doesn't borrow them at that time, or have them down as missing that day.
pub spec fn leaves_free(sheet: Sheet, person: Person, fixture: Fixture) -> Bool {
  period = sheet.fixture.period
  every seat in sheet.seats {
    not (period.overlaps(fixture.period) and seat.substitute() == person)
      and not (period.day == fixture.period.day
        and seat.regular == person
        and seat.status != :present)
  }
}

pub spec fn may_be_asked(plan: Plan, person: Person, fixture: Fixture) -> Bool {
  opaque
  plan.league.people.has(person)
    and can_attend(plan.league, person, fixture)
    and (every sheet in plan.sheets { leaves_free(sheet, person, fixture) })
    and (every no in plan.refusals { no.person != person or no.fixture_id != fixture.id })
    and plan.appearances(person) < plan.limits.appearances
}

// With this person in the place, there is some way to fill all the other vacancies within the cap.
pub spec fn leaves_room(plan: Plan, place: Place, person: Person) -> Bool {
  opaque

  require plan.has(place)

  sheet = plan.sheets[place.sheet]
  any others: List<Person> {
    is_cover(others, sheet.other_vacancies(place.seat), plan.available(sheet.fixture), [person])
      and sheet.rating() + person.rating + total_rating(others) <= plan.limits.rating
  }
}

pub spec fn can_be_completed(plan: Plan, sheet: Sheet) -> Bool {
  any rest: List<Person> {
    is_cover(rest, vacant_positions(sheet.seats), plan.available(sheet.fixture), [])
      and sheet.rating() + total_rating(rest) <= plan.limits.rating
  }
}

pub spec fn should_be_offered(plan: Plan, place: Place, person: Person) -> Bool {
  plan.has(place)
    and plan.seat(place).status is :vacant
    and may_be_asked(plan, person, plan.sheets[place.sheet].fixture)
    and person.positions.has(plan.seat(place).position)
    and leaves_room(plan, place, person)
}

pub spec fn was_asked_no_later(a: LastAsked, b: LastAsked) -> Bool {
  match (a, b) {
    (:not_yet, _) | (:days_ago(_), :today(_)) => true
    (:days_ago(a_days), :days_ago(b_days)) => a_days >= b_days
    (:today(a_turn), :today(b_turn)) => a_turn <= b_turn
    else => false
  }
}

// Whoever is nearer the ideal rating comes first, and then whoever was asked longest ago.
pub spec fn may_come_before(plan: Plan, ideal: Int, a: Person, b: Person) -> Bool {
  (a_gap, b_gap) = ((a.rating - ideal).abs(), (b.rating - ideal).abs())
  a_gap < b_gap or (a_gap == b_gap and was_asked_no_later(plan.last_asked(a), plan.last_asked(b)))
}

pub spec fn may_hold(plan: Plan, person: Person, fixture: Fixture, position: Position) -> Bool {
  can_attend(plan.league, person, fixture)
    and person.positions.has(position)
    and (every no in plan.refusals { no.person != person or no.fixture_id != fixture.id })
}

pub spec fn substitutes_may_play(plan: Plan) -> Bool {
  every sheet in plan.sheets {
    every seat in sheet.seats {
      if seat.status is :borrowed(person, _) {
        may_hold(plan, person, sheet.fixture, seat.position)
      }
    }
  }
}

pub spec fn is_within(plan: Plan, limits: Limits) -> Bool {
  every sheet in plan.sheets {
    every seat in sheet.seats {
      if seat.status is :borrowed(person, _) {
        sheet.rating() <= limits.rating and plan.appearances(person) <= limits.appearances
      }
    }
  }
}

pub spec fn nobody_is_double_booked(sheets: [Sheet]) -> Bool {
  every a, first in sheets {
    every b, second in sheets {
      every i, seat in first.seats {
        every j, other in second.seats {
          if first.fixture.period.overlaps(second.fixture.period)
              and seat.status is :borrowed(person, _)
              and other.borrows(person) {
            a == b and i == j
          }
        }
      }
    }
  }
}

// What has to stay true of every pick, whatever happens after it's made.
pub spec fn keeps_rules(plan: Plan) -> Bool {
  substitutes_may_play(plan)
    and is_within(plan, plan.limits)
    and nobody_is_double_booked(plan.sheets)
}
