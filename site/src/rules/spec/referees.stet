// Who may referee a match, and the order in which they're offered, written out for the prover.
import ../league { Fixture, League, Person }
import ../plan { Appointment, Plan }
import ./figures { is_due_to_play, is_out_on, referee_of, stands_in }

// They work in the building or are its usual referee, and have no meeting, match of their own team
// or other refereeing at that time.
pub spec fn is_free_to_referee(
  league: League,
  appointments: [Appointment],
  person: Person,
  fixture: Fixture,
) -> Bool {
  (person.building == fixture.building or person.name == fixture.usual_referee.name)
    and (every meeting in person.meetings { not meeting.period.overlaps(fixture.period) })
    and every other in league.fixtures {
      if other.period.overlaps(fixture.period) {
        not is_due_to_play(person, other)
          and (other.id == fixture.id or referee_of(appointments, other).name != person.name)
      }
    }
}

pub spec fn should_be_offered_as_referee(plan: Plan, person: Person, fixture: Fixture) -> Bool {
  plan.league.people.has(person)
    and is_free_to_referee(plan.league, plan.appointments, person, fixture)
    and not is_out_on(plan, person, fixture.period.day)
}

// The usual referee comes first, and the rest go by name.
pub spec fn is_offered_before(fixture: Fixture, a: Person, b: Person) -> Bool {
  usual = fixture.usual_referee.name
  a.name == usual or (b.name != usual and a.name <= b.name)
}

pub spec fn is_standing_in_during(plan: Plan, person: Person, fixture: Fixture) -> Bool {
  any sheet in plan.sheets {
    sheet.fixture.period.overlaps(fixture.period) and stands_in(person, sheet)
  }
}

// What has to stay true of every referee whom a captain has chosen.
pub spec fn appointments_hold(league: League, appointments: [Appointment]) -> Bool {
  appointments.all_distinct(it => it.fixture.id) and every it in appointments {
    league.fixtures.has(it.fixture)
      and league.people.has(it.person)
      and is_free_to_referee(league, appointments, it.person, it.fixture)
  }
}
