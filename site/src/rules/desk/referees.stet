// Who can referee a match, the order in which they're offered, and choosing one.
part of desk

// This leaves out whether they've dropped out, since a referee who does so stays until replaced.
fn can_referee(plan: Plan, person: Person, fixture: Fixture) -> Bool {
  claim result == is_free_to_referee(plan.league, plan.appointments, person, fixture)

  period = fixture.period
  (person.building == fixture.building or person.is_same_as(fixture.usual_referee))
    and not person.is_in_meeting(period)
    and not plan.league.is_playing(person, period)
    and not plan.league.fixtures.any(other => {
      other.id != fixture.id and other.period.overlaps(period) and plan.referees(person, other)
    })
}

// The usual referee comes first, and the rest go by name.
pub fn referee_choices(plan: Plan, fixture: Fixture) -> List<Person> {
  claim every person: Person {
    result.has(person) == should_be_offered_as_referee(plan, person, fixture)
  }

  claim result.all_distinct(it => it.name)
  claim every i in 1..result.size { is_offered_before(fixture, result[i - 1], result[i]) }

  plan.league.people
    .filter(
      it => can_referee(plan, it, fixture) and not plan.has_dropped_out(it, fixture.period.day)
    )
    .sorted_by(it => (not it.is_same_as(fixture.usual_referee), it.name[..]))
}

// Someone who is picked as a substitute at that time is refused, so no captain loses one unawares.
pub fn Desk.set_referee(edit self, fixture: Fixture, person: Person) {
  require @plan.league.fixtures.has(fixture)
  claim succeeds == may_referee(old @plan, person, fixture)
  claim identical(@plan, Plan { ..old @plan, appointments: @plan.appointments })
  claim if fails {
    identical(self, old self)
  } else {
    appoints_only(old @plan, @plan, fixture, person)
  }

  claim every anyone: Person {
    appearances_of(@plan, anyone) == appearances_of(old @plan, anyone)
  }

  if not referee_choices(@plan, fixture).has(person) { fail Objection.out_of_date }
  for sheet in @plan.sheets {
    if sheet.fixture.period.overlaps(fixture.period) and sheet.borrows(person) {
      fail Objection.standing_in(person.name, sheet.team)
    }
  }

  if @plan.referees(person, fixture) { return }
  spec before = @plan
  @plan.appointments.retain(it => it.fixture.id != fixture.id)
  if not person.is_same_as(fixture.usual_referee) {
    @plan.appointments.push(Appointment { fixture, person })
  }

  // The desk's claims ask who referees each match, and only this one's referee has changed.
  prove appoints_only(before, @plan, fixture, person)

  // The other chosen referees are still free, since none of them is this person at the same time.
  prove every it in before.appointments {
    if it.fixture.id != fixture.id and it.fixture.period.overlaps(fixture.period) {
      it.person.name != person.name
    }
  }
}

// Whatever captains have done, they haven't left a referee due in two places at once. Only the
// league's own fixtures could do that.
pub proof fn no_referee_is_double_booked(desk: Desk, fixture: Fixture) {
  require desk.plan.league.fixtures.has(fixture)

  spec plan = desk.plan
  spec name = referee_of(plan.appointments, fixture).name
  spec is_usual = name == fixture.usual_referee.name
  claim every sheet in plan.sheets {
    every seat in sheet.seats {
      if sheet.fixture.period.overlaps(fixture.period) {
        (is_usual or seat.regular.name != name)
          and not (seat.status is :borrowed(substitute, _) and substitute.name == name)
      }
    }
  }

  claim every other in plan.league.fixtures {
    if other.id != fixture.id
        and other.period.overlaps(fixture.period)
        and referee_of(plan.appointments, other).name == name {
      is_usual and name == other.usual_referee.name
    }
  }
}
