// Picking a substitute, and releasing one.
part of desk

pub fn Desk.pick(edit self, place: Place, person: Person) {
  require @plan.has(place)
  claim succeeds == should_be_offered(old @plan, place, person)
  claim if fails {
    identical(self, old self)
  } else {
    identical(@plan, with_status(old @plan, place, :borrowed(person, false)))
  }

  // A pick never leads the captain into a dead end.
  claim if succeeds {
    @plan.has(place) and can_be_completed(@plan, @plan.sheets[place.sheet])
  }

  if not shortlist(@plan, place).has(person) { fail Objection.out_of_date }
  @borrow(place, person, false)
  proof leaves_no_dead_end(old @plan, @plan, place, person)
}

pub fn Desk.release(edit self, place: Place, person: Person) {
  require @plan.has(place)
  claim succeeds == holds(person, seat_at(old @plan, place))
  claim if fails {
    identical(self, old self)
  } else {
    identical(@plan, with_status(old @plan, place, :vacant))
  }

  if not @plan.seat(place).borrows(person) { fail Objection.out_of_date }
  @vacate(place)
}

fn Desk.borrow(edit self, place: Place, person: Person, is_confirmed: Bool) {
  require @plan.has(place)
  proved require @plan.league.people.has(person)
  proved require can_borrow(@plan, place, person)
  claim identical(@plan, with_status(old @plan, place, :borrowed(person, is_confirmed)))

  set_status(edit @plan, place, :borrowed(person, is_confirmed))
  prove nobody_is_double_booked(@plan.sheets)
}

// Whether the pick breaks no rule in itself, whatever it leaves for the other vacancies.
pub fn can_borrow(plan: Plan, place: Place, person: Person) -> Bool {
  require plan.has(place)
  spec team = plan.sheets[place.sheet]
  spec is_busy = any other in plan.sheets {
    other.fixture.period.overlaps(team.fixture.period) and stands_in(person, other)
  }

  claim result
    == (seat_at(plan, place).status is :vacant
      and may_hold(plan, person, team.fixture, seat_at(plan, place).position)
      and not is_busy
      and not is_out_on(plan, person, team.fixture.period.day)
      and appearances_of(plan, person) < plan.limits.appearances
      and team_rating(team) + person.rating <= plan.limits.rating)

  sheet = plan.sheets[place.sheet]
  plan.seat(place).status is :vacant
    and person.positions.has(plan.seat(place).position)
    and plan.obstacle(person, sheet.fixture) is none
    and sheet.rating() + person.rating <= plan.limits.rating
}
