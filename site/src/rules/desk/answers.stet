// Asking someone, their yes or no, and the turn that each of those costs.
part of desk

// Records that a substitute has been sent the message, which costs a turn even if they never reply.
pub fn Desk.ask(edit self, place: Place, person: Person) {
  require @plan.has(place)
  claim succeeds == holds(person, seat_at(old @plan, place))
  claim identical(@plan, Plan { ..old @plan, asks: @plan.asks })
  claim if fails { identical(self, old self) } else { costs_a_turn(old @plan, @plan, person) }

  if not @plan.seat(place).borrows(person) { fail Objection.out_of_date }
  @note_asked(person)
}

pub fn Desk.confirm(edit self, place: Place, person: Person) {
  require @plan.has(place)
  spec confirmed = with_status(old @plan, place, :borrowed(person, true))
  claim succeeds == holds(person, seat_at(old @plan, place))
  claim if fails {
    identical(self, old self)
  } else {
    identical(@plan, Plan { ..confirmed, asks: @plan.asks })
  }

  claim if succeeds { costs_a_turn(old @plan, @plan, person) }

  if not @plan.seat(place).borrows(person) { fail Objection.out_of_date }
  set_status(edit @plan, place, :borrowed(person, true))
  @note_asked(person)
}

// Records a no from someone who was asked to take a place, whether or not they were picked for it.
pub fn Desk.refuse(edit self, place: Place, person: Person) {
  require @plan.has(place) and @plan.league.people.has(person)
  spec refused = old @plan.sheets[place.sheet].fixture
  claim if succeeds { not may_be_asked(@plan, person, refused) }
  claim if succeeds { costs_a_turn(old @plan, @plan, person) }

  claim succeeds == may_refuse(old @plan, place, person)
  claim if fails { identical(self, old self) }

  // They give back this seat if it's theirs, and no other seat or refusal changes.
  spec is_theirs = holds(person, seat_at(old @plan, place))
  spec vacated = if is_theirs { with_status(old @plan, place, :vacant) } else { old @plan }

  claim identical(@plan, Plan { ..vacated, refusals: @plan.refusals, asks: @plan.asks })

  claim if succeeds {
    every no: Refusal {
      @plan.refusals.has(no)
        == ((old @plan).refusals.has(no) or no == Refusal { person, fixture_id: refused.id })
    }
  }

  // It rules nobody else out, and doesn't rule this person out of any other match.
  claim every anyone: Person {
    every fixture: Fixture {
      if (anyone != person or fixture.id != refused.id)
          and may_be_asked(old @plan, anyone, fixture) {
        may_be_asked(@plan, anyone, fixture)
      }
    }
  }

  if @plan.seat(place).borrows(person) { @release(place, person) }
  @add_refusal(Refusal { person, fixture_id: @plan.sheets[place.sheet].fixture.id })
  @note_asked(person)
}

// Fails if they hold a seat in that match.
fn Desk.add_refusal(edit self, refusal: Refusal) {
  proved require @plan.league.people.has(refusal.person)
  spec before = old @plan
  claim fails == any sheet in before.sheets {
    sheet.fixture.id == refusal.fixture_id and stands_in(refusal.person, sheet)
  }

  claim identical(@plan, Plan { ..before, refusals: @plan.refusals })
  claim if fails or before.refusals.has(refusal) {
    identical(self, old self)
  } else {
    @plan.refusals == before.refusals + [refusal]
  }

  if @plan.sheets.any(it => it.fixture.id == refusal.fixture_id and it.borrows(refusal.person)) {
    fail Objection.out_of_date
  }

  if not @plan.refusals.has(refusal) { @plan.refusals.push(refusal) }
}

// Someone who changes their mind has still been asked, so they stay where they are in turn.
pub fn Desk.withdraw_refusal(edit self, refusal: Refusal) {
  claim identical(@plan, Plan { ..old @plan, refusals: @plan.refusals })
  claim every no: Refusal {
    @plan.refusals.has(no) == ((old @plan).refusals.has(no) and no != refusal)
  }

  @plan.refusals.retain(it => it != refusal)
}

fn Desk.note_asked(edit self, person: Person) {
  proved require @plan.league.people.has(person)
  claim identical(@plan, Plan { ..old @plan, asks: @plan.asks })
  claim costs_a_turn(old @plan, @plan, person)

  @add_ask(Ask { person, day: @plan.calendar.days_passed })
}

// Puts someone last in turn. An ask from before the latest one, or from after today, is left out.
fn Desk.add_ask(edit self, ask: Ask) {
  proved require @plan.league.people.has(ask.person)
  spec before = old @plan
  claim identical(@plan, Plan { ..before, asks: @plan.asks })
  claim if ask.day <= before.calendar.days_passed
      and every earlier in before.asks { earlier.day <= ask.day } {
    @plan.asks == before.asks.filter(it => it.person != ask.person) + [ask]
      and goes_last(before.asks, @plan.asks, ask.person)
      and dates_only(before.asks, @plan.asks, ask.person, ask.day)
  } else {
    identical(self, old self)
  }

  if ask.day > @plan.calendar.days_passed or @plan.asks.any(it => it.day > ask.day) { return }
  @plan.asks.retain(it => it.person != ask.person)
  @plan.asks.push(ask)
}
