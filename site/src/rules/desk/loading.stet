// Loading a save onto a new desk. saved.stet has the form that it's in, and writes one.
part of desk

// Saved text may have been edited, or written for an older roster. So each entry goes through the
// desk again, and one that names a stranger or breaks a rule is left out.
pub fn restore(league: League, saved: Saved) -> Desk {
  claim never panics
  claim terminates
  claim result.plan.league == league
  claim every original: Desk {
    if original.plan.league == league and records(saved, original.plan) {
      result.plan == original.plan
    }
  }

  var desk = Desk(league, calendar: saved.calendar, season: saved.season)
  desk.set_limits(saved.limits) catch _ { panic("a new desk has no picks to object") }
  restore_turns(edit desk, saved.asks)
  restore_refusals(edit desk, saved.refusals)

  // Referees come before picks, since a usual referee who was replaced may have been picked.
  desk.restore_referees(appointments_in(league, saved.referees))

  // Everyone drops out first, since a pick may only fit the cap without the other missing players.
  restore_vacancies(edit desk, saved.absences)
  restore_picks(edit desk, saved.absences)
  desk
}

// Whether the desk has everything that was saved.
pub fn is_all_back(saved: Saved, desk: Desk) -> Bool {
  kept = save(desk.plan)
  saved.absences.all(it => kept.absences.has(it))
    and saved.refusals.all(it => kept.refusals.has(it))
    and saved.asks.all(it => kept.asks.has(it))
    and saved.referees.all(it => kept.referees.has(it))
}

pub proof fn comes_back_the_same(desk: Desk) {
  claim restore(desk.plan.league, json.decode<Saved>(json.encode(save(desk.plan)))) == desk
}

// In each pass's claims, `original` is a desk that the entries could have been saved from.
fn restore_turns(edit desk: Desk, asks: [SavedAsk]) {
  spec before = old desk.plan
  proved require before.asks.is_empty()
  claim identical(desk.plan, Plan { ..before, asks: desk.plan.asks })
  claim every original: Desk {
    if original.plan.league == before.league
        and original.plan.calendar == before.calendar
        and records_turns(asks, original.plan) {
      desk.plan.asks == original.plan.asks
    }
  }

  for done, ask in asks {
    invariant every original: Desk {
      if original.plan.league == before.league
          and original.plan.calendar == before.calendar
          and records_turns(asks, original.plan) {
        desk.plan.asks == original.plan.asks[..done]
      }
    }

    person = desk.plan.league.person_named(ask.name) else continue
    desk.add_ask(Ask { person, day: ask.day })
  }
}

fn restore_refusals(edit desk: Desk, refusals: [SavedRefusal]) {
  spec before = old desk.plan
  proved require before.refusals.is_empty()
  claim identical(desk.plan, Plan { ..before, refusals: desk.plan.refusals })
  claim every original: Desk {
    if original.plan.league == before.league and records_refusals(refusals, original.plan) {
      desk.plan.refusals == original.plan.refusals
    }
  }

  for done, refusal in refusals {
    invariant every original: Desk {
      if original.plan.league == before.league and records_refusals(refusals, original.plan) {
        desk.plan.refusals == original.plan.refusals[..done]
      }
    }

    person = desk.plan.league.person_named(refusal.name) else continue
    desk.add_refusal(Refusal { person, fixture_id: refusal.fixture_id }) catch _ {
      panic("a new desk has no picks to object")
    }
  }
}

// Brings back saved referees all at once, since one may only be free because another replaced them.
// Any who break a rule are then left out, the latest first.
fn Desk.restore_referees(edit self, appointments: [Appointment]) {
  spec before = old @plan
  proved require every sheet in before.sheets {
    every seat in sheet.seats { seat.status is :present }
  }

  proved require appointments.all_distinct(it => it.fixture.id)
  proved require every it in appointments {
    before.league.fixtures.has(it.fixture) and before.league.people.has(it.person)
  }

  claim identical(@plan, Plan { ..before, appointments: @plan.appointments })
  claim if appointments_hold(before.league, appointments) { @plan.appointments == appointments }

  @plan.appointments = appointments
  loop {
    decreases @plan.appointments.size

    at = @plan.appointments.find_last_where(it => not can_referee(@plan, it.person, it.fixture))
      else return
    _ = @plan.appointments.remove(at)
  }
}

fn appointments_in(league: League, referees: [SavedReferee]) -> List<Appointment> {
  claim result.all_distinct(it => it.fixture.id)
  claim every it in result {
    league.fixtures.has(it.fixture) and league.people.has(it.person)
  }

  claim every original: Desk {
    if original.plan.league == league and records_referees(referees, original.plan) {
      result == original.plan.appointments
    }
  }

  var found = List<Appointment>()
  for done, referee in referees {
    invariant every original: Desk {
      if original.plan.league == league and records_referees(referees, original.plan) {
        found == original.plan.appointments[..done]
      }
    }

    fixture = league.fixture_with_id(referee.fixture_id) else continue
    person = league.person_named(referee.name) else continue
    if found.all(it => it.fixture.id != fixture.id) { found.push(Appointment { fixture, person }) }
  }

  found
}

fn restore_vacancies(edit desk: Desk, absences: [Absence]) {
  spec before = old desk.plan
  proved require is_vacated(before, [])
  claim identical(desk.plan, Plan { ..before, sheets: desk.plan.sheets })
  claim is_vacated(desk.plan, absences)

  for done, absence in absences {
    invariant is_vacated(desk.plan, absences[..done])

    place = place_of(desk.plan, absence) else continue
    spec earlier = desk.plan
    desk.drop_out(place)

    // Nobody has been picked yet, so nobody is released.
    prove every a, sheet in desk.plan.sheets {
      every i, seat in sheet.seats {
        other = Place { sheet: a, seat: i }
        earlier.has(other)
          and seat.status == if other == place { :vacant } else { seat_at(earlier, other).status }
      }
    }
  }
}

fn restore_picks(edit desk: Desk, absences: [Absence]) {
  spec before = old desk.plan
  claim desk.plan.league == before.league
  claim every original: Desk {
    if lacks_only_picks(before, original.plan, []) and records_seats(absences, original.plan) {
      desk.plan == original.plan
    }
  }

  for done, absence in absences {
    invariant every original: Desk {
      if lacks_only_picks(before, original.plan, []) and records_seats(absences, original.plan) {
        lacks_only_picks(desk.plan, original.plan, absences[..done])
      }
    }

    restore_pick(edit desk, absence)
  }
}

fn restore_pick(edit desk: Desk, absence: Absence) {
  spec before = old desk.plan
  claim desk.plan.league == before.league
  claim every original: Desk {
    every done: List<Absence> {
      if lacks_only_picks(before, original.plan, done) and is_true_of(absence, original.plan) {
        lacks_only_picks(desk.plan, original.plan, done + [absence])
      }
    }
  }

  place = place_of(desk.plan, absence) else return
  substitute = desk.plan.league.person_named(absence.substitute else return) else return
  prove every original: Desk {
    if lacks_only_picks(before, original.plan, [])
        and seat_at(before, place).status is :vacant
        and holds(substitute, seat_at(original.plan, place)) {
      can_borrow(before, place, substitute)
    }
  } by {
    a_pick_still_fits(before, original.plan, place, substitute)
  }

  desk.borrow_if_allowed(place, substitute, absence.is_confirmed)
}

// A saved pick only has to break no rule. It needn't still be on the shortlist, since others may
// have dropped out or refused since it was made.
fn Desk.borrow_if_allowed(edit self, place: Place, person: Person, is_confirmed: Bool) {
  require @plan.has(place)
  proved require @plan.league.people.has(person)
  claim if can_borrow(old @plan, place, person) {
    identical(@plan, with_status(old @plan, place, :borrowed(person, is_confirmed)))
  } else {
    identical(self, old self)
  }

  if can_borrow(@plan, place, person) { @borrow(place, person, is_confirmed) }
}

fn place_of(plan: Plan, absence: Absence) -> Place? {
  proved require follows_the_fixtures(plan)
  claim if result is some(place) { plan.has(place) }
  claim every a, sheet in plan.sheets {
    every i, seat in sheet.seats {
      (result == Place { sheet: a, seat: i }) == is_about(absence, sheet, seat)
    }
  }

  proof seats_are_told_apart(plan)
  for at, sheet in plan.sheets {
    if sheet.fixture.id != absence.fixture_id { continue }
    seat = sheet.seats.find_where(it => it.regular.name == absence.regular) else continue
    return Place { sheet: at, seat }
  }

  none
}
