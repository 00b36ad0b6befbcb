// What it means for a save to record a plan, and the lemmas that show that it comes back.
import ../desk { can_borrow }
import ../league { Person }
import ../plan { Place, Plan }
import ../saved { Absence, Saved, SavedAsk, SavedReferee, SavedRefusal }
import ../sheet { Seat, Sheet }
import ./figures { appearances_of, holds, seat_at, stands_in, team_rating }
import ./substitutes { keeps_rules, may_hold }

pub spec fn is_about(absence: Absence, sheet: Sheet, seat: Seat) -> Bool {
  absence.fixture_id == sheet.fixture.id and absence.regular == seat.regular.name
}

pub spec fn describes(absence: Absence, seat: Seat) -> Bool {
  match seat.status {
    :present => false
    :vacant => absence.substitute is none
    :borrowed(person, is_confirmed) =>
      absence.substitute == person.name and absence.is_confirmed == is_confirmed
  }
}

pub spec fn is_true_of(absence: Absence, plan: Plan) -> Bool {
  every sheet in plan.sheets {
    every seat in sheet.seats {
      if is_about(absence, sheet, seat) { describes(absence, seat) }
    }
  }
}

// Every entry is true, and everyone who is missing has one.
pub spec fn records_seats(absences: [Absence], plan: Plan) -> Bool {
  (every absence in absences { is_true_of(absence, plan) }) and every sheet in plan.sheets {
    every seat in sheet.seats {
      seat.status is :present or any absence in absences { is_about(absence, sheet, seat) }
    }
  }
}

pub spec fn records_refusals(refusals: [SavedRefusal], plan: Plan) -> Bool {
  refusals.size == plan.refusals.size and every i, no in plan.refusals {
    refusals[i].fixture_id == no.fixture_id and refusals[i].name == no.person.name
  }
}

pub spec fn records_turns(asks: [SavedAsk], plan: Plan) -> Bool {
  asks.size == plan.asks.size
    and every i, ask in plan.asks { asks[i].name == ask.person.name and asks[i].day == ask.day }
}

pub spec fn records_referees(referees: [SavedReferee], plan: Plan) -> Bool {
  referees.size == plan.appointments.size and every i, it in plan.appointments {
    referees[i].fixture_id == it.fixture.id and referees[i].name == it.person.name
  }
}

pub spec fn records(saved: Saved, plan: Plan) -> Bool {
  saved.calendar == plan.calendar
    and saved.season == plan.season
    and saved.limits == plan.limits
    and records_seats(saved.absences, plan)
    and records_refusals(saved.refusals, plan)
    and records_turns(saved.asks, plan)
    and records_referees(saved.referees, plan)
}

// These absences' seats are vacant, and everyone else is present.
pub spec fn is_vacated(plan: Plan, absences: [Absence]) -> Bool {
  every sheet in plan.sheets {
    every seat in sheet.seats {
      if any absence in absences { is_about(absence, sheet, seat) } {
        seat.status is :vacant
      } else {
        seat.status is :present
      }
    }
  }
}

// `part` is the whole plan, except that a pick may be missing if its absence isn't among those
// done.
pub spec fn lacks_only_picks(part: Plan, whole: Plan, done: [Absence]) -> Bool {
  part == Plan { ..whole, sheets: part.sheets }
    and part.sheets.size == whole.sheets.size
    and every a, sheet in whole.sheets {
      seats = part.sheets[a].seats
      part.sheets[a] == Sheet { ..sheet, seats }
        and seats.size == sheet.seats.size
        and every i, seat in sheet.seats {
          seats[i] == seat
            or (seats[i] == Seat { ..seat, status: :vacant }
              and seat.status is :borrowed(_, _)
              and every absence in done { not is_about(absence, sheet, seat) })
        }
    }
}

// A pick that keeps the rules beside all the others can be made again beside only some of them.
pub proof fn a_pick_still_fits(part: Plan, whole: Plan, place: Place, person: Person) {
  require keeps_rules(whole) and lacks_only_picks(part, whole, []) and part.has(place)
  require seat_at(part, place).status is :vacant and holds(person, seat_at(whole, place))
  claim can_borrow(part, place, person)

  (sheet, full) = (part.sheets[place.sheet], whole.sheets[place.sheet])
  prove may_hold(whole, person, sheet.fixture, seat_at(part, place).position)
  prove every other in part.sheets {
    not (other.fixture.period.overlaps(sheet.fixture.period) and stands_in(person, other))
  }

  prove team_rating(sheet) + person.rating <= team_rating(full)
  prove appearances_of(part, person) < appearances_of(whole, person)
}
