// What each change does to the week, and what it leaves alone, written out for the prover.
import ./change { Change }
import ./figures { holds, seat_at, was_asked_no_later }
import ./league { Person }
import ./plan { Place, Plan, Refusal }
import ./sheet { Seat, Sheet, Status }

// The same week, apart from who is in one seat.
pub spec fn with_status(plan: Plan, place: Place, status: Status) -> Plan {
  require plan.has(place)

  sheet = plan.sheets[place.sheet]
  seats = sheet.seats.with_item_at(place.seat, Seat { ..sheet.seats[place.seat], status })
  Plan { ..plan, sheets: plan.sheets.with_item_at(place.sheet, Sheet { ..sheet, seats }) }
}

// This person is now behind everyone else in turn, and the others are in the order that they were.
pub spec fn goes_last(before: [Person], after: [Person], person: Person) -> Bool {
  opaque
  (every other: Person {
    other == person or not was_asked_no_later(after, person, other)
  })
    and every a: Person {
      every b: Person {
        if a != person and b != person {
          was_asked_no_later(after, a, b) == was_asked_no_later(before, a, b)
        }
      }
    }
}

// They're the same week, apart from picks for one sheet's vacancies that nobody has answered yet.
pub spec fn only_adds_picks(before: Plan, after: Plan, sheet: Size) -> Bool {
  identical(after, Plan { ..before, sheets: after.sheets }) and every place: Place {
    after.has(place) == before.has(place)
      and if before.has(place) {
        (was, now) = (seat_at(before, place).status, seat_at(after, place).status)
        now == was or (place.sheet == sheet and was is :vacant and now is :borrowed(_, false))
      }
  }
}

spec fn seat_follows(change: Change, place: Place, was: Seat, now: Status) -> Bool {
  match change {
    :drop_out(at) if at == place and was.status is :present => now is :vacant
    :come_back(at) if at == place => now is :present
    :pick(at, person) if at == place => was.status is :vacant and now == :borrowed(person, false)
    :release(at, person) if at == place => holds(person, was) and now is :vacant
    :confirm(at, person) if at == place => holds(person, was) and now == :borrowed(person, true)
    :refuse(at, person) if at == place and holds(person, was) => now is :vacant
    :pick_the_rest(sheet) if sheet == place.sheet and was.status is :vacant =>
      now is :vacant | :borrowed(_, false)
    else => now == was.status
  }
}

// A change does its work on the seat that it names, and every other pick and yes stays as it was.
pub spec fn seats_follow(change: Change, before: Plan, after: Plan) -> Bool {
  every place: Place {
    if before.has(place) {
      after.has(place)
        and seat_follows(change, place, seat_at(before, place), seat_at(after, place).status)
    }
  }
}

// A refusal only comes by being recorded, and only goes by being withdrawn.
pub spec fn refusals_follow(change: Change, before: Plan, after: Plan) -> Bool {
  every no: Refusal {
    after.refusals.has(no) == match change {
      :refuse(place, person)
        if no.person == person and before.sheets.get(place.sheet)?.fixture.id == no.fixture_id =>
          true
      :withdraw_refusal(withdrawn) if withdrawn == no => false
      else => before.refusals.has(no)
    }
  }
}

// A yes or a no costs a turn, and nothing else does.
pub spec fn turns_follow(change: Change, before: Plan, after: Plan) -> Bool {
  match change {
    :confirm(_, person) | :refuse(_, person) =>
      goes_last(before.asked_today, after.asked_today, person)
    else => after.asked_today == before.asked_today
  }
}

pub spec fn limits_follow(change: Change, before: Plan, after: Plan) -> Bool {
  after.limits == if change is :set_limits(limits) { limits } else { before.limits }
}
