// What each change does to the week, and what it leaves alone, written out for the prover.
import ./figures { seat_at, was_asked_no_later }
import ./league { Person }
import ./plan { Place, Plan }
import ./sheet { Seat, Sheet, Status }

// The same week, apart from who is in one seat.
pub spec fn with_status(plan: Plan, place: Place, status: Status) -> Plan {
  require plan.has(place)

  sheet = plan.sheets[place.sheet]
  seats = sheet.seats.with_item_at(place.seat, Seat { ..sheet.seats[place.seat], status })
  Plan { ..plan, sheets: plan.sheets.with_item_at(place.sheet, Sheet { ..sheet, seats }) }
}

// This person is now behind everyone else in turn, and the others are in the order that they were.
pub spec fn goes_last(before: [Person], after: [Person], person: Person) -> Bool {
  opaque
  (every other: Person {
    other == person or not was_asked_no_later(after, person, other)
  })
    and every a: Person {
      every b: Person {
        if a != person and b != person {
          was_asked_no_later(after, a, b) == was_asked_no_later(before, a, b)
        }
      }
    }
}

// They're the same week, apart from picks for one sheet's vacancies that nobody has answered yet.
pub spec fn only_adds_picks(before: Plan, after: Plan, sheet: Size) -> Bool {
  identical(after, Plan { ..before, sheets: after.sheets }) and every place: Place {
    after.has(place) == before.has(place)
      and if before.has(place) {
        (was, now) = (seat_at(before, place).status, seat_at(after, place).status)
        now == was or (place.sheet == sheet and was is :vacant and now is :borrowed(_, false))
      }
  }
}
