// What each change does to the week, and what it leaves alone, written out for the prover.
import ./plan { Place, Plan }
import ./sheet { Seat, Sheet, Status }

// The same week, apart from who is in one seat.
pub spec fn with_status(plan: Plan, place: Place, status: Status) -> Plan {
  require plan.has(place)

  sheet = plan.sheets[place.sheet]
  seats = sheet.seats.with_item_at(place.seat, Seat { ..sheet.seats[place.seat], status })
  Plan { ..plan, sheets: plan.sheets.with_item_at(place.sheet, Sheet { ..sheet, seats }) }
}
