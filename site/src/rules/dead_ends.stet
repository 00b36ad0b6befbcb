// The proof that the people whom a pick left room for are still there once it has been made.
import ./brief { can_be_completed, leaves_room, may_be_asked }
import ./cover { is_cover }
import ./figures { open_positions, seat_at, team_rating }
import ./league { Person }
import ./plan { Place, Plan }
import ./sheet { Seat, Sheet }

spec fn is_pick(before: Plan, after: Plan, place: Place, person: Person) -> Bool {
  require before.has(place)

  sheet = before.sheets[place.sheet]
  seat = Seat { ..sheet.seats[place.seat], status: :borrowed(person, false) }
  picked = Sheet { ..sheet, seats: sheet.seats.with_item_at(place.seat, seat) }
  identical(after, Plan { ..before, sheets: before.sheets.with_item_at(place.sheet, picked) })
}

pub proof fn leaves_no_dead_end(before: Plan, after: Plan, place: Place, person: Person) {
  require before.has(place) and seat_at(before, place).status is :vacant
  require leaves_room(before, place, person) and is_pick(before, after, place, person)
  claim can_be_completed(after, after.sheets[place.sheet])

  (was, now) = (before.sheets[place.sheet], after.sheets[place.sheet])
  others = open_positions(was.seats.without(place.seat))
  prove team_rating(now) == team_rating(was) + person.rating
  prove open_positions(now.seats) == others
  prove every other: Person {
    if other != person and may_be_asked(before, other, was.fixture) {
      may_be_asked(after, other, was.fixture)
    }
  }

  prove every rest: List<Person> {
    if is_cover(rest, others, before.available(was.fixture), [person]) {
      is_cover(rest, open_positions(now.seats), after.available(now.fixture), [])
    }
  }
}
