// The proof that the people whom a pick left room for are still there once it has been made.
import ./brief { can_be_completed, leaves_room, may_be_asked }
import ./cover { is_cover }
import ./effects { with_status }
import ./figures { open_positions, seat_at, team_rating }
import ./league { Person }
import ./plan { Place, Plan }

pub proof fn leaves_no_dead_end(before: Plan, after: Plan, place: Place, person: Person) {
  require before.has(place) and seat_at(before, place).status is :vacant
  require leaves_room(before, place, person)
  require identical(after, with_status(before, place, :borrowed(person, false)))
  claim can_be_completed(after, after.sheets[place.sheet])

  (was, now) = (before.sheets[place.sheet], after.sheets[place.sheet])
  others = open_positions(was.seats.without(place.seat))
  prove team_rating(now) == team_rating(was) + person.rating
  prove open_positions(now.seats) == others
  prove every other: Person {
    if other != person and may_be_asked(before, other, was.fixture) {
      may_be_asked(after, other, was.fixture)
    }
  }

  prove every rest: List<Person> {
    if is_cover(rest, others, before.available(was.fixture), [person]) {
      is_cover(rest, open_positions(now.seats), after.available(now.fixture), [])
    }
  }
}
