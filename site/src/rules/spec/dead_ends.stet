// The proofs that a captain who picks from the lists can always finish a team that can be
// completed.
import ../league { Person }
import ../plan { Place, Plan }
import ../sheet { Seat }
import ./effects { with_status }
import ./figures { combined_rating, distance_with, open_positions, seat_at, team_rating }
import ./substitutes {
  can_be_completed, completes, fills_the_others, is_cover, leaves_room, may_be_asked,
  should_be_offered,
}

// The people whom a pick left room for are still there once it has been made.
pub proof fn leaves_no_dead_end(before: Plan, after: Plan, place: Place, person: Person) {
  require before.has(place) and seat_at(before, place).status is :vacant
  require leaves_room(before, place, person)
  require identical(after, with_status(before, place, :borrowed(person, false)))

  spec was = before.sheets[place.sheet]
  spec now = after.sheets[place.sheet]
  claim can_be_completed(after, now)
  claim every rest: List<Person> {
    if fills_the_others(before, place, person, rest) {
      completes(after, now, rest)
        and distance_with(now, rest) == distance_with(was, [person] + rest)
    }
  }

  others = open_positions(was.seats.without(place.seat))
  prove team_rating(now) == team_rating(was) + person.rating
  prove open_positions(now.seats) == others
  prove every other: Person {
    if other != person and may_be_asked(before, other, was.fixture) {
      may_be_asked(after, other, was.fixture)
    }
  }

  prove every rest: List<Person> {
    if is_cover(rest, others, before.available(was.fixture), [person]) {
      is_cover(rest, open_positions(now.seats), after.available(now.fixture), [])
    }
  }
}

// Whoever has a vacancy in some way of completing the team is on its list.
pub proof fn someone_is_offered(plan: Plan, place: Place) {
  require plan.has(place) and seat_at(plan, place).status is :vacant

  spec sheet = plan.sheets[place.sheet]
  spec at = open_positions(sheet.seats[..place.seat]).size
  claim every rest: List<Person> {
    if completes(plan, sheet, rest) {
      at < rest.size
        and should_be_offered(plan, place, rest[at])
        and fills_the_others(plan, place, rest[at], rest.without(at))
        and distance_with(sheet, [rest[at]] + rest.without(at)) == distance_with(sheet, rest)
    }
  } by {
    vacancy_is_among_the_open(sheet.seats, place.seat)
    prove is_cover(
      rest.without(at),
      open_positions(sheet.seats.without(place.seat)),
      plan.available(sheet.fixture),
      [rest[at]],
    )
  }
}

// Someone on a list, and the people whom they leave room for, complete the team.
pub proof fn an_offer_completes_the_team(plan: Plan, place: Place, person: Person) {
  require should_be_offered(plan, place, person)
  claim can_be_completed(plan, plan.sheets[place.sheet])

  sheet = plan.sheets[place.sheet]
  free = plan.available(sheet.fixture)
  at = open_positions(sheet.seats[..place.seat]).size
  vacancy_is_among_the_open(sheet.seats, place.seat)
  prove every others: List<Person> {
    if is_cover(others, open_positions(sheet.seats.without(place.seat)), free, [person])
        and team_rating(sheet) + person.rating + combined_rating(others) <= plan.limits.rating {
      can_be_completed(plan, sheet)
    }
  } by {
    rest = others[..at] + [person] + others[at..]
    prove is_cover(rest, open_positions(sheet.seats), free, [])
  }
}

proof fn vacancy_is_among_the_open(seats: [Seat], seat: Size) {
  require seat < seats.size and seats[seat].status is :vacant

  spec at = open_positions(seats[..seat]).size
  claim at < open_positions(seats).size <= seats.size
    and open_positions(seats)[at] == seats[seat].position
    and open_positions(seats).without(at) == open_positions(seats.without(seat))

  no_more_open_than_seats(seats)
}

proof fn no_more_open_than_seats(seats: [Seat]) {
  claim open_positions(seats).size <= seats.size

  if seats.size > 0 { no_more_open_than_seats(seats[..seats.size - 1]) }
}
