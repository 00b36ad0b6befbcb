import ../sample/fixtures { lunch_league }
import ./helpers { AnySheet, NearbyCap, first_names, middle, outside, setter, tuesday_sheet }
import ./sheet { Seat }

test "the rest are picked from the top of the shortest list first" {
  var desk = Desk(lunch_league)
  for place in [outside, middle, setter] { apply(edit desk, :drop_out(place)) }
  apply(edit desk, :pick_the_rest(tuesday_sheet))
  sheet = desk.plan.sheets[tuesday_sheet]
  expect first_names(sheet.seats.filter_map(it => it.substitute())) == "Nadia Aisha Amara"
  expect sheet.rating() == sheet.usual_rating()
}

test "nobody is picked if the team can't be completed" {
  var desk = Desk(lunch_league)
  for place in [outside, middle, setter] { apply(edit desk, :drop_out(place)) }
  apply(edit desk, :set_limits(Limits { rating: 32 }))
  apply(edit desk, :pick_the_rest(tuesday_sheet))
  expect desk.plan.vacancies(tuesday_sheet).size == 3
}

fn short_of_players(sheet: AnySheet, cap: NearbyCap, is_missing: [Bool; 6]) -> Desk {
  var desk = Desk(lunch_league)
  apply(edit desk, :set_limits(Limits { rating: cap }))
  for seat in 0..6 {
    if is_missing[seat] { apply(edit desk, :drop_out(Place { sheet, seat })) }
  }

  desk
}

test "whichever names a captain picks, they end with a full team within the cap" (
  sheet: AnySheet,
  cap: NearbyCap,
  is_missing: [Bool; 6],
  choices: [(u8, u8); 6],
) {
  set_time_limit(120s)
  var desk = short_of_players(sheet, cap, is_missing)
  vacancies = desk.plan.vacancies(sheet)
  if vacancies.all(it => shortlist(desk.plan, it).is_empty()) { return }

  for (which_place, which_person) in choices[..vacancies.size] {
    left = desk.plan.vacancies(sheet)
    place = left[Int(which_place) % left.size]
    people = shortlist(desk.plan, place)
    expect not people.is_empty()
    apply(edit desk, :pick(place, people[Int(which_person) % people.size]))
  }

  expect desk.plan.vacancies(sheet).is_empty() and desk.plan.sheets[sheet].rating() <= cap
}

// Every rating that the full team could have, found by trying everyone in every vacancy.
fn full_ratings(rating: Int, seats: [Seat], free: [Person], used: [Int]) -> Set<Int> {
  seat = seats.first() else return Set.of([rating])
  if seat.status is not :vacant { return full_ratings(rating, seats[1..], free, used) }

  var ratings = Set<Int>()
  for at, person in free {
    if used.has(at) or not person.positions.has(seat.position) { continue }
    for found in full_ratings(rating + person.rating, seats[1..], free, used + [at]) {
      ratings.add(found)
    }
  }

  ratings
}

fn best_distance(desk: Desk, index: Size) -> Int? {
  sheet = desk.plan.sheets[index]
  full_ratings(sheet.rating(), sheet.seats, desk.plan.available(sheet.fixture), [])
    .keys()
    .filter(rating => rating <= desk.plan.limits.rating)
    .map(rating => (rating - sheet.usual_rating()).abs())
    .min()
}

fn with_pick(desk: Desk, place: Place, person: Person) -> Desk {
  var next = copy desk
  next.pick(place, person)
  next
}

// From the shortest list, takes the highest name that still allows the most level team.
fn picked_by_hand(take desk: Desk, sheet: Size) -> Desk {
  best = best_distance(desk, sheet) else return desk
  left = desk.plan.vacancies(sheet).sorted_by(it => (shortlist(desk.plan, it).size, it.seat))
  place = left.first() else return desk
  for person in shortlist(desk.plan, place) {
    next = with_pick(desk, place, person)
    if best_distance(next, sheet) == best { return picked_by_hand(next, sheet) }
  }

  panic("nobody on the list allows the most level team")
}

test "picking the rest is the same as trying every team by hand" (
  sheet: AnySheet,
  cap: NearbyCap,
  is_missing: [Bool; 6],
) {
  set_time_limit(120s)
  var desk = short_of_players(sheet, cap, is_missing)
  by_hand = picked_by_hand(desk, sheet)
  apply(edit desk, :pick_the_rest(sheet))
  expect desk == by_hand
}

test "a pick only ever narrows the other lists" (
  sheet: AnySheet,
  cap: NearbyCap,
  is_missing: [Bool; 6],
  choice: u8,
) {
  set_time_limit(120s)
  before = short_of_players(sheet, cap, is_missing)
  lists = before.plan.vacancies(sheet).map(it => (it, shortlist(before.plan, it)))
  offers = lists.flat_map(((place, people)) => people.map(it => Change.pick(place, it)))
  if offers.is_empty() { return }

  var after = copy before
  apply(edit after, offers[Int(choice) % offers.size])
  for (place, people) in lists {
    expect shortlist(after.plan, place).all(it => people.has(it))
  }
}
