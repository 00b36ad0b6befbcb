import ../sample/fixtures { lunch_league }
import ./helpers { first_names, middle, outside, setter, tuesday }

test "the rest are picked from the top of the shortest list first" {
  var desk = Desk(lunch_league)
  for place in [outside, middle, setter] { apply(edit desk, :drop_out(place)) }
  apply(edit desk, :pick_the_rest(tuesday))
  sheet = desk.plan.sheets[tuesday]
  expect first_names(sheet.seats.filter_map(it => it.substitute())) == "Nadia Aisha Amara"
  expect sheet.rating() == sheet.usual_rating()
}

test "nobody is picked if the team can't be completed" {
  var desk = Desk(lunch_league)
  for place in [outside, middle, setter] { apply(edit desk, :drop_out(place)) }
  apply(edit desk, :set_limits(Limits { rating: 32 }))
  apply(edit desk, :pick_the_rest(tuesday))
  expect desk.plan.vacancies(tuesday).size == 3
}

type AnySheet = Int where 0 <= it < 16
type NearbyCap = Int where 28 <= it <= 42

fn short_of_players(sheet: AnySheet, cap: NearbyCap, is_missing: [Bool; 6]) -> Desk {
  var desk = Desk(lunch_league)
  apply(edit desk, :set_limits(Limits { rating: cap }))
  for seat in 0..6 {
    if is_missing[seat] { apply(edit desk, :drop_out(Place { sheet, seat })) }
  }

  desk
}

test "whichever names a captain picks, they end with a full team within the cap" (
  sheet: AnySheet,
  cap: NearbyCap,
  is_missing: [Bool; 6],
  choices: [(u8, u8); 6],
) {
  set_time_limit(120s)
  var desk = short_of_players(sheet, cap, is_missing)
  vacancies = desk.plan.vacancies(sheet)
  if vacancies.all(it => shortlist(desk.plan, it).is_empty()) { return }

  for (which_place, which_person) in choices[..vacancies.size] {
    left = desk.plan.vacancies(sheet)
    place = left[Int(which_place) % left.size]
    people = shortlist(desk.plan, place)
    expect not people.is_empty()
    apply(edit desk, :pick(place, people[Int(which_person) % people.size]))
  }

  expect desk.plan.vacancies(sheet).is_empty() and desk.plan.sheets[sheet].rating() <= cap
}

test "picking the rest is the same as taking the top of the shortest list by hand" (
  sheet: AnySheet,
  cap: NearbyCap,
  is_missing: [Bool; 6],
) {
  set_time_limit(120s)
  var desk = short_of_players(sheet, cap, is_missing)
  var by_hand = copy desk
  for _ in 0..6 {
    left = by_hand.plan.vacancies(sheet).sorted_by(it => shortlist(by_hand.plan, it).size)
    place = left.first() else break
    by_hand.pick(place, shortlist(by_hand.plan, place).first() else break)
  }

  apply(edit desk, :pick_the_rest(sheet))
  expect desk == by_hand
}

test "a pick only ever narrows the other lists" (
  sheet: AnySheet,
  cap: NearbyCap,
  is_missing: [Bool; 6],
  choice: u8,
) {
  set_time_limit(120s)
  before = short_of_players(sheet, cap, is_missing)
  lists = before.plan.vacancies(sheet).map(it => (it, shortlist(before.plan, it)))
  offers = lists.flat_map(((place, people)) => people.map(it => Change.pick(place, it)))
  if offers.is_empty() { return }

  var after = copy before
  apply(edit after, offers[Int(choice) % offers.size])
  for (place, people) in lists {
    expect shortlist(after.plan, place).all(it => people.has(it))
  }
}
