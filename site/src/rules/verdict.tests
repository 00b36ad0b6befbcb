import ./helpers { with_vacancies }
import ./league { Position }
import ./outlook { outlook }
import ./plan { Place, Refusal }
import ./shortlist { shortlist }

type AnySheet = Int where 0 <= it < 16
type NearbyCap = Int where 28 <= it <= 42

test "the explanations agree with the proved lists" (
  sheet: AnySheet,
  cap: NearbyCap,
  is_missing: [Bool; 6],
) {
  places = List.filled_by(6, seat => Place { sheet, seat }).filter(it => is_missing[it.seat])
  var week = with_vacancies(places)
  week.limits.rating = cap

  listed = places.flat_map(place => shortlist(week, place))
  for found in findings(week, sheet) {
    expect (found.verdict == :offered) == listed.has(found.person)
  }

  expect (outlook(week, week.sheets[sheet]) is :open(_)) == (listed.size > 0)
}

test "the cap is blamed for just those who are listed once it's raised as far as it goes" (
  sheet: AnySheet,
  cap: NearbyCap,
  is_missing: [Bool; 6],
  scarce: Position,
  has_refused: [Bool; 3],
) {
  set_time_limit(120s)
  places = List.filled_by(6, seat => Place { sheet, seat }).filter(it => is_missing[it.seat])
  var week = with_vacancies(places)
  week.limits.rating = cap

  // Some or all of those who play one position say no.
  fixture = week.sheets[sheet].fixture
  for at, person in week.available(fixture).filter(it => it.positions.has(scarce)) {
    if at >= 3 or has_refused[at] {
      week.refusals.push(Refusal { person, fixture_id: fixture.id })
    }
  }

  blamed = findings(week, sheet).filter(it => it.verdict == :no_room).map(it => it.person)
  listed = places.flat_map(place => shortlist(week, place))
  week.limits.rating = 60
  listed_later = places.flat_map(place => shortlist(week, place))
  expect blamed == week.league.people.filter(it => listed_later.has(it) and not listed.has(it))
}
