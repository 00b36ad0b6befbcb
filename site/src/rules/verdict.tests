import ./helpers { with_vacancies }
import ./outlook { outlook }
import ./plan { Place }
import ./shortlist { shortlist }

type AnySheet = Int where 0 <= it < 16
type NearbyCap = Int where 28 <= it <= 42

test "the explanations agree with the proved lists" (
  sheet: AnySheet,
  cap: NearbyCap,
  is_missing: [Bool; 6],
) {
  places = List.filled_by(6, seat => Place { sheet, seat }).filter(it => is_missing[it.seat])
  var week = with_vacancies(places)
  week.limits.rating = cap

  listed = places.flat_map(place => shortlist(week, place))
  for found in findings(week, sheet) {
    expect (found.verdict == :offered) == listed.has(found.person)
  }

  expect (outlook(week, week.sheets[sheet]) is :open(_)) == (listed.size > 0)
}
