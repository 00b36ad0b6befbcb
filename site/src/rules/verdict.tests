import ./helpers { AnySheet, NearbyCap, with_vacancies }
import ./league { Position }
import ./outlook { outlook }
import ./plan { Place, Refusal }
import ./shortlist { shortlist }

fn short_team(sheet: AnySheet, cap: NearbyCap, is_missing: [Bool; 6]) -> Plan {
  places = List.filled_by(6, seat => Place { sheet, seat }).filter(it => is_missing[it.seat])
  var week = with_vacancies(places)
  week.limits.rating = cap
  week
}

fn on_the_lists(week: Plan, sheet: AnySheet) -> List<Person> {
  week.places(sheet).flat_map(place => shortlist(week, place))
}

test "the explanations agree with the proved lists" (
  sheet: AnySheet,
  cap: NearbyCap,
  is_missing: [Bool; 6],
) {
  week = short_team(sheet, cap, is_missing)
  listed = on_the_lists(week, sheet)
  for found in findings(week, sheet) {
    expect (found.verdict == :offered) == listed.has(found.person)
  }

  expect (outlook(week, week.sheets[sheet]) is :open(_)) == (listed.size > 0)
}

test "the cap is blamed for just those who are listed once it's raised as far as it goes" (
  sheet: AnySheet,
  cap: NearbyCap,
  is_missing: [Bool; 6],
  scarce: Position,
  has_refused: [Bool; 3],
) {
  set_time_limit(120s)
  var week = short_team(sheet, cap, is_missing)

  // Some or all of those who play one position say no.
  fixture = week.sheets[sheet].fixture
  for at, person in week.available(fixture).filter(it => it.positions.has(scarce)) {
    if at >= 3 or has_refused[at] {
      week.refusals.push(Refusal { person, fixture_id: fixture.id })
    }
  }

  blamed = findings(week, sheet).filter(it => it.verdict == :no_room).map(it => it.person)
  listed = on_the_lists(week, sheet)
  week.limits.rating = 60
  listed_later = on_the_lists(week, sheet)
  expect blamed == week.league.people.filter(it => listed_later.has(it) and not listed.has(it))
}
