import ./helpers { AnySheet, NearbyCap, with_vacancies }
import ./league { Position }
import ./outlook { outlook }
import ./plan { Place, Refusal }
import ./shortlist { shortlist }

fn short_team(sheet: AnySheet, cap: NearbyCap, is_missing: [Bool; 6]) -> Plan {
  places = List.filled_by(6, seat => Place { sheet, seat }).filter(it => is_missing[it.seat])
  var plan = with_vacancies(places)
  plan.limits.rating = cap
  plan
}

fn on_the_lists(plan: Plan, sheet: AnySheet) -> List<Person> {
  plan.places(sheet).flat_map(place => shortlist(plan, place))
}

test "the explanations agree with the proved lists" (
  sheet: AnySheet,
  cap: NearbyCap,
  is_missing: [Bool; 6],
) {
  plan = short_team(sheet, cap, is_missing)
  listed = on_the_lists(plan, sheet)
  for found in findings(plan, sheet) {
    expect (found.verdict == :offered) == listed.has(found.person)
  }

  expect (outlook(plan, plan.sheets[sheet]) is :open(_)) == (listed.size > 0)
}

test "the cap is blamed for just those who are listed once it's raised as far as it goes" (
  sheet: AnySheet,
  cap: NearbyCap,
  is_missing: [Bool; 6],
  scarce: Position,
  has_refused: [Bool; 3],
) {
  set_time_limit(120s)
  var plan = short_team(sheet, cap, is_missing)

  // Some or all of those who play one position say no.
  fixture = plan.sheets[sheet].fixture
  for at, person in plan.available(fixture).filter(it => it.positions.has(scarce)) {
    if at >= 3 or has_refused[at] {
      plan.refusals.push(Refusal { person, fixture_id: fixture.id })
    }
  }

  blamed = findings(plan, sheet).filter(it => it.verdict == :no_room).map(it => it.person)
  listed = on_the_lists(plan, sheet)
  plan.limits.rating = 60
  listed_later = on_the_lists(plan, sheet)
  expect blamed == plan.league.people.filter(it => listed_later.has(it) and not listed.has(it))
}
