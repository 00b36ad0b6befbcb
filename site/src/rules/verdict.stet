// Why each person on the roster is, or isn't, on one of a team's lists.
import ./league { Person }
import ./plan { Obstacle, Place, Plan }
import ./shortlist { lowest_total }
import ./spec/figures { seat_at }
import ./spec/substitutes {
  is_kept_out_by_the_cap, is_listed, should_be_offered, suits_at_some_rating,
}

pub type Verdict = unavailable(Obstacle) | wrong_position | others_unfilled | no_room | offered

// The page has a row for each of these, in this order.
pub fn all_verdicts() -> List<Verdict> {
  // If one were missing, the people who have it would be in no row.
  claim every verdict: Verdict { result.has(verdict) }
  claim result.all_distinct(it => it)

  Obstacle.all.map(it => Verdict.unavailable(it))
    + [:wrong_position, :others_unfilled, :no_room, :offered]
}

// `lowest_total` is the least that a full team with this person in it could be rated.
pub data Finding { person: Person, verdict: Verdict, lowest_total: Int? = none }

pub fn findings(plan: Plan, sheet_index: Size) -> List<Finding> {
  // Everyone on the roster is accounted for, once.
  claim result.size == plan.league.people.size
  claim every i, found in result { found.person == plan.league.people[i] }
  claim every found in result {
    (found.verdict == :offered) == is_listed(plan, sheet_index, found.person)
  }

  // A captain who is told that the cap is in the way may go and raise it.
  claim every found in result {
    (found.verdict == :no_room) == is_kept_out_by_the_cap(plan, sheet_index, found.person)
  }

  free = plan.available(plan.sheets[sheet_index].fixture)
  plan.league.people.map(person => finding(plan, sheet_index, person, free))
}

fn finding(plan: Plan, sheet_index: Size, person: Person, free: [Person]) -> Finding {
  require sheet_index < plan.sheets.size
  proved require plan.league.people.has(person)
  proved require free == plan.available(plan.sheets[sheet_index].fixture)
  claim result.person == person
  claim (result.verdict == :offered) == is_listed(plan, sheet_index, person)
  claim (result.verdict == :no_room) == is_kept_out_by_the_cap(plan, sheet_index, person)

  sheet = plan.sheets[sheet_index]
  if plan.obstacle(person, sheet.fixture) is some(obstacle) {
    return Finding { person, verdict: :unavailable(obstacle) }
  }

  places = plan.vacancies(sheet_index).filter(it => person.positions.has(plan.seat(it).position))
  if places.is_empty() { return Finding { person, verdict: :wrong_position } }

  totals = places.map(place => lowest_in(plan, place, person, free))
  lowest = totals.filter_map(it => it).min()
    else return Finding { person, verdict: :others_unfilled }
  fits = lowest <= plan.limits.rating
  Finding { person, verdict: if fits { :offered } else { :no_room }, lowest_total: lowest }
}

// The least that a full team could be rated, with someone in a vacancy that they can cover.
fn lowest_in(plan: Plan, place: Place, person: Person, free: [Person]) -> Int? {
  require plan.has(place)
  spec seat = seat_at(plan, place)
  proved require seat.status is :vacant and person.positions.has(seat.position)
  proved require free == plan.available(plan.sheets[place.sheet].fixture) and free.has(person)
  claim (result is not none) == suits_at_some_rating(plan, place, person)
  claim (result is some(total) and total <= plan.limits.rating)
    == should_be_offered(plan, place, person)

  lowest_total(plan.sheets[place.sheet], place.seat, person, free)
}
