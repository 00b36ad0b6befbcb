// Who is offered for a vacancy, and in what order.
import ./cover { lowest_cover, nearest_cover, total_rating }
import ./league { Person }
import ./plan { Place, Plan }
import ./sheet { Sheet }
import ./spec/dead_ends { someone_is_offered }
import ./spec/figures { distance_with }
import ./spec/substitutes {
  fills_the_others, leaves_room, may_come_before, none_is_nearer, should_be_offered,
}

// The lowest rating that the full team could have with this person in a vacant seat. It's none if
// the other vacancies couldn't all be filled without them.
pub fn lowest_total(sheet: Sheet, seat: Size, person: Person, free: [Person]) -> Int? {
  require seat < sheet.seats.size

  others = try lowest_cover(sheet.other_vacancies(seat), free, [person])
  sheet.rating() + person.rating + total_rating(others)
}

fn fits(plan: Plan, place: Place, person: Person, free: [Person]) -> Bool {
  require plan.has(place)
  proved require free == plan.available(plan.sheets[place.sheet].fixture)
  claim result == leaves_room(plan, place, person)

  total = lowest_total(plan.sheets[place.sheet], place.seat, person, free) else return false
  total <= plan.limits.rating
}

fn candidates(plan: Plan, place: Place) -> List<Person> {
  require plan.has(place)
  claim every person: Person { result.has(person) == should_be_offered(plan, place, person) }
  claim result.all_distinct(it => it.name)

  seat = plan.seat(place)
  if seat.status is not :vacant { return [] }

  free = plan.available(plan.sheets[place.sheet].fixture)
  free.filter(it => it.positions.has(seat.position) and fits(plan, place, it, free))
}

fn most_suitable_first(plan: Plan, place: Place, people: [Person]) -> List<Person> {
  require plan.has(place)
  claim every person: Person { result.has(person) == people.has(person) }
  claim is_permutation(result, people)
  claim every i in 1..result.size { may_come_before(plan, place, result[i - 1], result[i]) }

  ideal = plan.sheets[place.sheet].ideal_rating(place.seat)
  people.sorted_by(it => (it.gap_to(ideal), plan.turn(it)))
}

// Everyone who could take a place, with the most suitable first. It's empty unless that's vacant.
pub fn shortlist(plan: Plan, place: Place) -> List<Person> {
  require plan.has(place)
  claim every person: Person { result.has(person) == should_be_offered(plan, place, person) }
  claim result.all_distinct(it => it.name)
  claim every i in 1..result.size { may_come_before(plan, place, result[i - 1], result[i]) }

  most_suitable_first(plan, place, candidates(plan, place))
}

// How near its usual rating the full team can come, with someone from a place's list in it.
fn least_distance(plan: Plan, place: Place, person: Person) -> Int {
  require plan.has(place)
  spec team = plan.sheets[place.sheet]
  claim any others: List<Person> {
    fills_the_others(plan, place, person, others)
      and result == distance_with(team, [person] + others)
  }

  claim every others: List<Person> {
    if fills_the_others(plan, place, person, others) {
      result <= distance_with(team, [person] + others)
    }
  }

  sheet = plan.sheets[place.sheet]
  so_far = sheet.rating() + person.rating
  (wanted, room) = (sheet.usual_rating() - so_far, plan.limits.rating - so_far)
  free = plan.available(sheet.fixture)
  nearest = nearest_cover(sheet.other_vacancies(place.seat), free, [person], wanted, room)
    else panic("everyone on a list leaves room")
  (total_rating(nearest) - wanted).abs()
}

// The highest name on a place's list that allows a full team as near its usual rating as any.
pub fn most_level(plan: Plan, place: Place, people: [Person]) -> Person? {
  require plan.has(place) and plan.seat(place).status is :vacant
  proved require every person: Person {
    people.has(person) == should_be_offered(plan, place, person)
  }

  spec team = plan.sheets[place.sheet]
  claim (result is none) == people.is_empty()
  claim if result is some(person) {
    people.has(person) and any others: List<Person> {
      fills_the_others(plan, place, person, others)
        and none_is_nearer(plan, team, distance_with(team, [person] + others))
    }
  }

  best = try people.min_by(it => least_distance(plan, place, it))
  spec least = least_distance(plan, place, best)
  prove every person in people { least <= least_distance(plan, place, person) }
  prove none_is_nearer(plan, team, least) by { someone_is_offered(plan, place) }
  best
}
