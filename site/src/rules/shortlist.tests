// With these three missing, Net Profit's other players add up to 19, which leaves 19 under the cap.
// The answers were worked out by hand from roster.stet.
import ./helpers { first_names, put_in_seat, middle, outside, setter, who, with_vacancies }
import ./plan { Ask }

fn names(plan: Plan, place: Place) -> Text { first_names(shortlist(plan, place)) }

test "the nearest rating comes first, and then whoever was asked longest ago" {
  plan = with_vacancies([outside, middle, setter])
  expect names(plan, outside) == "Nadia Ravi Maya Keiko Elena Jack"
  expect names(plan, middle) == "Aisha Sam Nadia Luis Dmitri"

  // Jack, a 10, only fits beside Owen, a 4. So he can play outside, but not in Owen's position.
  expect names(plan, setter) == "Amara Ravi Luis Owen Zainab"
}

test "those who were asked today go behind their equals, in the order they were asked" {
  var plan = with_vacancies([outside])
  plan.asks = ["Ravi", "Nadia"].map(name => Ask { person: who(name), day: 0 })
  expect names(plan, outside) == "Maya Ravi Nadia Keiko Elena"
}

test "a strong pick narrows the other lists, and brings weaker people to the top" {
  var plan = with_vacancies([outside, middle, setter])
  put_in_seat(edit plan, middle, "Dmitri")
  expect names(plan, outside) == "Keiko Nadia Ravi Maya"
  expect names(plan, setter) == "Owen"
  expect names(plan, middle) == ""
}

test "someone who fits alone isn't listed if the other vacancies wouldn't" {
  var plan = with_vacancies([outside, middle, setter])
  plan.limits.rating = 33
  expect [outside, middle, setter].map(it => names(plan, it)) == ["Keiko", "Aisha Sam", "Owen"]
  plan.limits.rating = 32
  expect [outside, middle, setter].map(it => names(plan, it)) == ["", "", ""]
}

test "the only person who can fill one vacancy isn't offered for another" {
  var plan = with_vacancies([outside, middle])
  plan.league.people = ["Nadia", "Maya"].map(it => who(it))
  expect names(plan, outside) == "Maya" and names(plan, middle) == "Nadia"
}

test "a player or referee is still busy if only the roster's record of them is updated" {
  var plan = with_vacancies([setter])
  plan.league.people = plan.league.people.map(it => Person { ..it, days_since_asked: 1 })
  expect names(plan, setter) == "Ravi Amara Luis Zainab Owen"
}
