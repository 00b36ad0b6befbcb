// With these three missing, Net Profit's other players add up to 19, which leaves 19 under the cap.
// The answers were worked out by hand from roster.stet.
import ./helpers { first_names, put_in_seat, middle, outside, setter, who, with_vacancies }
import ./plan { Ask }

fn names(week: Plan, place: Place) -> Text { first_names(shortlist(week, place)) }

test "the nearest rating comes first, and then whoever was asked longest ago" {
  week = with_vacancies([outside, middle, setter])
  expect names(week, outside) == "Nadia Ravi Maya Keiko Elena Jack"
  expect names(week, middle) == "Aisha Sam Nadia Luis Dmitri"

  // Jack, a 10, only fits beside Owen, a 4. So he can play outside, but not in Owen's position.
  expect names(week, setter) == "Amara Ravi Luis Owen Zainab"
}

test "those who were asked today go behind their equals, in the order they were asked" {
  var week = with_vacancies([outside])
  week.asks = ["Ravi", "Nadia"].map(name => Ask { person: who(name), day: 0 })
  expect names(week, outside) == "Maya Ravi Nadia Keiko Elena"
}

test "a strong pick narrows the other lists, and brings weaker people to the top" {
  var week = with_vacancies([outside, middle, setter])
  put_in_seat(edit week, middle, "Dmitri")
  expect names(week, outside) == "Keiko Nadia Ravi Maya"
  expect names(week, setter) == "Owen"
  expect names(week, middle) == ""
}

test "someone who fits alone isn't listed if the other vacancies wouldn't" {
  var week = with_vacancies([outside, middle, setter])
  week.limits.rating = 33
  expect [outside, middle, setter].map(it => names(week, it)) == ["Keiko", "Aisha Sam", "Owen"]
  week.limits.rating = 32
  expect [outside, middle, setter].map(it => names(week, it)) == ["", "", ""]
}

test "the only person who can fill one vacancy isn't offered for another" {
  var week = with_vacancies([outside, middle])
  week.league.people = ["Nadia", "Maya"].map(it => who(it))
  expect names(week, outside) == "Maya" and names(week, middle) == "Nadia"
}

test "a player or referee is still busy if only the roster's record of them is updated" {
  var week = with_vacancies([setter])
  week.league.people = week.league.people.map(it => Person { ..it, days_since_asked: 1 })
  expect names(week, setter) == "Ravi Amara Luis Zainab Owen"
}
