// Saved data names people and teams, so two with one name would be mixed up.
test "no two people, teams or matches share a name or an id" {
  expect people.size == 64 and Set.of(people.map(it => it.name)).size == 64
  expect Set.of(teams.map(it => it.name)).size == teams.size
  expect Set.of(lunch_league.fixtures.map(it => it.id)).size == lunch_league.fixtures.size
}

test "every regular can play their own position" {
  for side in teams {
    for regular in side.regulars { expect regular.person.positions.has(regular.position) }
  }
}

test "nobody is due in two places at once" {
  for person in people {
    var periods = person.meetings.map(it => it.period)
    for game in lunch_league.fixtures {
      if game.home.has(person) { periods.push(game.period) }
      if game.away.has(person) { periods.push(game.period) }
      if game.usual_referee.is_same_as(person) { periods.push(game.period) }
    }

    for due in periods { expect periods.count(it => it.overlaps(due)) == 1 }
  }
}
