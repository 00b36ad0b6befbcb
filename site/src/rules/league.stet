// What the league knows before any captain opens the page: its people, teams and fixtures.
//
// A list and a save tell people apart by their names, and matches by their ids. So each
// `where` below rules out a repeat.
import ./period { Period }

pub table Position | label: Str {
  setter           | "Setter"
  outside          | "Outside"
  middle           | "Middle"
  opposite         | "Opposite"
  libero           | "Libero"
}

pub table Building | label: Str {
  foundry          | "Foundry"
  boathouse        | "Boathouse"
}

pub type Rating = Int where 1 <= it <= 10

pub data Meeting { title: Text, period: Period }

pub data Person {
  key name: Text,
  building: Building,
  rating: Rating,
  positions: List<Position>,
  meetings: List<Meeting> = [],
  // These two are as they stood before the first visit.
  past_appearances: Size = 0,
  days_since_asked: Size? = none,
}

// A team or a fixture has its own record of a person, which may be older than the roster's.
pub fn Person.is_same_as(self, other: Person) -> Bool { @name == other.name }

pub fn Person.is_in_meeting(self, period: Period) -> Bool {
  @meetings.any(meeting => meeting.period.overlaps(period))
}

pub fn Person.gap_to(self, rating: Int) -> Int { (@rating - rating).abs() }

pub data Regular { position: Position, person: Person }

pub data Team { key name: Text, regulars: List<Regular> }
  where every i, regular in regulars {
    every earlier in 0..i { regulars[earlier].person.name != regular.person.name }
  }

pub fn Team.has(self, person: Person) -> Bool {
  @regulars.any(regular => regular.person.is_same_as(person))
}

pub data Fixture {
  key id: Int,
  period: Period,
  building: Building,
  home: Team,
  away: Team,
  usual_referee: Person,
}
  where every ours in home.regulars {
    every theirs in away.regulars { ours.person.name != theirs.person.name }
  }

pub fn Fixture.title(self) -> Text { "{@home.name} v {@away.name}" }

pub fn Fixture.has_player(self, person: Person) -> Bool { @home.has(person) or @away.has(person) }

pub data League { people: List<Person>, fixtures: List<Fixture> }
  where every i in 0..people.size {
    every j in 0..i { people[j].name != people[i].name }
  },
    every i in 0..fixtures.size {
      every j in 0..i { fixtures[j].id != fixtures[i].id }
    }

pub fn League.person_named(self, name: Str) -> Person? {
  claim every person: Person {
    (result == person) == (@people.has(person) and person.name == name)
  }

  @people.first_where(person => person.name == name)
}

pub fn League.fixture_with_id(self, id: Int) -> Fixture? {
  claim every fixture: Fixture {
    (result == fixture) == (@fixtures.has(fixture) and fixture.id == id)
  }

  @fixtures.first_where(fixture => fixture.id == id)
}

pub fn League.is_playing(self, person: Person, period: Period) -> Bool {
  @fixtures.any(fixture => fixture.period.overlaps(period) and fixture.has_player(person))
}
