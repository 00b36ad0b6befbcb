// A team sheet says who will play for one team in one match.
import ./league { Fixture, Person, Position, Team }
import ./spec/figures { distance_from_usual, holds, open_positions, stands_in, team_rating }

// A substitute holds their seat from the moment they're picked, and is confirmed once they say yes.
pub type Status = present | vacant | borrowed(substitute: Person, is_confirmed: Bool)

pub data Seat { position: Position, regular: Person, status: Status = :present }

pub fn Seat.substitute(self) -> Person? {
  if @status is :borrowed(person, _) { person } else { none }
}

pub fn Seat.borrows(self, person: Person) -> Bool {
  claim result == holds(person, self)

  @status is :borrowed(substitute, _) and substitute == person
}

pub fn Seat.rating(self) -> Int {
  match @status {
    :present => @regular.rating
    :vacant => 0
    :borrowed(substitute, _) => substitute.rating
  }
}

pub data Sheet { fixture: Fixture, team: Text, seats: List<Seat> }

pub fn Sheet.new(fixture: Fixture, team: Team) -> Sheet {
  seats = team.regulars.map(it => Seat { position: it.position, regular: it.person })
  Sheet { fixture, team: team.name, seats }
}

pub fn Sheet.opponent(self) -> Str {
  if @fixture.home.name == @team { @fixture.away.name } else { @fixture.home.name }
}

// The combined rating of those who will play. This is what the league caps.
pub fn Sheet.rating(self) -> Int {
  claim result == team_rating(self)

  @seats.sum(seat => seat.rating())
}

pub fn Sheet.usual_rating(self) -> Int { @seats.sum(seat => seat.regular.rating) }

// How much stronger the substitutes so far are than the players they replace.
pub fn Sheet.drift(self) -> Int {
  @seats.sum(seat => if seat.status is :vacant { 0 } else { seat.rating() - seat.regular.rating })
}

pub fn Sheet.has_vacancy(self) -> Bool { @seats.any(seat => seat.status is :vacant) }

pub fn Sheet.has_substitutes(self) -> Bool { @seats.any(seat => seat.status is :borrowed(_, _)) }

pub fn Sheet.borrows(self, person: Person) -> Bool {
  claim result == stands_in(person, self)

  @seats.any(seat => seat.borrows(person))
}

pub fn Sheet.has_regular(self, person: Person) -> Bool {
  @seats.any(seat => seat.regular.is_same_as(person))
}

pub fn Sheet.is_missing(self, person: Person) -> Bool {
  @seats.any(seat => seat.status is not :present and seat.regular.is_same_as(person))
}

pub fn vacant_positions(seats: [Seat]) -> List<Position> {
  claim result == open_positions(seats)

  seats.filter(seat => seat.status is :vacant).map(seat => seat.position)
}

pub fn Sheet.other_vacancies(self, seat: Size) -> List<Position> {
  require seat < @seats.size
  claim result == open_positions(@seats.without(seat))

  vacant_positions(@seats[..seat] + @seats[seat + 1..])
}

// The rating that would bring the team back to its usual strength, if it went in a vacant seat. A
// strong pick elsewhere lowers it, and a weak one raises it.
pub fn Sheet.ideal_rating(self, seat: Size) -> Int {
  require seat < @seats.size
  claim every person: Person {
    (person.rating - result).abs() == distance_from_usual(self, @seats[seat], person)
  }

  @seats[seat].regular.rating - @drift()
}
