// Names for the parts of the made-up league that the tests use.
import ../sample/fixtures { lunch_league }
import ./league { Fixture, Person }
import ./plan { Appointment, Place, Plan }

// Net Profit's two sheets.
pub const tuesday = 4
pub const thursday = 8

pub const outside = Place { sheet: tuesday, seat: 0 }
pub const middle = Place { sheet: tuesday, seat: 1 }
pub const setter = Place { sheet: tuesday, seat: 5 }
pub const thursday_setter = Place { sheet: thursday, seat: 5 }

pub fn who(first_name: Str) -> Person {
  lunch_league.people.first_where(it => it.name.starts_with("{first_name} ")) else panic("nobody")
}

pub fn fixture(id: Int) -> Fixture {
  lunch_league.fixtures.first_where(it => it.id == id) else panic("no such match")
}

pub fn appointment(id: Int, first_name: Str) -> Appointment {
  Appointment { fixture: fixture(id), person: who(first_name) }
}

pub fn first_names(people: [Person]) -> Text { people.map(it => it.name.cut(' ').0).join(" ") }

pub fn with_vacancies(places: [Place]) -> Plan {
  var week = Plan(lunch_league)
  for place in places { week.sheets[place.sheet].seats[place.seat].status = :vacant }
  week
}

pub fn lend(edit week: Plan, place: Place, first_name: Str) {
  week.sheets[place.sheet].seats[place.seat].status = :borrowed(who(first_name), false)
}
