// Names for the parts of the made-up league that the tests use.
import ../sample/fixtures { lunch_league }
import ./desk { Desk }
import ./league { Fixture, Person }
import ./plan { Appointment, Place, Plan }

// Values for tests to draw. These caps are near enough to the teams' ratings to matter.
pub type AnySheet = Int where 0 <= it < 16
pub type AnySeat = Int where 0 <= it < 6
pub type NearbyCap = Int where 28 <= it <= 42

// Net Profit's two sheets.
pub const tuesday_sheet = 4
pub const thursday_sheet = 8

pub const outside = Place { sheet: tuesday_sheet, seat: 0 }
pub const middle = Place { sheet: tuesday_sheet, seat: 1 }
pub const setter = Place { sheet: tuesday_sheet, seat: 5 }
pub const thursday_setter = Place { sheet: thursday_sheet, seat: 5 }

pub fn who(first_name: Str) -> Person {
  lunch_league.people.first_where(it => it.name.starts_with("{first_name} ")) else panic("nobody")
}

pub fn fixture(id: Int) -> Fixture {
  lunch_league.fixtures.first_where(it => it.id == id) else panic("no such match")
}

pub fn appointment(id: Int, first_name: Str) -> Appointment {
  Appointment { fixture: fixture(id), person: who(first_name) }
}

pub fn first_names(people: [Person]) -> Text { people.map(it => it.name.cut(' ').0).join(" ") }

pub fn with_vacancies(places: [Place]) -> Plan {
  var plan = Plan(lunch_league)
  for place in places { plan.sheets[place.sheet].seats[place.seat].status = :vacant }
  plan
}

// Writes a substitute straight into the plan, without asking the desk whether that's allowed.
pub fn put_in_seat(edit plan: Plan, place: Place, first_name: Str) {
  plan.sheets[place.sheet].seats[place.seat].status = :borrowed(who(first_name), false)
}

// Net Profit's Tuesday sheet as a first visit has it.
pub fn three_missing() -> Desk {
  var desk = Desk(lunch_league)
  for place in [outside, middle, setter] { desk.drop_out(place) }
  desk
}
