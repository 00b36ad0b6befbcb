// The figures that the rules are about, worked out for the prover from the plan's fields alone.
// None of this runs. The code has its own version of each, which claims to agree, so don't merge
// them.
import ../league { Fixture, Person, Position }
import ../period { Day }
import ../plan { Appointment, Ask, Place, Plan }
import ../season { FinishedSheet }
import ../sheet { Seat, Sheet }

pub spec fn seat_at(plan: Plan, place: Place) -> Seat {
  require plan.has(place)

  plan.sheets[place.sheet].seats[place.seat]
}

pub spec fn holds(person: Person, seat: Seat) -> Bool {
  seat.status is :borrowed(holder, _) and holder == person
}

pub spec fn stands_in(person: Person, sheet: Sheet) -> Bool {
  any seat in sheet.seats { holds(person, seat) }
}

// The regular from `own` is the substitute in `other`, which is in a match on the same day.
pub spec fn is_lent_that_day(plan: Plan, own: Place, other: Place) -> Bool {
  require plan.has(own) and plan.has(other)

  plan.sheets[other.sheet].fixture.period.day == plan.sheets[own.sheet].fixture.period.day
    and seat_at(plan, other).status is :borrowed(person, _)
    and person.name == seat_at(plan, own).regular.name
}

// A fixture has its own record of each person, so it's the name that says who they are.
pub spec fn is_due_to_play(person: Person, fixture: Fixture) -> Bool {
  (any regular in fixture.home.regulars { regular.person.name == person.name })
    or (any regular in fixture.away.regulars { regular.person.name == person.name })
}

pub spec fn is_out_on(plan: Plan, person: Person, day: Day) -> Bool {
  any sheet in plan.sheets {
    sheet.fixture.period.day == day
      and any seat in sheet.seats { seat.regular.name == person.name and seat.status != :present }
  }
}

pub spec fn referee_of(appointments: [Appointment], fixture: Fixture) -> Person {
  appointments.first_where(it => it.fixture.id == fixture.id)?.person else fixture.usual_referee
}

pub spec fn stood_in(person: Person, sheet: FinishedSheet) -> Bool {
  any gap in sheet.gaps { gap.substitute == person.name }
}

// Those that they began the season with, their places in History, and the picks that they hold.
pub spec fn appearances_of(plan: Plan, person: Person) -> Int {
  began_with = if plan.season.is_first { person.past_appearances } else { 0 }
  began_with
    + plan.season.history.count(sheet => stood_in(person, sheet))
    + plan.sheets.count(sheet => stands_in(person, sheet))
}

pub spec fn combined_rating(people: [Person]) -> Int { people.sum(person => person.rating) }

pub spec fn rating_on_court(seat: Seat) -> Int {
  if seat.status is :borrowed(substitute, _) { return substitute.rating }
  if seat.status is :present { seat.regular.rating } else { 0 }
}

pub spec fn team_rating(sheet: Sheet) -> Int { sheet.seats.sum(seat => rating_on_court(seat)) }

pub spec fn open_positions(seats: [Seat]) -> [Position] {
  seats.flat_map(seat => if seat.status is :vacant { [seat.position] } else { [] })
}

// How far the team would be from its usual rating with this person in a vacant seat, if each other
// vacancy went to an equal of its regular.
pub spec fn distance_from_usual(sheet: Sheet, seat: Seat, person: Person) -> Int {
  usual = sheet.seats.sum(it => it.regular.rating)
  missing = sheet.seats.sum(it => if it.status is :vacant { it.regular.rating } else { 0 })
  (team_rating(sheet) + person.rating + (missing - seat.regular.rating) - usual).abs()
}

// How far the team would be from its usual rating, above or below, if these people joined it.
pub spec fn distance_with(sheet: Sheet, joining: [Person]) -> Int {
  (team_rating(sheet) + combined_rating(joining) - sheet.seats.sum(it => it.regular.rating)).abs()
}

pub spec fn day_asked(asks: [Ask], person: Person) -> Size? {
  asks.last_where(it => it.person == person)?.day
}

// The roster's figure counts back from the first visit.
pub spec fn age_of_ask(plan: Plan, person: Person) -> Int? {
  if day_asked(plan.asks, person) is some(day) { return plan.calendar.days_passed - day }
  if person.days_since_asked is some(days) { plan.calendar.days_passed + days } else { none }
}

// `asks` came after any that the roster knows of, and have the latest last. Never having been asked
// counts as longest ago.
pub spec fn was_asked_no_later(asks: [Ask], a: Person, b: Person) -> Bool {
  if asks.last_where(it => it.person == a or it.person == b) is some(latest) {
    return latest.person == b
  }

  a_days = a.days_since_asked else return true
  b.days_since_asked is some(b_days) and a_days >= b_days
}
