// The plan is all that the captains have arranged so far: the two open days, the caps, the turns
// and the season. This also works out who that leaves available for a match.
import json { Json }
import ./calendar { Calendar }
import ./league { Fixture, League, Person }
import ./period { Day, Period }
import ./season { Season }
import ./sheet { Seat, Sheet }
import ./spec/figures {
  age_of_ask, appearances_of, is_lent_that_day, is_out_on, referee_of, seat_at, was_asked_no_later,
}
import ./spec/shape { dates_asks_in_order, follows_the_fixtures }
import ./spec/substitutes { may_be_asked }

// Six players who are rated from 1 to 10 add up to something in this range.
pub type RatingCap = Int where 6 <= it <= 60, "Enter a whole number from 6 to 60."
pub type AppearanceCap = Int where 0 <= it <= 99, "Enter a whole number from 0 to 99."

pub data Limits is Json { rating: RatingCap = 38, appearances: AppearanceCap = 3 }

pub data Refusal { person: Person, fixture_id: Int }

// A message that was sent or an answer that came. `day` is the calendar's `days_passed` at the
// time.
pub data Ask { person: Person, day: Size }

// Someone whom a captain has made a match's referee, in place of its usual one.
pub data Appointment { fixture: Fixture, person: Person }

pub data Plan {
  league: League,
  sheets: List<Sheet>,
  calendar: Calendar = Calendar {},
  season: Season = Season {},
  limits: Limits = Limits {},
  refusals: List<Refusal> = [],
  // Each person's last ask since the first visit, with the latest last.
  asks: List<Ask> = [],
  appointments: List<Appointment> = [],
}

pub fn Plan.new(league: League) -> Plan {
  claim identical(result, Plan { league, sheets: result.sheets }) and follows_the_fixtures(result)
  claim every sheet in result.sheets {
    every seat in sheet.seats { seat.status is :present }
  }

  var sheets = List<Sheet>()
  for fixture in league.fixtures {
    sheets.push(Sheet(fixture, fixture.home))
    sheets.push(Sheet(fixture, fixture.away))
  }

  Plan { league, sheets }
}

pub fn Plan.is_today(self, sheet: Sheet) -> Bool { sheet.fixture.period.day == @calendar.today }

// The index of the sheet that the same team has for today, if it has a match.
pub fn Plan.same_team_today(self, sheet: Size) -> Size? {
  @sheets.find_where(it => it.team == @sheets[sheet].team and @is_today(it))
}

// One seat on one of a plan's sheets.
pub data Place { sheet: Size, seat: Size }

pub fn Plan.has(self, place: Place) -> Bool {
  claim result
    == (@sheets.get(place.sheet) is some(sheet) and sheet.seats.get(place.seat) is not none)

  place.sheet < @sheets.size and place.seat < @sheets[place.sheet].seats.size
}

pub fn Plan.seat(self, place: Place) -> read Seat {
  require @has(place)

  @sheets[place.sheet].seats[place.seat]
}

pub fn Plan.places(self, sheet: Size) -> List<Place> {
  claim every place: Place { result.has(place) == (place.sheet == sheet and @has(place)) }

  places = List.filled_by(@sheets[sheet].seats.size, seat => Place { sheet, seat })
  prove every place: Place {
    if place.sheet == sheet and @has(place) { places[place.seat] == place }
  }

  places
}

pub fn Plan.vacancies(self, sheet: Size) -> List<Place> {
  claim every place: Place {
    result.has(place)
      == (place.sheet == sheet and @has(place) and seat_at(self, place).status is :vacant)
  }

  @places(sheet).filter(place => @seat(place).status is :vacant)
}

// A pick counts as an appearance even before it's confirmed, so that two captains can't both spend
// someone's last one.
pub fn Plan.appearances(self, person: Person) -> Int {
  claim result == appearances_of(self, person)

  @season.appearances(person) + @sheets.count(sheet => sheet.borrows(person))
}

pub fn Plan.has_refused(self, person: Person, fixture: Fixture) -> Bool {
  @refusals.any(it => it.fixture_id == fixture.id and it.person == person)
}

pub fn Plan.has_dropped_out(self, person: Person, day: Day) -> Bool {
  @sheets.any(sheet => sheet.fixture.period.day == day and sheet.is_missing(person))
}

// The places that a seat's regular holds as a substitute that day, and loses if they drop out.
pub fn Plan.places_given_up(self, place: Place) -> List<Place> {
  require @has(place)
  claim every other: Place {
    result.has(other) == (@has(other) and is_lent_that_day(self, place, other))
  }

  (regular, day) = (@seat(place).regular, @sheets[place.sheet].fixture.period.day)
  var held = List<Place>()
  for index, sheet in @sheets {
    invariant every other: Place {
      held.has(other)
        == (other.sheet < index and @has(other) and is_lent_that_day(self, place, other))
    }

    if sheet.fixture.period.day != day { continue }
    held += @places(index).filter(it => @seat(it).substitute()?.name == regular.name)
  }

  held
}

pub fn Plan.is_borrowed(self, person: Person, period: Period) -> Bool {
  @sheets.any(sheet => sheet.fixture.period.overlaps(period) and sheet.borrows(person))
}

pub fn Plan.referee(self, fixture: Fixture) -> Person {
  claim result == referee_of(@appointments, fixture)

  for appointment in @appointments {
    if appointment.fixture.id == fixture.id { return appointment.person }
  }

  fixture.usual_referee
}

pub fn Plan.referees(self, person: Person, fixture: Fixture) -> Bool {
  @referee(fixture).is_same_as(person)
}

pub fn Plan.is_refereeing(self, person: Person, period: Period) -> Bool {
  @league.fixtures.any(fixture => fixture.period.overlaps(period) and @referees(person, fixture))
}

pub fn Plan.has_lost_referee(self, fixture: Fixture) -> Bool {
  claim result == is_out_on(self, referee_of(@appointments, fixture), fixture.period.day)

  @has_dropped_out(@referee(fixture), fixture.period.day)
}

pub fn Plan.matches_refereed(self, person: Person, day: Day) -> List<Fixture> {
  @league.fixtures.filter(fixture => fixture.period.day == day and @referees(person, fixture))
}

pub type Obstacle =
  | playing
  | refereeing
  | borrowed
  | refused
  | other_building
  | in_meeting
  | no_appearances_left
  | dropped_out

// Returns the first thing that keeps someone from standing in at a match, in any position.
pub fn Plan.obstacle(self, person: Person, fixture: Fixture) -> Obstacle? {
  period = fixture.period
  if @league.is_playing(person, period) { return :playing }
  if @is_refereeing(person, period) { return :refereeing }
  if @is_borrowed(person, period) { return :borrowed }
  if @has_refused(person, fixture) { return :refused }
  if person.building != fixture.building { return :other_building }
  if person.is_in_meeting(period) { return :in_meeting }
  if @appearances(person) >= @limits.appearances { return :no_appearances_left }
  if @has_dropped_out(person, period.day) { return :dropped_out }
  none
}

pub fn Plan.available(self, fixture: Fixture) -> List<Person> {
  claim every person: Person { result.has(person) == may_be_asked(self, person, fixture) }
  claim result.all_distinct(it => it.name)

  @league.people.filter(person => @obstacle(person, fixture) is none)
}

// How long ago they were last asked, or none if they never have been.
pub fn Plan.days_since_asked(self, person: Person) -> Int? {
  claim result == age_of_ask(self, person)

  if @asks.last_where(it => it.person == person) is some(ask) {
    return @calendar.days_passed - ask.day
  }

  (try person.days_since_asked) + @calendar.days_passed
}

// Sorting by this puts whoever was asked longest ago first. Asks go by the order in which they were
// recorded, so those of one day keep their order for good.
pub fn Plan.turn(self, person: Person) -> (Int, Int) {
  if @asks.find_last_where(it => it.person == person) is some(at) { return (2, at) }
  if person.days_since_asked is some(days) { (1, -days) } else { (0, 0) }
}

pub proof fn sorts_by_turn(plan: Plan, a: Person, b: Person) {
  claim (plan.turn(a) <= plan.turn(b)) == was_asked_no_later(plan.asks, a, b)
}

// The order never contradicts the days that are shown beside the names.
pub proof fn turns_go_by_age(plan: Plan, a: Person, b: Person) {
  require dates_asks_in_order(plan) and was_asked_no_later(plan.asks, a, b)
  claim if age_of_ask(plan, a) is some(a_days) {
    age_of_ask(plan, b) is some(b_days) and a_days >= b_days >= 0
  }
}
