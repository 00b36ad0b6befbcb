// The league's desk holds the plan, and every change goes through it.
import ./brief { keeps_rules, nobody_is_double_booked, should_be_offered }
import ./league { Fixture, League, Person }
import ./plan { Limits, Place, Plan, Refusal }
import ./sheet { Status }
import ./shortlist { shortlist }

pub type Objection =
  | out_of_date
  | over_rating_cap(team: Text, rating: Int)
  | over_appearance_cap(name: Text, appearances: Int)

pub type Desk { pub readonly plan: Plan }
  claim keeps_rules(@plan)

pub fn Desk.new(league: League) -> Desk { Desk { plan: Plan(league) } }

pub fn Desk.drop_out(edit self, place: Place) {
  require @plan.has(place)

  if @plan.seat(place).status is :present { set_status(edit @plan, place, :vacant) }
}

// A player who comes back takes their seat from its substitute. That's refused if the team's other
// substitutes would then put it over the cap, since only the captain can say which should go.
pub fn Desk.come_back(edit self, place: Place) {
  require @plan.has(place)
  claim if fails { identical(self, old self) }

  var sheet = copy @plan.sheets[place.sheet]
  sheet.seats[place.seat].status = :present
  if sheet.has_substitutes() and sheet.rating() > @plan.limits.rating {
    fail Objection.over_rating_cap(sheet.team, sheet.rating())
  }

  set_status(edit @plan, place, :present)
}

pub fn Desk.pick(edit self, place: Place, person: Person) {
  require @plan.has(place)
  claim succeeds == should_be_offered(old @plan, place, person)
  claim if fails {
    identical(self, old self)
  } else {
    @plan.has(place) and @plan.seat(place).borrows(person)
  }

  if not shortlist(@plan, place).has(person) { fail Objection.out_of_date }
  @borrow(place, person)
}

fn Desk.borrow(edit self, place: Place, person: Person) {
  require @plan.has(place)
  proved require can_borrow(@plan, place, person)
  claim @plan.has(place) and @plan.seat(place).borrows(person)

  spec period = @plan.sheets[place.sheet].fixture.period
  prove every sheet in @plan.sheets {
    if sheet.fixture.period.overlaps(period) or period.overlaps(sheet.fixture.period) {
      every seat in sheet.seats { not seat.borrows(person) }
    }
  }

  set_status(edit @plan, place, :borrowed(person, false))
  prove nobody_is_double_booked(@plan.sheets)
}

// Whether the pick breaks no rule in itself, whatever it leaves for the other vacancies.
fn can_borrow(plan: Plan, place: Place, person: Person) -> Bool {
  require plan.has(place)

  sheet = plan.sheets[place.sheet]
  plan.seat(place).status is :vacant
    and person.positions.has(plan.seat(place).position)
    and plan.obstacle(person, sheet.fixture) is none | some(:dropped_out)
    and sheet.rating() + person.rating <= plan.limits.rating
}

pub fn Desk.release(edit self, place: Place, person: Person) {
  require @plan.has(place)

  if not @plan.seat(place).borrows(person) { fail Objection.out_of_date }
  set_status(edit @plan, place, :vacant)
}

fn set_status(edit plan: Plan, place: Place, take status: Status) {
  require plan.has(place)

  plan.sheets[place.sheet].seats[place.seat].status = status
}
