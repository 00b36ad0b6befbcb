// The league's desk holds the plan, and every change goes through it.
import ./brief {
  appointments_hold, can_be_completed, is_out_on, is_within, keeps_rules, may_be_asked, may_hold,
  nobody_is_double_booked, should_be_offered,
}
import ./calendar { Calendar }
import ./day_end { record_of_today, reopen_todays_matches, todays_picks }
import ./dead_ends { leaves_no_dead_end }
import ./effects {
  appoints_only, costs_a_turn, dates_only, goes_last, is_vacated_by_dropout, may_come_back,
  may_referee, may_refuse, vacates_only, with_status,
}
import ./figures { appearances_of, holds, is_lent_that_day, seat_at, stands_in, team_rating }
import ./league { Fixture, League, Person }
import ./plan { Appointment, Ask, Limits, Place, Plan, Refusal }
import ./referees { can_referee, referee_choices }
import ./season { Season }
import ./shape { dates_asks_in_order, follows_the_fixtures, names_no_stranger, repeats_no_answer }
import ./sheet { Status }
import ./shortlist { shortlist }
import ./time_passing {
  adds_the_day, begins_a_season, clears_todays_refusals, clears_todays_seats, costs_turns,
  counts_late_yeses, files_today, is_as_played, keeps_appearances, moves_the_clock,
  picks_become_places, places_held, puts_back_todays_referees, yet_to_say_yes,
}

pub type Objection =
  | out_of_date
  | over_rating_cap(team: Text, rating: Int)
  | over_appearance_cap(name: Text, appearances: Int)
  | standing_in(name: Text, team: Text)

pub type Desk { pub readonly plan: Plan }
  claim keeps_rules(@plan)
  claim appointments_hold(@plan.league, @plan.appointments)
  // Saving relies on these.
  claim follows_the_fixtures(@plan)
  claim names_no_stranger(@plan)
  claim repeats_no_answer(@plan)
  claim dates_asks_in_order(@plan)

pub fn Desk.new(
  league: League,
  calendar: Calendar = Calendar {},
  season: Season = Season {},
) -> Desk {
  Desk { plan: Plan { ..Plan(league), calendar, season } }
}

// Someone who can't play their own match is also released from any others that day.
pub fn Desk.drop_out(edit self, place: Place) {
  require @plan.has(place)
  spec before = old @plan
  claim identical(@plan, Plan { ..before, sheets: @plan.sheets })
  claim if seat_at(before, place).status is not :present { identical(self, old self) }
  claim every other: Place {
    if before.has(other) {
      @plan.has(other)
        and seat_at(@plan, other).status
          == if is_vacated_by_dropout(before, place, other) {
            :vacant
          } else {
            seat_at(before, other).status
          }
    }
  }

  if @plan.seat(place).status is not :present { return }
  @release_all(@plan.places_given_up(place))
  @vacate(place)
}

fn Desk.release_all(edit self, places: [Place]) {
  spec before = old @plan
  proved require every place in places {
    before.has(place) and seat_at(before, place).status is :borrowed(_, _)
  }

  claim vacates_only(before, @plan, places)
  claim if places.all_distinct(it => it) {
    every person: Person {
      appearances_of(@plan, person)
        == appearances_of(before, person) - places_held(before, places, person)
    }
  }

  for done, place in places {
    invariant vacates_only(before, @plan, places[..done])
    invariant if places.all_distinct(it => it) {
      every person: Person {
        appearances_of(@plan, person)
          == appearances_of(before, person) - places_held(before, places[..done], person)
      }
    }

    @vacate(place)
  }
}

// A player who comes back takes their seat from its substitute. That's refused if the team's other
// substitutes would then put it over the cap, since only the captain can say which should go.
pub fn Desk.come_back(edit self, place: Place) {
  require @plan.has(place)
  spec wanted = with_status(old @plan, place, :present)
  claim succeeds == may_come_back(old @plan, place)
  claim if fails { identical(self, old self) } else { identical(@plan, wanted) }

  var sheet = copy @plan.sheets[place.sheet]
  sheet.seats[place.seat].status = :present
  if sheet.has_substitutes() and sheet.rating() > @plan.limits.rating {
    fail Objection.over_rating_cap(sheet.team, sheet.rating())
  }

  set_status(edit @plan, place, :present)
}

pub fn Desk.pick(edit self, place: Place, person: Person) {
  require @plan.has(place)
  claim succeeds == should_be_offered(old @plan, place, person)
  claim if fails {
    identical(self, old self)
  } else {
    identical(@plan, with_status(old @plan, place, :borrowed(person, false)))
  }

  // A pick never leads the captain into a dead end.
  claim if succeeds {
    @plan.has(place) and can_be_completed(@plan, @plan.sheets[place.sheet])
  }

  if not shortlist(@plan, place).has(person) { fail Objection.out_of_date }
  @borrow(place, person, false)
  proof leaves_no_dead_end(old @plan, @plan, place, person)
}

// Brings back a saved pick, unless it breaks a rule. It needn't still be on the shortlist, since
// others may have dropped out or refused since it was made.
pub fn Desk.restore_pick(edit self, place: Place, person: Person, is_confirmed: Bool) {
  require @plan.has(place)
  proved require @plan.league.people.has(person)
  claim if can_borrow(old @plan, place, person) {
    identical(@plan, with_status(old @plan, place, :borrowed(person, is_confirmed)))
  } else {
    identical(self, old self)
  }

  if can_borrow(@plan, place, person) { @borrow(place, person, is_confirmed) }
}

fn Desk.borrow(edit self, place: Place, person: Person, is_confirmed: Bool) {
  require @plan.has(place)
  proved require @plan.league.people.has(person)
  proved require can_borrow(@plan, place, person)
  claim identical(@plan, with_status(old @plan, place, :borrowed(person, is_confirmed)))

  set_status(edit @plan, place, :borrowed(person, is_confirmed))
  prove nobody_is_double_booked(@plan.sheets)
}

// Whether the pick breaks no rule in itself, whatever it leaves for the other vacancies.
pub fn can_borrow(plan: Plan, place: Place, person: Person) -> Bool {
  require plan.has(place)
  spec team = plan.sheets[place.sheet]
  spec is_busy = any other in plan.sheets {
    other.fixture.period.overlaps(team.fixture.period) and stands_in(person, other)
  }

  claim result
    == (seat_at(plan, place).status is :vacant
      and may_hold(plan, person, team.fixture, seat_at(plan, place).position)
      and not is_busy
      and not is_out_on(plan, person, team.fixture.period.day)
      and appearances_of(plan, person) < plan.limits.appearances
      and team_rating(team) + person.rating <= plan.limits.rating)

  sheet = plan.sheets[place.sheet]
  plan.seat(place).status is :vacant
    and person.positions.has(plan.seat(place).position)
    and plan.obstacle(person, sheet.fixture) is none
    and sheet.rating() + person.rating <= plan.limits.rating
}

pub fn Desk.release(edit self, place: Place, person: Person) {
  require @plan.has(place)
  claim succeeds == holds(person, seat_at(old @plan, place))
  claim if fails {
    identical(self, old self)
  } else {
    identical(@plan, with_status(old @plan, place, :vacant))
  }

  if not @plan.seat(place).borrows(person) { fail Objection.out_of_date }
  @vacate(place)
}

// A regular can only leave their own seat once they stand in for nobody that day.
fn Desk.vacate(edit self, place: Place) {
  require @plan.has(place)
  proved require seat_at(@plan, place).status is not :present or every a, sheet in @plan.sheets {
    every i in 0..sheet.seats.size {
      not is_lent_that_day(@plan, place, Place { sheet: a, seat: i })
    }
  }

  claim identical(@plan, with_status(old @plan, place, :vacant))

  set_status(edit @plan, place, :vacant)
}

// Records that a substitute has been sent the message, which costs a turn even if they never reply.
pub fn Desk.ask(edit self, place: Place, person: Person) {
  require @plan.has(place)
  claim succeeds == holds(person, seat_at(old @plan, place))
  claim identical(@plan, Plan { ..old @plan, asks: @plan.asks })
  claim if fails { identical(self, old self) } else { costs_a_turn(old @plan, @plan, person) }

  if not @plan.seat(place).borrows(person) { fail Objection.out_of_date }
  @note_asked(person)
}

pub fn Desk.confirm(edit self, place: Place, person: Person) {
  require @plan.has(place)
  spec confirmed = with_status(old @plan, place, :borrowed(person, true))
  claim succeeds == holds(person, seat_at(old @plan, place))
  claim if fails {
    identical(self, old self)
  } else {
    identical(@plan, Plan { ..confirmed, asks: @plan.asks })
  }

  claim if succeeds { costs_a_turn(old @plan, @plan, person) }

  if not @plan.seat(place).borrows(person) { fail Objection.out_of_date }
  set_status(edit @plan, place, :borrowed(person, true))
  @note_asked(person)
}

// Records a no from someone who was asked to take a place, whether or not they were picked for it.
pub fn Desk.refuse(edit self, place: Place, person: Person) {
  require @plan.has(place) and @plan.league.people.has(person)
  spec refused = old @plan.sheets[place.sheet].fixture
  claim if succeeds { not may_be_asked(@plan, person, refused) }
  claim if succeeds { costs_a_turn(old @plan, @plan, person) }

  claim succeeds == may_refuse(old @plan, place, person)
  claim if fails { identical(self, old self) }

  // They give back this seat if it's theirs, and no other seat or refusal changes.
  spec is_theirs = holds(person, seat_at(old @plan, place))
  spec vacated = if is_theirs { with_status(old @plan, place, :vacant) } else { old @plan }

  claim identical(@plan, Plan { ..vacated, refusals: @plan.refusals, asks: @plan.asks })

  claim if succeeds {
    every no: Refusal {
      @plan.refusals.has(no)
        == ((old @plan).refusals.has(no) or no == Refusal { person, fixture_id: refused.id })
    }
  }

  // It rules nobody else out, and doesn't rule this person out of any other match.
  claim every anyone: Person {
    every fixture: Fixture {
      if (anyone != person or fixture.id != refused.id)
          and may_be_asked(old @plan, anyone, fixture) {
        may_be_asked(@plan, anyone, fixture)
      }
    }
  }

  if @plan.seat(place).borrows(person) { @release(place, person) }
  @add_refusal(Refusal { person, fixture_id: @plan.sheets[place.sheet].fixture.id })
  @note_asked(person)
}

// Fails if they hold a seat in that match.
pub fn Desk.add_refusal(edit self, refusal: Refusal) {
  proved require @plan.league.people.has(refusal.person)
  spec before = old @plan
  claim fails == any sheet in before.sheets {
    sheet.fixture.id == refusal.fixture_id and stands_in(refusal.person, sheet)
  }

  claim identical(@plan, Plan { ..before, refusals: @plan.refusals })
  claim if fails or before.refusals.has(refusal) {
    identical(self, old self)
  } else {
    @plan.refusals == before.refusals + [refusal]
  }

  if @plan.sheets.any(it => it.fixture.id == refusal.fixture_id and it.borrows(refusal.person)) {
    fail Objection.out_of_date
  }

  if not @plan.refusals.has(refusal) { @plan.refusals.push(refusal) }
}

// Someone who changes their mind has still been asked, so they stay where they are in turn.
pub fn Desk.withdraw_refusal(edit self, refusal: Refusal) {
  claim identical(@plan, Plan { ..old @plan, refusals: @plan.refusals })
  claim every no: Refusal {
    @plan.refusals.has(no) == ((old @plan).refusals.has(no) and no != refusal)
  }

  @plan.refusals.retain(it => it != refusal)
}

fn Desk.note_asked(edit self, person: Person) {
  proved require @plan.league.people.has(person)
  claim identical(@plan, Plan { ..old @plan, asks: @plan.asks })
  claim costs_a_turn(old @plan, @plan, person)

  @add_ask(Ask { person, day: @plan.calendar.days_passed })
}

// Puts someone last in turn. An ask from before the latest one, or from after today, is left out.
pub fn Desk.add_ask(edit self, ask: Ask) {
  proved require @plan.league.people.has(ask.person)
  spec before = old @plan
  claim identical(@plan, Plan { ..before, asks: @plan.asks })
  claim if ask.day <= before.calendar.days_passed
      and every earlier in before.asks { earlier.day <= ask.day } {
    @plan.asks == before.asks.filter(it => it.person != ask.person) + [ask]
      and goes_last(before.asks, @plan.asks, ask.person)
      and dates_only(before.asks, @plan.asks, ask.person, ask.day)
  } else {
    identical(self, old self)
  }

  if ask.day > @plan.calendar.days_passed or @plan.asks.any(it => it.day > ask.day) { return }
  @plan.asks.retain(it => it.person != ask.person)
  @plan.asks.push(ask)
}

// A cap can't be lowered past a pick that has been made, so no captain loses a substitute unawares.
pub fn Desk.set_limits(edit self, limits: Limits) {
  claim succeeds == is_within(old @plan, limits)
  claim if fails {
    identical(self, old self)
  } else {
    identical(@plan, Plan { ..old @plan, limits })
  }

  if objection_to(@plan, limits) is some(objection) { fail objection }
  @plan.limits = limits
}

fn objection_to(plan: Plan, limits: Limits) -> Objection? {
  claim (result is none) == is_within(plan, limits)

  for sheet in plan.sheets {
    for seat in sheet.seats {
      :borrowed(person, _) = seat.status else continue
      appearances = plan.appearances(person)
      if sheet.rating() > limits.rating { return :over_rating_cap(sheet.team, sheet.rating()) }
      if appearances > limits.appearances { return :over_appearance_cap(person.name, appearances) }
    }
  }

  none
}

// Someone who is picked as a substitute at that time is refused, so no captain loses one unawares.
pub fn Desk.set_referee(edit self, fixture: Fixture, person: Person) {
  require @plan.league.fixtures.has(fixture)
  claim succeeds == may_referee(old @plan, person, fixture)
  claim identical(@plan, Plan { ..old @plan, appointments: @plan.appointments })
  claim if fails {
    identical(self, old self)
  } else {
    appoints_only(old @plan, @plan, fixture, person)
  }

  claim every anyone: Person {
    appearances_of(@plan, anyone) == appearances_of(old @plan, anyone)
  }

  if not referee_choices(@plan, fixture).has(person) { fail Objection.out_of_date }
  for sheet in @plan.sheets {
    if sheet.fixture.period.overlaps(fixture.period) and sheet.borrows(person) {
      fail Objection.standing_in(person.name, sheet.team)
    }
  }

  if @plan.referees(person, fixture) { return }
  spec before = @plan
  @plan.appointments.retain(it => it.fixture.id != fixture.id)
  if not person.is_same_as(fixture.usual_referee) {
    @plan.appointments.push(Appointment { fixture, person })
  }

  prove appoints_only(before, @plan, fixture, person)
  prove every it in before.appointments {
    if it.fixture.id != fixture.id and it.fixture.period.overlaps(fixture.period) {
      it.person.name != person.name
    }
  }
}

// Brings back saved referees all at once, since one may only be free because another replaced them.
// Any who break a rule are then left out, the latest first.
pub fn Desk.restore_referees(edit self, appointments: [Appointment]) {
  spec before = old @plan
  proved require every sheet in before.sheets {
    every seat in sheet.seats { seat.status is :present }
  }

  proved require appointments.all_distinct(it => it.fixture.id)
  proved require every it in appointments {
    before.league.fixtures.has(it.fixture) and before.league.people.has(it.person)
  }

  claim identical(@plan, Plan { ..before, appointments: @plan.appointments })
  claim if appointments_hold(before.league, appointments) { @plan.appointments == appointments }

  @plan.appointments = appointments
  loop {
    decreases @plan.appointments.size

    at = @plan.appointments.find_last_where(it => not can_referee(@plan, it.person, it.fixture))
      else return
    _ = @plan.appointments.remove(at)
  }
}

// Today's picks that aren't among `played` didn't play.
pub fn Desk.finish_day(edit self, played: [Place]) {
  spec before = old @plan
  claim @plan.league == before.league and @plan.limits == before.limits
  claim moves_the_clock(before, @plan)
  claim clears_todays_seats(before, @plan) and clears_todays_refusals(before, @plan)
  claim puts_back_todays_referees(before, @plan)
  claim counts_late_yeses(before, @plan, played)
  claim adds_the_day(before, @plan, played)
  claim keeps_appearances(before, @plan, played)

  picks = todays_picks(@plan)
  @note_late_yeses(picks.filter(it => played.has(it)))
  not_played = picks.filter(it => not played.has(it))
  prove not_played.all_distinct(it => it)
  spec asked = @plan
  prove every person: Person {
    appearances_of(asked, person) == appearances_of(before, person)
  }

  prove every person: Person {
    places_held(asked, not_played, person) == places_held(before, not_played, person)
  }

  @release_all(not_played)
  prove is_as_played(@plan, before, played)
  @close_day()
}

// Someone who played without having said yes has as good as said it now.
fn Desk.note_late_yeses(edit self, places: [Place]) {
  spec before = old @plan
  claim identical(@plan, Plan { ..before, asks: @plan.asks })
  claim costs_turns(before, @plan, yet_to_say_yes(before, places))

  for done, place in places {
    invariant costs_turns(before, @plan, yet_to_say_yes(before, places[..done]))

    if @plan.seat(place).status is :borrowed(person, false) { @note_asked(copy person) }
  }
}

fn Desk.close_day(edit self) {
  spec before = old @plan
  claim @plan.league == before.league
    and @plan.limits == before.limits
    and @plan.asks == before.asks
  claim moves_the_clock(before, @plan)
  claim clears_todays_seats(before, @plan) and clears_todays_refusals(before, @plan)
  claim puts_back_todays_referees(before, @plan)
  claim files_today(before, before.season, @plan.season)
  claim every person in before.league.people {
    appearances_of(@plan, person) == appearances_of(before, person)
  }

  @plan.season.history += record_of_today(@plan)
  reopen_todays_matches(edit @plan)
  @plan.calendar = @plan.calendar.next_match_day()
  prove every person in before.league.people {
    appearances_of(@plan, person) == appearances_of(before, person)
  } by {
    picks_become_places(before, @plan, person)
  }
}

pub fn Desk.start_season(edit self) {
  claim identical(@plan, Plan { ..old @plan, calendar: @plan.calendar, season: @plan.season })
  claim begins_a_season(old @plan, @plan)

  @plan.season = Season { is_first: false }
  @plan.calendar.week = 1
}

fn set_status(edit plan: Plan, place: Place, take status: Status) {
  require plan.has(place)

  plan.sheets[place.sheet].seats[place.seat].status = status
}
