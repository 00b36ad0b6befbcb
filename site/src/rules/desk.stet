// The league's desk holds the plan, and every change goes through it.
//
// Only this module can write the plan, which is how the claims on Desk hold everywhere. So each
// subject is a part of it, in desk/, and not a module of its own. The parts share these imports.
import ./brief {
  appointments_hold, can_be_completed, is_free_to_referee, is_offered_before, is_out_on, is_within,
  keeps_rules, may_be_asked, may_hold, nobody_is_double_booked, should_be_offered,
  should_be_offered_as_referee,
}
import ./calendar { Calendar, Week }
import ./dead_ends { leaves_no_dead_end }
import ./effects {
  appoints_only, costs_a_turn, dates_only, goes_last, is_vacated_by_dropout, may_come_back,
  may_referee, may_refuse, vacates_only, with_status,
}
import ./figures {
  appearances_of, holds, is_lent_that_day, referee_of, seat_at, stands_in, team_rating,
}
import ./league { Fixture, League, Person }
import ./plan { Appointment, Ask, Limits, Place, Plan, Refusal }
import ./season { FinishedSheet, Gap, Season }
import ./shape { dates_asks_in_order, follows_the_fixtures, names_no_stranger, repeats_no_answer }
import ./sheet { Seat, Sheet, Status }
import ./shortlist { shortlist }
import ./time_passing {
  adds_the_day, begins_a_season, clears_todays_refusals, clears_todays_seats, costs_turns,
  counts_late_yeses, files_today, is_as_played, is_listed_no_later, is_record_of, is_todays_pick,
  keeps_appearances, moves_the_clock, picks_become_places, places_held, puts_back_todays_referees,
  records_today, yet_to_say_yes,
}

part desk/seats, desk/picks, desk/answers, desk/caps, desk/referees, desk/day_end, desk/new_season

pub type Objection =
  | out_of_date
  | over_rating_cap(team: Text, rating: Int)
  | over_appearance_cap(name: Text, appearances: Int)
  | standing_in(name: Text, team: Text)

pub type Desk { pub readonly plan: Plan }
  claim keeps_rules(@plan)
  claim appointments_hold(@plan.league, @plan.appointments)
  // Saving relies on these.
  claim follows_the_fixtures(@plan)
  claim names_no_stranger(@plan)
  claim repeats_no_answer(@plan)
  claim dates_asks_in_order(@plan)

pub fn Desk.new(
  league: League,
  calendar: Calendar = Calendar {},
  season: Season = Season {},
) -> Desk {
  Desk { plan: Plan { ..Plan(league), calendar, season } }
}

// Brings back a saved pick, unless it breaks a rule. It needn't still be on the shortlist, since
// others may have dropped out or refused since it was made.
pub fn Desk.restore_pick(edit self, place: Place, person: Person, is_confirmed: Bool) {
  require @plan.has(place)
  proved require @plan.league.people.has(person)
  claim if can_borrow(old @plan, place, person) {
    identical(@plan, with_status(old @plan, place, :borrowed(person, is_confirmed)))
  } else {
    identical(self, old self)
  }

  if can_borrow(@plan, place, person) { @borrow(place, person, is_confirmed) }
}

// Brings back saved referees all at once, since one may only be free because another replaced them.
// Any who break a rule are then left out, the latest first.
pub fn Desk.restore_referees(edit self, appointments: [Appointment]) {
  spec before = old @plan
  proved require every sheet in before.sheets {
    every seat in sheet.seats { seat.status is :present }
  }

  proved require appointments.all_distinct(it => it.fixture.id)
  proved require every it in appointments {
    before.league.fixtures.has(it.fixture) and before.league.people.has(it.person)
  }

  claim identical(@plan, Plan { ..before, appointments: @plan.appointments })
  claim if appointments_hold(before.league, appointments) { @plan.appointments == appointments }

  @plan.appointments = appointments
  loop {
    decreases @plan.appointments.size

    at = @plan.appointments.find_last_where(it => not can_referee(@plan, it.person, it.fixture))
      else return
    _ = @plan.appointments.remove(at)
  }
}
