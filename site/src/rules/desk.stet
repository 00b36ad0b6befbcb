// The league's desk holds the plan, and every change goes through it.
//
// Only this module can write the plan, which is how the claims on Desk hold everywhere. So each
// subject is a part of it, in desk/, and not a module of its own. The parts share these imports.
import json
import ./calendar { Calendar, Week }
import ./league { Fixture, League, Person }
import ./plan { Appointment, Ask, Limits, Place, Plan, Refusal }
import ./saved { Absence, Saved, SavedAsk, SavedReferee, SavedRefusal, save }
import ./season { FinishedSheet, Gap, Season }
import ./sheet { Seat, Sheet, Status }
import ./shortlist { shortlist }
import ./spec/dead_ends { leaves_no_dead_end }
import ./spec/effects {
  appoints_only, costs_a_turn, dates_only, goes_last, is_vacated_by_dropout, may_come_back,
  may_referee, may_refuse, vacates_only, with_status,
}
import ./spec/figures {
  appearances_of, holds, is_lent_that_day, is_out_on, referee_of, seat_at, stands_in, team_rating,
}
import ./spec/referees {
  appointments_hold, is_free_to_referee, is_offered_before, should_be_offered_as_referee,
}
import ./spec/round_trip {
  a_pick_still_fits, is_about, is_true_of, is_vacated, lacks_only_picks, records, records_referees,
  records_refusals, records_seats, records_turns,
}
import ./spec/shape {
  dates_asks_in_order, follows_the_fixtures, names_no_stranger, repeats_no_answer,
  seats_are_told_apart,
}
import ./spec/substitutes {
  can_be_completed, is_within, keeps_rules, may_be_asked, may_hold, nobody_is_double_booked,
  should_be_offered,
}
import ./spec/time_passing {
  adds_the_day, begins_a_season, clears_todays_refusals, clears_todays_seats, costs_turns,
  counts_late_yeses, files_today, is_as_played, is_listed_no_later, is_record_of, is_todays_pick,
  keeps_appearances, moves_the_clock, picks_become_places, places_held, puts_back_todays_referees,
  records_today, yet_to_say_yes,
}

part desk/seats, desk/picks, desk/answers, desk/caps, desk/referees
part desk/day_end, desk/new_season, desk/loading

pub type Objection =
  | out_of_date
  | over_rating_cap(team: Text, rating: Int)
  | over_appearance_cap(name: Text, appearances: Int)
  | standing_in(name: Text, team: Text)

pub type Desk { pub readonly plan: Plan }
  claim keeps_rules(@plan)
  claim appointments_hold(@plan.league, @plan.appointments)
  // Saving relies on these.
  claim follows_the_fixtures(@plan)
  claim names_no_stranger(@plan)
  claim repeats_no_answer(@plan)
  claim dates_asks_in_order(@plan)

pub fn Desk.new(
  league: League,
  calendar: Calendar = Calendar {},
  season: Season = Season {},
) -> Desk {
  Desk { plan: Plan { ..Plan(league), calendar, season } }
}
