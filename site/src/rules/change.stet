// Everything that a captain can do on the page.
import ./desk { Desk }
import ./league { Fixture, Person }
import ./plan { Limits, Place, Refusal }
import ./shortlist { most_level, shortlist }
import ./spec/dead_ends { an_offer_completes_the_team, leaves_no_dead_end, someone_is_offered }
import ./spec/effects { has_its_effects, is_allowed, only_adds_picks }
import ./spec/figures { distance_with }
import ./spec/substitutes { can_be_completed, none_is_nearer }

pub type Change =
  | drop_out(Place)
  | come_back(Place)
  | pick(Place, Person)
  | release(Place, Person)
  | ask(Place, Person)
  | confirm(Place, Person)
  | refuse(Place, Person)
  | withdraw_refusal(Refusal)
  | pick_the_rest(sheet: Size)
  | set_limits(Limits)
  | set_referee(Fixture, Person)
  | finish_day(played: List<Place>)
  | start_season

pub fn apply(edit desk: Desk, change: Change) {
  spec before = old desk.plan
  claim succeeds == is_allowed(change, before)
  claim if succeeds { has_its_effects(change, before, desk.plan) }
  claim if fails { identical(desk, old desk) }
  claim desk.plan.league == before.league

  match change {
    :drop_out(place) => desk.drop_out(place)
    :come_back(place) => desk.come_back(place)
    :pick(place, person) => desk.pick(place, person)
    :release(place, person) => desk.release(place, person)
    :ask(place, person) => desk.ask(place, person)
    :confirm(place, person) => desk.confirm(place, person)
    :refuse(place, person) => desk.refuse(place, person)
    :withdraw_refusal(refusal) => desk.withdraw_refusal(refusal)
    :pick_the_rest(sheet) => pick_the_rest(edit desk, sheet)
    :set_limits(limits) => desk.set_limits(limits)
    // allow(slow-guard): It looks through just two days' matches, once for each click.
    :set_referee(fixture, person) => desk.set_referee(fixture, person)
    :finish_day(played) => desk.finish_day(played)
    :start_season => desk.start_season()
  }
}

// Fills the shortest list first, with the highest name on it that still allows the most level team.
fn pick_the_rest(edit desk: Desk, sheet: Size) {
  require sheet < desk.plan.sheets.size
  spec before = old desk.plan
  spec is_possible = can_be_completed(before, before.sheets[sheet])
  claim terminates
  claim succeeds and only_adds_picks(before, desk.plan, sheet)
  claim if is_possible {
    sheet < desk.plan.sheets.size
      and every seat in desk.plan.sheets[sheet].seats { seat.status is not :vacant }
      and none_is_nearer(before, before.sheets[sheet], distance_with(desk.plan.sheets[sheet], []))
  } else {
    identical(desk, old desk)
  }

  decreases desk.plan.sheets[sheet].seats.count(seat => seat.status is :vacant)

  lists = desk.plan.vacancies(sheet).map(place => (place, shortlist(desk.plan, place)))
  (place, people) = lists.min_by(it => it.1.size) else return
  proof someone_is_offered(desk.plan, place)
  person = most_level(desk.plan, place, people) else return
  proof an_offer_completes_the_team(desk.plan, place, person)
  desk.pick(place, person)
  proof leaves_no_dead_end(before, desk.plan, place, person)
  pick_the_rest(edit desk, sheet)
}
