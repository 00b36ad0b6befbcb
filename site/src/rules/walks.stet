// Who has little time to get between the two buildings. It never affects who is offered.
import ./league { Fixture, Person }
import ./plan { Plan }
import ./spec/figures { is_due_to_play, referee_of }

// The page can't know how long the walk takes, so any shorter break is pointed out.
const minutes_to_walk = 15

// The matches in the other building that someone plays in or referees, just before or after this
// one. Picks needn't be looked at, since nobody stands in outside the building that they work in.
pub fn tight_matches(plan: Plan, person: Person, fixture: Fixture) -> List<Fixture> {
  // The 15 is written out again here, so that a slip in `minutes_to_walk` can't change the claim
  // too.
  claim every other: Fixture {
    result.has(other)
      == (plan.league.fixtures.has(other)
        and other.building != fixture.building
        and (is_due_to_play(person, other)
          or referee_of(plan.appointments, other).name == person.name)
        and other.period.day == fixture.period.day
        and other.period.to + 15 > fixture.period.from
        and fixture.period.to + 15 > other.period.from)
  }

  plan.league.fixtures.filter(other => {
    (ours, theirs) = (fixture.period, other.period)
    other.building != fixture.building
      and theirs.day == ours.day
      and max(ours.from, theirs.from) - min(ours.to, theirs.to) < minutes_to_walk
      and (other.has_player(person) or plan.referees(person, other))
  })
}
