// What a plan has to be like for names alone to describe it, written out for the prover.
import ../league { Fixture, Team }
import ../plan { Plan }
import ../sheet { Sheet }

pub spec fn is_sheet_for(sheet: Sheet, fixture: Fixture, team: Team) -> Bool {
  sheet.fixture == fixture
    and sheet.team == team.name
    and sheet.seats.size == team.regulars.size
    and every i, seat in sheet.seats {
      seat.regular == team.regulars[i].person and seat.position == team.regulars[i].position
    }
}

// Each match has a sheet for its home team and then one for its visitors, with their own regulars.
pub spec fn follows_the_fixtures(plan: Plan) -> Bool {
  plan.sheets.size == 2 * plan.league.fixtures.size and every i, sheet in plan.sheets {
    fixture = plan.league.fixtures[i / 2]
    is_sheet_for(sheet, fixture, if i % 2 == 0 { fixture.home } else { fixture.away })
  }
}

pub spec fn names_no_stranger(plan: Plan) -> Bool {
  roster = plan.league.people
  (every ask in plan.asks { roster.has(ask.person) })
    and (every no in plan.refusals { roster.has(no.person) })
    and every sheet in plan.sheets {
      every seat in sheet.seats {
        if seat.status is :borrowed(person, _) { roster.has(person) }
      }
    }
}

pub spec fn repeats_no_answer(plan: Plan) -> Bool {
  plan.asks.all_distinct(it => it.person) and plan.refusals.all_distinct(it => it)
}

// No ask is dated after a later one, or after today.
pub spec fn dates_asks_in_order(plan: Plan) -> Bool {
  every i, ask in plan.asks {
    ask.day <= plan.calendar.days_passed
      and every earlier in 0..i { plan.asks[earlier].day <= ask.day }
  }
}

// A match's id and a regular's name pick out just one seat.
pub proof fn seats_are_told_apart(plan: Plan) {
  require follows_the_fixtures(plan)
  claim every a, first in plan.sheets {
    every b, second in plan.sheets {
      every i, seat in first.seats {
        every j, other in second.seats {
          if first.fixture.id == second.fixture.id and seat.regular.name == other.regular.name {
            a == b and i == j
          }
        }
      }
    }
  }
}
