// What the browser keeps. It names people and matches, and leaves the league itself out.
import json { Json }
import ./desk { Desk }
import ./league { League }
import ./plan { Limits, Place, Plan, Refusal }
import ./round_trip { is_about, records }
import ./shape { follows_the_fixtures, seats_are_told_apart }

pub data Absence is Json {
  fixture_id: Int,
  regular: Text,
  substitute: Text? = none,
  is_confirmed: Bool = false,
}

pub data SavedRefusal is Json { fixture_id: Int, name: Text }

pub data Saved is Json {
  limits: Limits = Limits {},
  absences: List<Absence> = [],
  refusals: List<SavedRefusal> = [],
  asked_today: List<Text> = [],
}

pub fn save(plan: Plan) -> Saved {
  proved require follows_the_fixtures(plan)
  claim records(result, plan)

  proof seats_are_told_apart(plan)
  var absences = List<Absence>()
  for sheet in plan.sheets {
    for seat in sheet.seats {
      if seat.status is :present { continue }
      absences.push(Absence {
        fixture_id: sheet.fixture.id,
        regular: seat.regular.name,
        substitute: seat.substitute()?.name,
        is_confirmed: seat.status is :borrowed(_, true),
      })
    }
  }

  Saved {
    limits: plan.limits,
    absences,
    refusals: plan.refusals.map(it => SavedRefusal {
      fixture_id: it.fixture_id,
      name: it.person.name,
    }),
    asked_today: plan.asked_today.map(it => it.name),
  }
}

// Saved text may have been edited, or written for an older roster. So each entry goes through the
// desk again, and one that names a stranger or breaks a rule is left out.
pub fn restore(league: League, saved: Saved) -> Desk {
  var desk = Desk(league)
  desk.set_limits(saved.limits) catch _ { panic("a new desk has no picks to object") }
  for name in saved.asked_today { desk.note_asked(league.person_named(name) else continue) }

  for refusal in saved.refusals {
    person = league.person_named(refusal.name) else continue
    desk.add_refusal(Refusal { person, fixture_id: refusal.fixture_id }) catch _ {
      panic("a new desk has no picks to object")
    }
  }

  // Everyone drops out first, since a pick may only fit the cap without the other missing players.
  for absence in saved.absences { desk.drop_out(place_of(desk.plan, absence) else continue) }

  for absence in saved.absences {
    place = place_of(desk.plan, absence) else continue
    substitute = league.person_named(absence.substitute else continue) else continue
    desk.restore_pick(place, substitute, absence.is_confirmed)
  }

  desk
}

fn place_of(plan: Plan, absence: Absence) -> Place? {
  proved require follows_the_fixtures(plan)
  claim if result is some(place) { plan.has(place) }
  claim every a, sheet in plan.sheets {
    every i, seat in sheet.seats {
      (result == Place { sheet: a, seat: i }) == is_about(absence, sheet, seat)
    }
  }

  proof seats_are_told_apart(plan)
  for at, sheet in plan.sheets {
    if sheet.fixture.id != absence.fixture_id { continue }
    seat = sheet.seats.find_where(it => it.regular.name == absence.regular) else continue
    return Place { sheet: at, seat }
  }

  none
}
