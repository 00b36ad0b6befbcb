// A save is what the browser keeps of a plan. It names people and matches, and leaves the league
// itself out. desk/loading.stet reads it back.
import json { Json }
import ./calendar { Calendar }
import ./plan { Limits, Plan }
import ./season { Season }
import ./spec/round_trip { records }
import ./spec/shape { follows_the_fixtures, seats_are_told_apart }

pub data Absence is Json {
  fixture_id: Int,
  regular: Text,
  substitute: Text? = none,
  is_confirmed: Bool = false,
}

pub data SavedRefusal is Json { fixture_id: Int, name: Text }

pub data SavedAsk is Json { name: Text, day: Size }

pub data SavedReferee is Json { fixture_id: Int, name: Text }

pub data Saved {
  calendar: Calendar = Calendar {},
  season: Season = Season {},
  limits: Limits = Limits {},
  absences: List<Absence> = [],
  refusals: List<SavedRefusal> = [],
  asks: List<SavedAsk> = [],
  // A match that isn't here has its usual referee.
  referees: List<SavedReferee> = [],
}

pub Saved is Json {
  is_saved = true
  version = 2
  fn upgrade(take earlier: SavedV1) -> Saved {
    asks = earlier.asked_today.map(name => SavedAsk { name, day: 0 })
    Saved { limits: earlier.limits, absences: earlier.absences, refusals: earlier.refusals, asks }
  }
}

// What was saved while it was always the first Tuesday.
data SavedV1 {
  limits: Limits = Limits {},
  absences: List<Absence> = [],
  refusals: List<SavedRefusal> = [],
  asked_today: List<Text> = [],
}

pub SavedV1 is Json

pub fn save(plan: Plan) -> Saved {
  proved require follows_the_fixtures(plan)
  claim records(result, plan)

  proof seats_are_told_apart(plan)
  var absences = List<Absence>()
  for sheet in plan.sheets {
    for seat in sheet.seats {
      if seat.status is :present { continue }
      absences.push(Absence {
        fixture_id: sheet.fixture.id,
        regular: seat.regular.name,
        substitute: seat.substitute()?.name,
        is_confirmed: seat.status is :borrowed(_, true),
      })
    }
  }

  Saved {
    calendar: plan.calendar,
    season: plan.season,
    limits: plan.limits,
    absences,
    refusals: plan.refusals.map(it => SavedRefusal {
      fixture_id: it.fixture_id,
      name: it.person.name,
    }),
    asks: plan.asks.map(it => SavedAsk { name: it.person.name, day: it.day }),
    referees: plan.appointments.map(it => SavedReferee {
      fixture_id: it.fixture.id,
      name: it.person.name,
    }),
  }
}
