// What it means for saved data to record a week, and the lemmas that show that it comes back.
import ./plan { Plan }
import ./saved { Absence, Saved, SavedRefusal }
import ./sheet { Seat, Sheet }

pub spec fn is_about(absence: Absence, sheet: Sheet, seat: Seat) -> Bool {
  absence.fixture_id == sheet.fixture.id and absence.regular == seat.regular.name
}

pub spec fn describes(absence: Absence, seat: Seat) -> Bool {
  match seat.status {
    :present => false
    :vacant => absence.substitute is none
    :borrowed(person, is_confirmed) =>
      absence.substitute == person.name and absence.is_confirmed == is_confirmed
  }
}

pub spec fn is_true_of(absence: Absence, plan: Plan) -> Bool {
  every sheet in plan.sheets {
    every seat in sheet.seats {
      if is_about(absence, sheet, seat) { describes(absence, seat) }
    }
  }
}

// Every entry is true, and everyone who is missing has one.
pub spec fn records_seats(absences: [Absence], plan: Plan) -> Bool {
  (every absence in absences { is_true_of(absence, plan) }) and every sheet in plan.sheets {
    every seat in sheet.seats {
      seat.status is :present or any absence in absences { is_about(absence, sheet, seat) }
    }
  }
}

pub spec fn records(saved: Saved, plan: Plan) -> Bool {
  saved.limits == plan.limits
    and records_seats(saved.absences, plan)
    and saved.refusals
      == plan.refusals.map(it => SavedRefusal { fixture_id: it.fixture_id, name: it.person.name })
    and saved.asked_today == plan.asked_today.map(it => it.name)
}
