// The page's state: the saved week, and the team sheet that this tab is looking at.
import storage
import widgets/toasts
import ./rules/change { Change, apply }
import ./rules/desk { Objection }
import ./rules/saved { Absence, Saved, restore, save }
import ./sample/fixtures { lunch_league }
import ./wording

// A first visit opens on Net Profit, who have just lost three players.
const first_sheet = 4

const first_visit = Saved {
  absences: [
    Absence { fixture_id: 3, regular: "Tomás Ferreira" },
    Absence { fixture_id: 3, regular: "Ingrid Solberg" },
    Absence { fixture_id: 3, regular: "Priya Nair" },
  ],
}

live stored = storage.slot("week", first_visit)
live chosen = storage.slot("sheet", first_sheet, area: :session)

pub live plan = restore(lunch_league, @stored.value).plan

pub live sheet_index: Size = if 0 <= @chosen.value < @plan.sheets.size {
  @chosen.value
} else {
  first_sheet
}

pub live sheet = @plan.sheets[@sheet_index]

pub fn choose_sheet(index: Int) { @chosen.set(index) }

// The change is made to the newest saved week, so it's checked against other tabs' work too.
pub fn attempt(change: Change) -> Objection? {
  @stored.change(it => {
    var desk = restore(lunch_league, it)
    apply(edit desk, change)
    it = save(desk.plan)
  }) catch objection {
    return objection
  }

  none
}

// Makes a change, or says why it can't be made.
pub fn make(change: Change) -> ignorable Bool {
  objection = attempt(change) else return true
  toasts.show(wording.objection(objection), kind: :warning, duration: 10s)
  false
}
