// The page's state: the saved week, and the team sheet that this tab is looking at.
import storage
import extra/undo { History }
import widgets/toasts
import ./rules/change { Change }
import ./rules/click { saved_after }
import ./rules/desk { Objection, is_all_back, restore }
import ./rules/league { Fixture }
import ./rules/plan { Place, Plan }
import ./rules/saved { Absence, Saved }
import ./sample/fixtures { lunch_league }
import ./wording

// A first visit opens on Net Profit, who have just lost three players.
const first_sheet = 4

const first_visit = Saved {
  absences: [
    Absence { fixture_id: 3, regular: "Tomás Ferreira" },
    Absence { fixture_id: 3, regular: "Ingrid Solberg" },
    Absence { fixture_id: 3, regular: "Priya Nair" },
  ],
}

// Undo goes back to the sheet that a change was made on, so that it can be seen to work.
data Version { saved: Saved, sheet_index: Size }

var undo_steps = History<Version>.new()
var outside_changes = 0

// The page's first release kept the week here. It stands in until the next change is saved.
live carried_over = storage.slot("week", first_visit)

// Only `:unsent` outlasts a browser that's killed.
live stored =
  storage.slot("week", @carried_over.value, area: :unsent, on.outside_change: hear_of_change())

live chosen = storage.slot("sheet", first_sheet, area: :session)
live chosen_on = storage.slot("sheet_day", 0, area: :session)

live desk = restore(lunch_league, @stored.value)
pub live plan = @desk.plan
pub live today = @plan.calendar.today

pub live has_lost_work = @stored.is_unreadable
  or (@stored.found is none and @carried_over.is_unreadable)
  or not is_all_back(@stored.value, @desk)

live last_choice: Size = if 0 <= @chosen.value < @plan.sheets.size {
  @chosen.value
} else {
  first_sheet
}

// Once the day has changed, in this tab or another, the page shows that team's match on the new
// day.
pub live sheet_index: Size = if @chosen_on.value == @plan.calendar.days_passed {
  @last_choice
} else {
  @plan.same_team_today(@last_choice) else @last_choice
}

pub live sheet = @plan.sheets[@sheet_index]
pub live can_undo = @undo_steps.can_undo()

// Undo's steps are dropped when another tab saves, or Undo would erase that captain's work.
fn hear_of_change() {
  @undo_steps.clear()
  @outside_changes += 1
}

fn version() -> Version { Version { saved: @stored.value, sheet_index: @sheet_index } }

// Every save goes through here. It fails if another tab has saved a week that this one hasn't shown
// yet, since the captain's choice, the notice about it and Undo's steps all rest on the one shown.
fn save(wanted: Saved) {
  shown = @stored.value
  @stored.change(it => {
    if it != shown { fail Objection.out_of_date }
    it = wanted
  })
}

fn remember(take before: Version) {
  if before != version() { @undo_steps.record(before) }
}

pub fn undo_last() {
  var wanted = version()
  if not @undo_steps.undo(edit wanted) { return }
  save(wanted.saved) catch objection { return warn(objection) }
  choose_sheet(wanted.sheet_index)
}

pub fn start_over() {
  before = version()
  save(first_visit) catch objection { return warn(objection) }
  choose_sheet(first_sheet)
  remember(before)
}

pub fn choose_sheet(index: Int) {
  @chosen.set(index)
  @chosen_on.set(@plan.calendar.days_passed)
}

pub fn attempt(change: Change) -> Objection? {
  before = version()
  save(saved_after(lunch_league, before.saved, change)) catch objection { return objection }
  remember(before)
  none
}

// Makes a change, or else says why it can't be made and returns false.
pub fn make(change: Change) -> ignorable Bool {
  notice = wording.notice(@plan, change)
  if attempt(change) is some(objection) {
    warn(objection)
    return false
  }

  if notice is some(text) { toasts.show(text) }
  true
}

// The week as it was seen at some moment. The count shows up a change that has since been undone.
pub data Glimpse { plan: Plan, outside_changes: Int }

pub fn glimpse() -> Glimpse { Glimpse { plan: @plan, outside_changes: @outside_changes } }

// Finishes the day that the captain saw, unless anything has changed since.
pub fn finish_day(seen: Glimpse, played: [Place]) -> Bool {
  if seen == glimpse() { return make(:finish_day(played)) }
  warn(:out_of_date)
  false
}

// Returns false, and says so, if another tab has finished the match that was due on that day.
pub fn is_still_open(fixture: Fixture, match_day: Size) -> Bool {
  if @plan.calendar.days_passed_on(fixture.period.day) == match_day { return true }
  warn(:out_of_date)
  false
}

fn warn(objection: Objection) {
  toasts.show(wording.objection(objection), kind: :warning, duration: 10s)
}
