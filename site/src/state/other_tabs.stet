// All tabs share one save, so a captain may act on something that another tab has changed. Three
// guards refuse that, and each covers a different stretch of time.
//
// 1. `store.write` covers every write, for the moment between another tab's save and this tab
//    hearing of it. Once it has heard, the page shows the change, and that's enough for most
//    controls. It isn't for two dialogs, which each add a guard of their own.
// 2. `has_changed_since` covers all the time that "Finish today" is open. That dialog goes on
//    showing the picks that it opened with, so any change at all stops it.
// 3. `has_been_finished` covers all the time that the choice of referees is open. That dialog
//    follows other changes, so it only has to stop if its match has come round again.
import ../rules/league { Fixture }
import ../rules/plan { Plan }
import ./store
import ./undo

var changes_heard = 0

// Undo's steps are dropped when another tab saves, or Undo would erase that captain's work.
pub fn hear_of_change() {
  undo.forget_steps()
  @changes_heard += 1
}

// The plan as it was seen at some moment. The count shows up a change that has since been undone.
pub data Glimpse { plan: Plan, changes_heard: Int }

pub fn glimpse() -> Glimpse { Glimpse { plan: store.plan, changes_heard: @changes_heard } }

pub fn has_changed_since(seen: Glimpse) -> Bool { seen != glimpse() }

// `match_day` is what the calendar's `days_passed_on` gave for this match when it was seen.
pub fn has_been_finished(fixture: Fixture, match_day: Size) -> Bool {
  store.plan.calendar.days_passed_on(fixture.period.day) != match_day
}
