// What the controls call to change the save. Each change that's made becomes a step of Undo.
import widgets/toasts
import ../rules/change { Change }
import ../rules/click { saved_after }
import ../rules/desk { Objection }
import ../sample/fixtures { lunch_league }
import ../wording
import ./chosen
import ./store
import ./undo

// Makes a change, or else returns why it can't be made. It suits a dialog that shows that itself.
pub fn make_quietly(change: Change) -> Objection? {
  before = undo.version()
  store.write(saved_after(lunch_league, before.saved, change)) catch objection { return objection }
  undo.remember(before)
  none
}

// Makes a change and shows any notice about it, or else shows why not and returns false.
pub fn make_and_tell(change: Change) -> ignorable Bool {
  notice = wording.notice(store.plan, change)
  if make_quietly(change) is some(objection) {
    warn(objection)
    return false
  }

  if notice is some(text) { toasts.show(text) }
  true
}

pub fn start_over() {
  before = undo.version()
  store.write(store.first_visit) catch objection { return warn(objection) }
  chosen.choose(chosen.first_sheet)
  undo.remember(before)
}

pub fn undo_last() {
  undo.step_back() catch objection { warn(objection) }
}

pub fn warn(objection: Objection) {
  toasts.show(wording.objection(objection), kind: :warning, duration: 10s)
}
