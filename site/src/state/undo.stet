// Undo's steps, which each tab has to itself until it's reloaded.
import extra/undo { History }
import ../rules/saved { Saved }
import ./chosen
import ./store

// Undo goes back to the sheet that a change was made on, so that it can be seen to work.
pub data Version { saved: Saved, sheet_index: Size }

var steps = History<Version>.new()

pub live is_possible = @steps.can_undo()

pub fn version() -> Version { Version { saved: store.read(), sheet_index: chosen.index } }

// Adds a step that leads back to `before`, unless nothing has changed since.
pub fn remember(take before: Version) {
  if before != version() { @steps.record(before) }
}

// Fails if `store.write` does.
pub fn step_back() {
  var wanted = version()
  if not @steps.undo(edit wanted) { return }
  store.write(wanted.saved)
  chosen.choose(wanted.sheet_index)
}

pub fn forget_steps() { @steps.clear() }
