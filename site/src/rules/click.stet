// One click, from the save that it finds to the one that it leaves.
import ./change { Change, apply }
import ./desk { restore }
import ./league { League }
import ./saved { Saved, save }
import ./spec/effects { has_its_effects, is_allowed }

pub fn saved_after(league: League, saved: Saved, change: Change) -> Saved {
  // These are the plans that the page shows before and after it.
  spec before = restore(league, saved).plan
  claim succeeds == is_allowed(change, before)
  claim if succeeds and restore(league, result) returns reopened {
    has_its_effects(change, before, reopened.plan)
  }

  var desk = restore(league, saved)
  apply(edit desk, change)
  save(desk.plan)
}
