// One click, from the saved week that it finds to the one that it leaves.
import ./change { Change, apply }
import ./effects { limits_follow, refusals_follow, seats_follow, turns_follow }
import ./league { League }
import ./saved { Saved, restore, save }

pub fn saved_after(league: League, saved: Saved, change: Change) -> Saved {
  // These are the weeks that the page shows before and after it.
  spec before = restore(league, saved).plan
  claim if succeeds and restore(league, result) returns reopened {
    after = reopened.plan
    seats_follow(change, before, after)
      and refusals_follow(change, before, after)
      and turns_follow(change, before, after)
      and limits_follow(change, before, after)
  }

  var desk = restore(league, saved)
  apply(edit desk, change)
  save(desk.plan)
}
