// One click, from the saved week that it finds to the one that it leaves.
import ./change { Change, apply }
import ./desk { restore }
import ./league { League }
import ./saved { Saved, save }
import ./spec/effects {
  is_allowed, limits_follow, picks_follow, referees_follow, refusals_follow, season_follows,
  seats_follow, turns_follow,
}

pub fn saved_after(league: League, saved: Saved, change: Change) -> Saved {
  // These are the weeks that the page shows before and after it.
  spec before = restore(league, saved).plan
  claim succeeds == is_allowed(change, before)
  claim if succeeds and restore(league, result) returns reopened {
    after = reopened.plan
    picks_follow(change, before, after)
      and seats_follow(change, before, after)
      and refusals_follow(change, before, after)
      and turns_follow(change, before, after)
      and limits_follow(change, before, after)
      and referees_follow(change, before, after)
      and season_follows(change, before, after)
  }

  var desk = restore(league, saved)
  apply(edit desk, change)
  save(desk.plan)
}
