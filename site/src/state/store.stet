// The save that the browser keeps for all its tabs, and the plan that's loaded from it.
import storage
import ../rules/desk { Objection, is_all_back, restore }
import ../rules/saved { Absence, Saved }
import ../sample/fixtures { lunch_league }
import ./other_tabs

// Net Profit have just lost three players.
pub const first_visit = Saved {
  absences: [
    Absence { fixture_id: 3, regular: "Tomás Ferreira" },
    Absence { fixture_id: 3, regular: "Ingrid Solberg" },
    Absence { fixture_id: 3, regular: "Priya Nair" },
  ],
}

// A save now holds a whole season, but people's browsers already have it under this key.
const save_key = "week"

// The page's first release kept its save here. That stands in until the next change is saved.
live first_release_slot = storage.slot(save_key, first_visit)

// Only `:unsent` outlasts a browser that's killed.
live slot = storage.slot(
  save_key,
  @first_release_slot.value,
  area: :unsent,
  on.outside_change: other_tabs.hear_of_change(),
)

live desk = restore(lunch_league, @slot.value)
pub live plan = @desk.plan
pub live today = @plan.calendar.today

pub live has_lost_work = @slot.is_unreadable
  or (@slot.found is none and @first_release_slot.is_unreadable)
  or not is_all_back(@slot.value, @desk)

pub fn read() -> Saved { @slot.value }

// Every write goes through here. It fails if another tab has saved something that this one hasn't
// shown yet, since the captain's choice, the notice about it and Undo's steps all rest on what's
// shown. This is the first of the three guards that other_tabs.stet describes.
pub fn write(wanted: Saved) {
  shown = @slot.value
  @slot.change(it => {
    if it != shown { fail Objection.out_of_date }
    it = wanted
  })
}
