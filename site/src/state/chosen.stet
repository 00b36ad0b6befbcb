// The team sheet that this tab is looking at. Each tab has its own, which lasts through a reload.
import storage
import ./store

// A first visit opens on Net Profit's Tuesday match.
pub const first_sheet = 4

live index_slot = storage.slot("sheet", first_sheet, area: :session)

// The calendar's `days_passed` when the sheet was chosen, which tells whether the day has changed.
live day_of_choice_slot = storage.slot("sheet_day", 0, area: :session)

live last_choice: Size = if 0 <= @index_slot.value < store.plan.sheets.size {
  @index_slot.value
} else {
  first_sheet
}

// Once the day has changed, in this tab or another, the page shows that team's match on the new
// day.
pub live index: Size = if @day_of_choice_slot.value == store.plan.calendar.days_passed {
  @last_choice
} else {
  store.plan.same_team_today(@last_choice) else @last_choice
}

pub live sheet = store.plan.sheets[@index]

pub fn choose(sheet_index: Int) {
  @index_slot.set(sheet_index)
  @day_of_choice_slot.set(store.plan.calendar.days_passed)
}
