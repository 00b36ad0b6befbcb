// Starting a new season.
part of desk

pub fn Desk.start_season(edit self) {
  claim identical(@plan, Plan { ..old @plan, calendar: @plan.calendar, season: @plan.season })
  claim begins_a_season(old @plan, @plan)

  @plan.season = Season { is_first: false }
  @plan.calendar.week = 1
}
