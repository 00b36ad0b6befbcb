// How near a team is to being ready, or why it can't be completed.
import ./cover { lowest_cover, total_rating }
import ./league { Person, Position }
import ./plan { Plan }
import ./sheet { Sheet, vacant_positions }
import ./spec/figures { is_out_on, open_positions, referee_of }
import ./spec/substitutes { can_be_completed, is_cover }

pub type Outlook =
  | all_present
  | open(vacancies: Int)
  | waiting(answers: Int)
  | needs_referee
  | ready
  | stuck(Shortage)

pub type Shortage = nobody_plays(Position) | too_few_people | over_cap(lowest_rating: Int)

pub fn outlook(plan: Plan, sheet: Sheet) -> Outlook {
  // "Pick for me" is offered while a team is open.
  spec has_vacancy = any seat in sheet.seats { seat.status is :vacant }
  claim (result is :open(_)) == (has_vacancy and can_be_completed(plan, sheet))
  claim (result is :stuck(_)) == (has_vacancy and not can_be_completed(plan, sheet))

  // The cap is blamed exactly when it's all that rules out a full team.
  spec has_enough_people = any rest: List<Person> {
    is_cover(rest, open_positions(sheet.seats), plan.available(sheet.fixture), [])
  }

  claim (result is :stuck(:over_cap(_))) == (result is :stuck(_) and has_enough_people)

  // A captain stops looking once told that nobody is missing, or that the team is ready.
  spec is_all_present = every seat in sheet.seats { seat.status is :present }
  spec is_settled = every seat in sheet.seats { seat.status is :present | :borrowed(_, true) }
  spec referee = referee_of(plan.appointments, sheet.fixture)
  spec has_referee = not is_out_on(plan, referee, sheet.fixture.period.day)
  claim (result is :all_present) == is_all_present
  claim (result is :ready) == (is_settled and not is_all_present and has_referee)
  claim (result is :needs_referee) == (is_settled and not is_all_present and not has_referee)

  vacant = vacant_positions(sheet.seats)
  if not vacant.is_empty() {
    return if shortage(plan, sheet, vacant) is some(found) {
      :stuck(found)
    } else {
      :open(vacant.size)
    }
  }

  unconfirmed = sheet.seats.count(seat => seat.status is :borrowed(_, false))
  if unconfirmed > 0 { return :waiting(unconfirmed) }
  if not sheet.has_substitutes() { return :all_present }
  if plan.has_lost_referee(sheet.fixture) { :needs_referee } else { :ready }
}

fn shortage(plan: Plan, sheet: Sheet, vacant: [Position]) -> Shortage? {
  proved require vacant == open_positions(sheet.seats)
  claim (result is none) == can_be_completed(plan, sheet)

  free = plan.available(sheet.fixture)
  for position in vacant {
    if not free.any(person => person.positions.has(position)) { return :nobody_plays(position) }
  }

  cover = lowest_cover(vacant, free, []) else return :too_few_people
  lowest = sheet.rating() + total_rating(cover)
  if lowest > plan.limits.rating { :over_cap(lowest) } else { none }
}
