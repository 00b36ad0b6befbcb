// Changing the rating cap and the appearance cap.
part of desk

// A cap can't be lowered past a pick that has been made, so no captain loses a substitute unawares.
pub fn Desk.set_limits(edit self, limits: Limits) {
  claim succeeds == is_within(old @plan, limits)
  claim if fails {
    identical(self, old self)
  } else {
    identical(@plan, Plan { ..old @plan, limits })
  }

  if objection_to(@plan, limits) is some(objection) { fail objection }
  @plan.limits = limits
}

fn objection_to(plan: Plan, limits: Limits) -> Objection? {
  claim (result is none) == is_within(plan, limits)

  for sheet in plan.sheets {
    for seat in sheet.seats {
      :borrowed(person, _) = seat.status else continue
      appearances = plan.appearances(person)
      if sheet.rating() > limits.rating { return :over_rating_cap(sheet.team, sheet.rating()) }
      if appearances > limits.appearances { return :over_appearance_cap(person.name, appearances) }
    }
  }

  none
}
