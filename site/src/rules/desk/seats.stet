// Ticking a player as missing, and unticking them.
part of desk

// Someone who can't play their own match is also released from any others that day.
pub fn Desk.drop_out(edit self, place: Place) {
  require @plan.has(place)
  spec before = old @plan
  claim identical(@plan, Plan { ..before, sheets: @plan.sheets })
  claim if seat_at(before, place).status is not :present { identical(self, old self) }
  claim every other: Place {
    if before.has(other) {
      @plan.has(other)
        and seat_at(@plan, other).status
          == if is_vacated_by_dropout(before, place, other) {
            :vacant
          } else {
            seat_at(before, other).status
          }
    }
  }

  if @plan.seat(place).status is not :present { return }
  @release_all(@plan.places_given_up(place))
  @vacate(place)
}

// A player who comes back takes their seat from its substitute. That's refused if the team's other
// substitutes would then put it over the cap, since only the captain can say which should go.
pub fn Desk.come_back(edit self, place: Place) {
  require @plan.has(place)
  spec wanted = with_status(old @plan, place, :present)
  claim succeeds == may_come_back(old @plan, place)
  claim if fails { identical(self, old self) } else { identical(@plan, wanted) }

  var sheet = copy @plan.sheets[place.sheet]
  sheet.seats[place.seat].status = :present
  if sheet.has_substitutes() and sheet.rating() > @plan.limits.rating {
    fail Objection.over_rating_cap(sheet.team, sheet.rating())
  }

  set_status(edit @plan, place, :present)
}

fn Desk.release_all(edit self, places: [Place]) {
  spec before = old @plan
  proved require every place in places {
    before.has(place) and seat_at(before, place).status is :borrowed(_, _)
  }

  claim vacates_only(before, @plan, places)
  claim if places.all_distinct(it => it) {
    every person: Person {
      appearances_of(@plan, person)
        == appearances_of(before, person) - places_held(before, places, person)
    }
  }

  for done, place in places {
    invariant vacates_only(before, @plan, places[..done])
    invariant if places.all_distinct(it => it) {
      every person: Person {
        appearances_of(@plan, person)
          == appearances_of(before, person) - places_held(before, places[..done], person)
      }
    }

    @vacate(place)
  }
}

// A regular can only leave their own seat once they stand in for nobody that day.
fn Desk.vacate(edit self, place: Place) {
  require @plan.has(place)
  proved require seat_at(@plan, place).status is not :present or every a, sheet in @plan.sheets {
    every i in 0..sheet.seats.size {
      not is_lent_that_day(@plan, place, Place { sheet: a, seat: i })
    }
  }

  claim identical(@plan, with_status(old @plan, place, :vacant))

  set_status(edit @plan, place, :vacant)
}

fn set_status(edit plan: Plan, place: Place, take status: Status) {
  require plan.has(place)

  plan.sheets[place.sheet].seats[place.seat].status = status
}
