import ./change { Change, apply }
import ../sample/fixtures { lunch_league }
import ./helpers { first_names, tuesday }
import ./shortlist { shortlist }

test "a saved pick that breaks a rule or names a stranger leaves its seat vacant" {
  desk = restore(lunch_league, Saved {
    absences: [
      Absence { fixture_id: 3, regular: "Priya Nair", substitute: "Greta Hoffmann" },
      Absence { fixture_id: 3, regular: "Omar Haddad", substitute: "A Stranger" },
      Absence { fixture_id: 3, regular: "Lucy Tran", substitute: "Nadia Karim" },
      Absence { fixture_id: 3, regular: "Ingrid Solberg", substitute: "Nadia Karim" },
      Absence { fixture_id: 99, regular: "Kwame Boateng" },
    ],
  })

  expect first_names(desk.plan.sheets[tuesday].seats.filter_map(it => it.substitute())) == "Nadia"
  expect desk.plan.vacancies(tuesday).map(it => it.seat) == [1, 4, 5]
}

test "a pick comes back that only fits because a later seat is vacant" {
  saved = Saved {
    absences: [
      Absence { fixture_id: 3, regular: "Tomás Ferreira", substitute: "Jack Thornton" },
      Absence { fixture_id: 3, regular: "Priya Nair" },
    ],
  }

  expect save(restore(lunch_league, saved).plan) == saved
}

type Move = drop_out | come_back | pick | confirm | refuse | set_limits

// These sheets all draw on the Foundry's people, so their changes get in each other's way.
const rivals: List<Size> = [0, 4, 5, 8]

fn changes_for(plan: Plan, move: Move, choice: Size) -> List<Change> {
  place = Place { sheet: rivals[choice % 4], seat: choice / 4 % 6 }
  person =
    plan.seat(place).substitute() else (shortlist(plan, place).first() else plan.league.people[0])
  match move {
    :drop_out => [:drop_out(place)]
    :come_back => [:come_back(place)]
    :pick => [:drop_out(place), :pick_the_rest(place.sheet)]
    :confirm => [:confirm(place, person)]
    :refuse => [:refuse(place, person)]
    :set_limits => [:set_limits(Limits { rating: 32 + choice % 10, appearances: choice % 5 })]
  }
}

test "whatever has been done comes back the same" (moves: [(Move, u8); 30]) {
  set_time_limit(120s)
  var desk = Desk(lunch_league)
  for (move, choice) in moves {
    for change in changes_for(desk.plan, move, choice) {
      apply(edit desk, change) catch _ { continue }
    }
  }

  expect restore(lunch_league, json.decode<Saved>(json.encode(save(desk.plan)))) == desk
}
