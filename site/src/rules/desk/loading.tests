import ../change { Change, apply }
import ../../sample/fixtures { lunch_league }
import ../helpers { first_names, tuesday_sheet }

test "a saved pick that breaks a rule or names a stranger leaves its seat vacant" {
  desk = restore(lunch_league, Saved {
    absences: [
      Absence { fixture_id: 3, regular: "Priya Nair", substitute: "Greta Hoffmann" },
      Absence { fixture_id: 3, regular: "Omar Haddad", substitute: "A Stranger" },
      Absence { fixture_id: 3, regular: "Lucy Tran", substitute: "Nadia Karim" },
      Absence { fixture_id: 3, regular: "Ingrid Solberg", substitute: "Nadia Karim" },
      Absence { fixture_id: 99, regular: "Kwame Boateng" },
    ],
  })

  expect first_names(desk.plan.sheets[tuesday_sheet].seats.filter_map(it => it.substitute()))
    == "Nadia"
  expect desk.plan.vacancies(tuesday_sheet).map(it => it.seat) == [1, 4, 5]
}

test "a pick comes back that only fits because a later seat is vacant" {
  saved = Saved {
    absences: [
      Absence { fixture_id: 3, regular: "Tomás Ferreira", substitute: "Jack Thornton" },
      Absence { fixture_id: 3, regular: "Priya Nair" },
    ],
  }

  expect save(restore(lunch_league, saved).plan) == saved
}

fn asked(names: [Text]) -> List<SavedAsk> { names.map(name => SavedAsk { name, day: 0 }) }

test "a hand-edited save that repeats itself counts each person once" {
  (first, second) = (
    Absence { fixture_id: 3, regular: "Priya Nair", substitute: "Amara Diallo" },
    Absence { fixture_id: 3, regular: "Priya Nair", substitute: "Owen Pryce" },
  )
  no = SavedRefusal { fixture_id: 3, name: "Ravi Menon" }
  desk = restore(lunch_league, Saved {
    absences: [first, second],
    refusals: [no, SavedRefusal { ..no, name: "A Stranger" }, no],
    asks: asked(["Ravi Menon", "A Stranger", "Nadia Karim", "Ravi Menon"]),
  })

  expect save(desk.plan)
    == Saved { absences: [first], refusals: [no], asks: asked(["Nadia Karim", "Ravi Menon"]) }
}

test "an ask that's dated out of order, or after today, is left out" {
  asks = [("Ravi Menon", 2), ("Nadia Karim", 0), ("Sam Whitlock", 7), ("Maya Goldberg", 2)]
  saved = Saved {
    calendar: Calendar {}.next_match_day(),
    asks: asks.map(((name, day)) => SavedAsk { name, day }),
  }

  desk = restore(lunch_league, saved)
  expect first_names(desk.plan.asks.map(it => it.person)) == "Ravi Maya"
  expect not is_all_back(saved, desk)
}

fn refereeing(entries: [(Int, Text)]) -> List<SavedReferee> {
  entries.map(((fixture_id, name)) => SavedReferee { fixture_id, name })
}

test "a referee and a pick come back that are only free because someone replaced them" {
  saved = Saved {
    absences: [Absence { fixture_id: 3, regular: "Priya Nair", substitute: "Greta Hoffmann" }],
    referees: refereeing([(3, "Daniel Mensah"), (2, "Will Baptiste")]),
  }

  expect save(restore(lunch_league, saved).plan) == saved
}

test "a saved referee who breaks a rule is left out, and so is one who was only free thanks to them" {
  saved = Saved {
    referees: refereeing([
      (5, "Callum Reid"),
      (5, "Theo Marsh"),
      (2, "Marek Novak"),
      (3, "Daniel Mensah"),
      (4, "A Stranger"),
      (99, "Theo Marsh"),
    ]),
  }

  desk = restore(lunch_league, saved)
  expect save(desk.plan).referees == refereeing([(5, "Callum Reid")])
  expect not is_all_back(saved, desk)
}

type Move =
  | drop_out
  | come_back
  | pick
  | pick_the_rest
  | release
  | ask
  | confirm
  | refuse
  | withdraw_refusal
  | set_limits
  | set_referee
  | finish_day
  | start_season

// Each group draws on one building's people, so its changes get in each other's way. The first two
// are in the Foundry and the others in the Boathouse, and between them they have all sixteen
// sheets.
const rivals: List<List<Size>> = [[0, 4, 5, 8], [1, 9, 12, 13], [2, 6, 7, 10], [3, 11, 14, 15]]

fn one_of<T: Copy>(options: [T], choice: Size) -> T? {
  if options.is_empty() { none } else { options[choice % options.size] }
}

// A move that needs a pick or a refusal is aimed at one that's there, so that it's seldom wasted.
fn change_for(plan: Plan, sheets: [Size], move: Move, choice: Size) -> Change? {
  places = sheets.flat_map(it => plan.places(it))
  vacant = places.filter(it => plan.seat(it).status is :vacant)
  offers = vacant.flat_map(place => shortlist(plan, place).map(person => (place, person)))
  picks = places.filter_map(place => plan.seat(place).substitute().map(person => (place, person)))
  match move {
    :drop_out => :drop_out(try one_of(places, choice))
    :come_back => :come_back(try one_of(places, choice))
    :pick => one_of(offers, choice).map(it => Change.pick(it.0, it.1))
    :pick_the_rest => :pick_the_rest((try one_of(vacant, choice)).sheet)
    :release => one_of(picks, choice).map(it => Change.release(it.0, it.1))
    :ask => one_of(picks, choice).map(it => Change.ask(it.0, it.1))
    :confirm => one_of(picks, choice).map(it => Change.confirm(it.0, it.1))
    :refuse => one_of(picks + offers, choice).map(it => Change.refuse(it.0, it.1))
    :withdraw_refusal => :withdraw_refusal(try one_of(plan.refusals, choice))
    :set_limits => :set_limits(Limits { rating: 32 + choice % 10, appearances: choice % 5 })
    :set_referee => {
      fixture = plan.sheets[try one_of(sheets, choice)].fixture
      :set_referee(fixture, try one_of(referee_choices(plan, fixture), choice / sheets.size))
    }
    :finish_day => :finish_day(picks.map(it => it.0).filter(it => (it.seat + choice) % 3 != 0))
    :start_season => :start_season
  }
}

// Makes the moves, and expects the plan to come back the same after each. Returns those that
// changed something.
fn play(sheets: [Size], moves: [(Move, u8)]) -> List<Move> {
  var desk = Desk(lunch_league), effective = List<Move>()
  for sheet in sheets { desk.drop_out(Place { sheet, seat: sheet % 6 }) }

  for (move, choice) in moves {
    before = copy desk
    apply(edit desk, change_for(desk.plan, sheets, move, choice) else continue) catch _ { continue }
    expect restore(lunch_league, json.decode<Saved>(json.encode(save(desk.plan)))) == desk
    if desk != before { effective.push(move) }
  }

  effective
}

test "whatever has been done comes back the same" (moves: [(Move, u8); 30]) {
  set_time_limit(120s)
  for sheets in rivals { _ = play(sheets, moves) }
}

test "each kind of move takes effect and comes back, in both buildings" {
  moves: List<Move> = [
    :drop_out, :pick, :ask, :confirm, :release, :pick_the_rest, :refuse, :withdraw_refusal,
    :come_back, :set_limits, :set_referee, :finish_day, :start_season,
  ]
  expect Move.all.all(it => moves.has(it))

  // The player at 18 starts out present in every group, and so can drop out.
  for sheets in rivals { expect play(sheets, moves.map(it => (it, u8(18)))) == moves }
}
