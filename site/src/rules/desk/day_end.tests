import ../../sample/fixtures { lunch_league }
import ../helpers { first_names, middle, outside, setter, thursday_setter, who }
import ../league { League }
import ../plan { Limits, Refusal }

// Tariq can stand in for both of these liberos, at 11:45 and at 12:30.
const early_libero = Place { sheet: 0, seat: 4 }
const libero = Place { sheet: 4, seat: 4 }

fn drop_out_and_pick(edit desk: Desk, place: Place, first_name: Str) {
  desk.drop_out(place)
  desk.pick(place, who(first_name))
}

fn in_turn(desk: Desk) -> Text { first_names(desk.plan.asks.map(it => it.person)) }

test "today's picks go by start time and then home team first, however the matches are listed" {
  var desk = Desk(League { ..lunch_league, fixtures: lunch_league.fixtures.reversed() })

  // Net Profit v Spike Tickets now has sheets 10 and 11, and the 11:45 match has 14 and 15.
  for (sheet, seat, name) in [
    (11, 5, "Ravi"), (10, 5, "Amara"), (10, 1, "Aisha"), (15, 0, "Nadia"), (6, 5, "Greta"),
  ] {
    drop_out_and_pick(edit desk, Place { sheet, seat }, name)
  }

  picks = todays_picks(desk.plan)
  expect first_names(picks.filter_map(it => desk.plan.seat(it).substitute()))
    == "Nadia Aisha Amara Ravi"
  desk.finish_day(picks.reversed())
  expect in_turn(desk) == "Nadia Aisha Amara Ravi"
}

test "someone who holds two places is counted, and asked, for each by itself" {
  cases: List<(List<Place>, Int, Text)> = [
    ([early_libero, libero], 3, "Amara Tariq"),
    ([libero], 2, "Amara Tariq"),
    ([early_libero], 2, "Tariq Amara"),
    ([], 1, "Tariq Amara"),
  ]
  (played, appearances, order) = cases[each(0..cases.size)]
  var desk = Desk(lunch_league)
  for (place, name) in [(early_libero, "Tariq"), (libero, "Tariq"), (setter, "Amara")] {
    drop_out_and_pick(edit desk, place, name)
  }

  desk.confirm(early_libero, who("Tariq"))
  desk.confirm(setter, who("Amara"))
  desk.finish_day(played)
  expect desk.plan.appearances(who("Tariq")) == appearances and in_turn(desk) == order
}

test "only today's picks can have played, and only once" {
  var desk = Desk(lunch_league)
  drop_out_and_pick(edit desk, setter, "Amara")
  drop_out_and_pick(edit desk, thursday_setter, "Greta")
  desk.drop_out(middle)
  desk.finish_day([setter, setter, thursday_setter, middle, outside, Place { sheet: 99, seat: 0 }])
  expect in_turn(desk) == "Amara" and desk.plan.appearances(who("Amara")) == 2
  expect desk.plan.seat(thursday_setter).status == :borrowed(who("Greta"), false)
  expect desk.plan.season.history.filter(it => not it.gaps.is_empty()) == [
    FinishedSheet {
      week: 1,
      day: :tuesday,
      team: "Net Profit",
      opponent: "Spike Tickets",
      gaps: [
        Gap { regular: "Ingrid Solberg" },
        Gap { regular: "Priya Nair", substitute: "Amara Diallo" },
      ],
      rating: 31,
      usual_rating: 36,
    },
  ]
}

test "today's matches come round with nobody missing and no refusals, and the others keep theirs" {
  var desk = Desk(lunch_league)
  for place in [setter, thursday_setter] {
    desk.drop_out(place)
    desk.refuse(place, who("Amara"))
  }

  desk.finish_day([])
  expect desk.plan.refusals == [Refusal { person: who("Amara"), fixture_id: 5 }]
  expect desk.plan.sheets.filter(it => it.has_vacancy()).map(it => it.fixture.id) == [5]
  desk.finish_day([])
  expect desk.plan.refusals.is_empty() and desk.plan.sheets == Plan(lunch_league).sheets
}

test "a lower cap is only refused for a pick that's still held, though History counts towards it" {
  var desk = Desk(lunch_league)
  drop_out_and_pick(edit desk, setter, "Amara")
  drop_out_and_pick(edit desk, thursday_setter, "Amara")
  desk.finish_day([setter])
  expect desk.set_limits(Limits { appearances: 2 }) fails Objection.over_appearance_cap(
    "Amara Diallo",
    3,
  )
  desk.finish_day([thursday_setter])
  desk.set_limits(Limits { rating: 6, appearances: 0 })
  expect desk.plan.appearances(who("Amara")) == 3
}
