import ../sample/fixtures { lunch_league }
import ./helpers {
  first_names, fixture, middle, outside, setter, thursday_setter, tuesday_sheet, who,
}

fn three_missing() -> Desk {
  var desk = Desk(lunch_league)
  for place in [outside, middle, setter] { desk.drop_out(place) }
  desk
}

test "only someone on a place's list can be picked for it" {
  var desk = three_missing()
  expect desk.pick(setter, who("Greta")) fails Objection.out_of_date
  expect desk.pick(setter, who("Jack")) fails Objection.out_of_date
  desk.pick(setter, who("Ravi"))
  expect desk.pick(setter, who("Amara")) fails Objection.out_of_date
  expect desk.pick(outside, who("Ravi")) fails Objection.out_of_date
}

test "releasing a pick leaves no trace of it" {
  var desk = three_missing()
  desk.pick(setter, who("Ravi"))
  expect desk.release(setter, who("Amara")) fails Objection.out_of_date
  desk.release(setter, who("Ravi"))
  expect desk == three_missing()
}

test "dropping out twice doesn't lose the substitute" {
  var desk = three_missing()
  desk.pick(setter, who("Ravi"))
  desk.drop_out(setter)
  expect desk.plan.seat(setter).borrows(who("Ravi"))
}

test "a player can't come back if that would put the borrowed team over the cap" {
  var desk = three_missing()
  desk.pick(outside, who("Jack"))
  desk.pick(middle, who("Sam"))
  desk.pick(setter, who("Owen"))
  expect desk.come_back(setter) fails Objection.over_rating_cap("Net Profit", 40)
  desk.come_back(middle)
  expect desk.plan.sheets[tuesday_sheet].rating() == 38
  expect desk.plan.appearances(who("Sam")) == 2
}

fn names(desk: Desk, place: Place) -> Text { first_names(shortlist(desk.plan, place)) }

test "a refusal covers every place in its match, and only costs a turn in another" {
  var desk = three_missing()
  desk.drop_out(thursday_setter)
  expect names(desk, thursday_setter).starts_with("Greta Amara ")
  desk.refuse(thursday_setter, who("Amara"))
  expect not names(desk, thursday_setter).contains("Amara")
  expect names(desk, setter) == "Ravi Amara Luis Owen Zainab"

  desk.refuse(setter, who("Ravi"))
  expect names(desk, outside) == "Nadia Maya Keiko Elena Jack"
}

test "a pick costs no turn, and each answer sends that person behind their equals" {
  var desk = three_missing()
  desk.pick(setter, who("Ravi"))
  desk.release(setter, who("Ravi"))
  expect names(desk, outside).starts_with("Nadia Ravi Maya ")

  for (name, order) in [
    ("Ravi", "Nadia Maya Ravi "), ("Nadia", "Maya Ravi Nadia "), ("Ravi", "Maya Nadia Ravi "),
  ] {
    desk.pick(outside, who(name))
    desk.confirm(outside, who(name))
    desk.release(outside, who(name))
    expect names(desk, outside).starts_with(order)
  }
}

test "a substitute who says yes and then no gives back the seat and the appearance" {
  var desk = three_missing()
  desk.pick(setter, who("Amara"))
  desk.confirm(setter, who("Amara"))
  expect desk.plan.appearances(who("Amara")) == 2
  desk.refuse(setter, who("Amara"))
  expect desk.plan.appearances(who("Amara")) == 1
  expect names(desk, setter) == "Ravi Luis Owen Zainab"

  desk.withdraw_refusal(Refusal { person: who("Amara"), fixture_id: 3 })
  expect names(desk, setter) == "Ravi Amara Luis Owen Zainab"
}

test "a cap can come down as far as the picks that are made, and no further" {
  var desk = three_missing()
  desk.pick(middle, who("Dmitri"))
  expect desk.set_limits(Limits { rating: 27 }) fails Objection.over_rating_cap("Net Profit", 28)
  expect desk.set_limits(Limits { appearances: 2 }) fails Objection.over_appearance_cap(
    "Dmitri Volkov",
    3,
  )
  desk.set_limits(Limits { rating: 28, appearances: 3 })
}

test "a substitute can't referee at the same time, but can earlier that day" {
  var desk = three_missing()
  desk.pick(setter, who("Amara"))
  expect desk.set_referee(fixture(3), who("Amara")) fails Objection.standing_in(
    "Amara Diallo",
    "Net Profit",
  )
  desk.set_referee(fixture(1), who("Amara"))
  expect desk.plan.referee(fixture(1)) == who("Amara")
    and desk.plan.seat(setter).borrows(who("Amara"))
}

test "a usual referee who is standing in at an overlapping match can't be put back" {
  var desk = three_missing()
  desk.set_referee(fixture(2), who("Will"))
  desk.pick(middle, who("Daniel"))
  expect desk.set_referee(fixture(2), who("Daniel")) fails Objection.standing_in(
    "Daniel Mensah",
    "Net Profit",
  )
  desk.release(middle, who("Daniel"))
  desk.set_referee(fixture(2), who("Daniel"))
  expect desk == three_missing()
}

test "only someone who is offered can be made a referee" {
  var desk = three_missing()
  person = who(each("Jonas", "Felix", "Daniel", "Will", "Priya"))
  expect desk.set_referee(fixture(3), person) fails Objection.out_of_date
}
