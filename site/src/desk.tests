import ./fixtures { lunch_league }
import ./helpers { middle, outside, setter, tuesday, who }

fn three_missing() -> Desk {
  var desk = Desk(lunch_league)
  for place in [outside, middle, setter] { desk.drop_out(place) }
  desk
}

test "only someone on a place's list can be picked for it" {
  var desk = three_missing()
  expect desk.pick(setter, who("Greta")) fails Objection.out_of_date
  expect desk.pick(setter, who("Jack")) fails Objection.out_of_date
  desk.pick(setter, who("Ravi"))
  expect desk.pick(setter, who("Amara")) fails Objection.out_of_date
  expect desk.pick(outside, who("Ravi")) fails Objection.out_of_date
}

test "releasing a pick leaves no trace of it" {
  var desk = three_missing()
  desk.pick(setter, who("Ravi"))
  expect desk.release(setter, who("Amara")) fails Objection.out_of_date
  desk.release(setter, who("Ravi"))
  expect desk == three_missing()
}

test "dropping out twice doesn't lose the substitute" {
  var desk = three_missing()
  desk.pick(setter, who("Ravi"))
  desk.drop_out(setter)
  expect desk.plan.seat(setter).borrows(who("Ravi"))
}

test "a player can't come back if that would put the borrowed team over the cap" {
  var desk = three_missing()
  desk.pick(outside, who("Jack"))
  desk.pick(middle, who("Sam"))
  desk.pick(setter, who("Owen"))
  expect desk.come_back(setter) fails Objection.over_rating_cap("Net Profit", 40)
  desk.come_back(middle)
  expect desk.plan.sheets[tuesday].rating() == 38
  expect desk.plan.appearances(who("Sam")) == 2
}
