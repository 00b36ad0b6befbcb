import ../helpers { middle, outside, setter, three_missing, tuesday_sheet, who }

test "dropping out twice doesn't lose the substitute" {
  var desk = three_missing()
  desk.pick(setter, who("Ravi"))
  desk.drop_out(setter)
  expect desk.plan.seat(setter).borrows(who("Ravi"))
}

test "a player can't come back if that would put the borrowed team over the cap" {
  var desk = three_missing()
  desk.pick(outside, who("Jack"))
  desk.pick(middle, who("Sam"))
  desk.pick(setter, who("Owen"))
  expect desk.come_back(setter) fails Objection.over_rating_cap("Net Profit", 40)
  desk.come_back(middle)
  expect desk.plan.sheets[tuesday_sheet].rating() == 38
  expect desk.plan.appearances(who("Sam")) == 2
}
