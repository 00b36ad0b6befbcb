import ../helpers { outside, setter, three_missing, who }

test "only someone on a place's list can be picked for it" {
  var desk = three_missing()
  expect desk.pick(setter, who("Greta")) fails Objection.out_of_date
  expect desk.pick(setter, who("Jack")) fails Objection.out_of_date
  desk.pick(setter, who("Ravi"))
  expect desk.pick(setter, who("Amara")) fails Objection.out_of_date
  expect desk.pick(outside, who("Ravi")) fails Objection.out_of_date
}

test "releasing a pick leaves no trace of it" {
  var desk = three_missing()
  desk.pick(setter, who("Ravi"))
  expect desk.release(setter, who("Amara")) fails Objection.out_of_date
  desk.release(setter, who("Ravi"))
  expect desk == three_missing()
}
