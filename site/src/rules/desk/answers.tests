import ../helpers { first_names, outside, setter, three_missing, thursday_setter, who }

fn names(desk: Desk, place: Place) -> Text { first_names(shortlist(desk.plan, place)) }

test "a refusal covers every place in its match, and only costs a turn in another" {
  var desk = three_missing()
  desk.drop_out(thursday_setter)
  expect names(desk, thursday_setter).starts_with("Greta Amara ")
  desk.refuse(thursday_setter, who("Amara"))
  expect not names(desk, thursday_setter).contains("Amara")
  expect names(desk, setter) == "Ravi Amara Luis Owen Zainab"

  desk.refuse(setter, who("Ravi"))
  expect names(desk, outside) == "Nadia Maya Keiko Elena Jack"
}

test "a pick costs no turn, and each answer sends that person behind their equals" {
  var desk = three_missing()
  desk.pick(setter, who("Ravi"))
  desk.release(setter, who("Ravi"))
  expect names(desk, outside).starts_with("Nadia Ravi Maya ")

  for (name, order) in [
    ("Ravi", "Nadia Maya Ravi "), ("Nadia", "Maya Ravi Nadia "), ("Ravi", "Maya Nadia Ravi "),
  ] {
    desk.pick(outside, who(name))
    desk.confirm(outside, who(name))
    desk.release(outside, who(name))
    expect names(desk, outside).starts_with(order)
  }
}

test "a substitute who says yes and then no gives back the seat and the appearance" {
  var desk = three_missing()
  desk.pick(setter, who("Amara"))
  desk.confirm(setter, who("Amara"))
  expect desk.plan.appearances(who("Amara")) == 2
  desk.refuse(setter, who("Amara"))
  expect desk.plan.appearances(who("Amara")) == 1
  expect names(desk, setter) == "Ravi Luis Owen Zainab"

  desk.withdraw_refusal(Refusal { person: who("Amara"), fixture_id: 3 })
  expect names(desk, setter) == "Ravi Amara Luis Owen Zainab"
}
