import ../helpers { middle, three_missing, who }

test "a cap can come down as far as the picks that are made, and no further" {
  var desk = three_missing()
  desk.pick(middle, who("Dmitri"))
  expect desk.set_limits(Limits { rating: 27 }) fails Objection.over_rating_cap("Net Profit", 28)
  expect desk.set_limits(Limits { appearances: 2 }) fails Objection.over_appearance_cap(
    "Dmitri Volkov",
    3,
  )
  desk.set_limits(Limits { rating: 28, appearances: 3 })
}
