const lunch = Period { day: :tuesday, from: 725, to: 780 }

test "periods overlap if they share a minute" {
  expect lunch.overlaps(lunch)
  expect lunch.overlaps(Period { day: :tuesday, from: 779, to: 800 })
  expect lunch.overlaps(Period { day: :tuesday, from: 0, to: minutes_a_day })
}

test "periods that only touch, or are on different days, don't overlap" {
  expect not lunch.overlaps(Period { day: :tuesday, from: 780, to: 800 })
  expect not lunch.overlaps(Period { day: :tuesday, from: 700, to: 725 })
  expect not lunch.overlaps(Period { ..lunch, day: :thursday })
}

expect lunch.hours() == "12:05–13:00"
