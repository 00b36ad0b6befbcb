test "it's two days to Thursday, and five more to Tuesday and a new week" {
  thursday = Calendar {}.next_match_day()
  expect thursday == Calendar { week: 1, today: :thursday, days_passed: 2 }
  expect thursday.next_match_day() == Calendar { week: 2, today: :tuesday, days_passed: 7 }
  expect thursday.open_days() == [:thursday, :tuesday]
}
