import ./helpers {
  appointment, first_names, fixture, put_in_seat, setter, thursday_sheet, thursday_setter,
  tuesday_sheet, who, with_vacancies,
}

fn obstacle_for(plan: Plan, first_name: Str, sheet: Size = tuesday_sheet) -> Obstacle? {
  plan.obstacle(who(first_name), plan.sheets[sheet].fixture)
}

test "those who are free and in the building are available" {
  plan = with_vacancies([])
  expect first_names(plan.available(plan.sheets[tuesday_sheet].fixture))
    == "Maya Dmitri Aisha Noor Ravi Elena Sam Theo Zainab Tariq Amara Jack Nadia Owen Keiko Luis"
}

test "each obstacle is found" {
  plan = with_vacancies([])
  expect obstacle_for(plan, "Jonas") == :playing
  expect obstacle_for(plan, "Greta") == :refereeing
  expect obstacle_for(plan, "Arjun") == :other_building
  expect obstacle_for(plan, "Felix") == :in_meeting
  expect obstacle_for(plan, "Hana") == :no_appearances_left
}

test "a match in the other building that overlaps by ten minutes counts" {
  plan = with_vacancies([])
  expect obstacle_for(plan, "Grace") == :playing
  expect obstacle_for(plan, "Daniel") == :refereeing
}

test "a substitute is busy for that time alone" {
  var plan = with_vacancies([])
  put_in_seat(edit plan, setter, "Amara")
  expect obstacle_for(plan, "Amara", sheet: tuesday_sheet + 1) == :borrowed
  expect obstacle_for(plan, "Amara", sheet: 0) is none
  expect obstacle_for(plan, "Amara", sheet: thursday_sheet) is none
}

test "a pick for a later match spends someone's last appearance" {
  var plan = with_vacancies([])
  put_in_seat(edit plan, thursday_setter, "Jack")
  expect obstacle_for(plan, "Jack") == :no_appearances_left
}

test "someone who drops out of their own match is out for that day" {
  plan = with_vacancies([Place { sheet: 1, seat: 0 }])
  expect obstacle_for(plan, "Elena") == :dropped_out
  expect obstacle_for(plan, "Elena", sheet: thursday_sheet) is none
}

test "an appointed referee is busy for that match alone, and the usual one is free" {
  var plan = with_vacancies([])
  plan.appointments = [appointment(3, "Amara")]
  expect first_names(plan.league.fixtures.map(it => plan.referee(it)))
    == "Hugo Daniel Amara Bea Jonas Emil Lucy Mei"
  expect obstacle_for(plan, "Amara") == :refereeing and obstacle_for(plan, "Greta") is none
  for id in [1, 5] { expect plan.obstacle(who("Amara"), fixture(id)) is none }
}
