import ./helpers {
  appointment, first_names, fixture, put_in_seat, setter, thursday_sheet, thursday_setter,
  tuesday_sheet, who, with_vacancies,
}

fn obstacle_for(week: Plan, first_name: Str, sheet: Size = tuesday_sheet) -> Obstacle? {
  week.obstacle(who(first_name), week.sheets[sheet].fixture)
}

test "those who are free and in the building are available" {
  week = with_vacancies([])
  expect first_names(week.available(week.sheets[tuesday_sheet].fixture))
    == "Maya Dmitri Aisha Noor Ravi Elena Sam Theo Zainab Tariq Amara Jack Nadia Owen Keiko Luis"
}

test "each obstacle is found" {
  week = with_vacancies([])
  expect obstacle_for(week, "Jonas") == :playing
  expect obstacle_for(week, "Greta") == :refereeing
  expect obstacle_for(week, "Arjun") == :other_building
  expect obstacle_for(week, "Felix") == :in_meeting
  expect obstacle_for(week, "Hana") == :no_appearances_left
}

test "a match in the other building that overlaps by ten minutes counts" {
  week = with_vacancies([])
  expect obstacle_for(week, "Grace") == :playing
  expect obstacle_for(week, "Daniel") == :refereeing
}

test "a substitute is busy for that time alone" {
  var week = with_vacancies([])
  put_in_seat(edit week, setter, "Amara")
  expect obstacle_for(week, "Amara", sheet: tuesday_sheet + 1) == :borrowed
  expect obstacle_for(week, "Amara", sheet: 0) is none
  expect obstacle_for(week, "Amara", sheet: thursday_sheet) is none
}

test "a pick for a later match spends someone's last appearance" {
  var week = with_vacancies([])
  put_in_seat(edit week, thursday_setter, "Jack")
  expect obstacle_for(week, "Jack") == :no_appearances_left
}

test "someone who drops out of their own match is out for that day" {
  week = with_vacancies([Place { sheet: 1, seat: 0 }])
  expect obstacle_for(week, "Elena") == :dropped_out
  expect obstacle_for(week, "Elena", sheet: thursday_sheet) is none
}

test "an appointed referee is busy for that match alone, and the usual one is free" {
  var week = with_vacancies([])
  week.appointments = [appointment(3, "Amara")]
  expect first_names(week.league.fixtures.map(it => week.referee(it)))
    == "Hugo Daniel Amara Bea Jonas Emil Lucy Mei"
  expect obstacle_for(week, "Amara") == :refereeing and obstacle_for(week, "Greta") is none
  for id in [1, 5] { expect week.obstacle(who("Amara"), fixture(id)) is none }
}
