// The answers were worked out by hand from roster.stet and fixtures.stet.
import ../helpers {
  appointment, first_names, fixture, middle, put_in_seat, setter, three_missing, who,
  with_vacancies,
}
import ../plan { Place, Refusal }

fn names(plan: Plan, id: Int) -> Text { first_names(referee_choices(plan, fixture(id))) }

// Felix and Isla have meetings, Grace and Ben are playing, and Daniel is refereeing.
const for_net_profit = "Greta Aisha Amara Dmitri Elena Hana Jack Keiko Luis Maya Nadia Noor Owen Ravi Sam Tariq Theo Zainab"

test "the usual referee comes first, and then those who are free in the building, by name" {
  expect names(with_vacancies([]), 3) == for_net_profit
}

test "caps, refusals and picks don't change who is offered" {
  var plan = with_vacancies([setter])
  put_in_seat(edit plan, setter, "Amara")
  plan.limits.appearances = 0
  plan.refusals = [Refusal { person: who("Theo"), fixture_id: 3 }]
  expect names(plan, 3) == for_net_profit
}

test "someone who has dropped out is left out for that day alone, even the usual referee" {
  plan = with_vacancies([Place { sheet: 5, seat: 0 }, Place { sheet: 5, seat: 5 }])
  expect names(plan, 1).starts_with("Adaeze ") and not names(plan, 1).contains("Jonas")
  expect names(plan, 5).starts_with("Jonas ")
}

test "the usual referee may work in the other building, but can't referee two matches at once" {
  var plan = with_vacancies([])
  plan.appointments = [appointment(2, "Will")]
  expect names(plan, 2).starts_with("Daniel ") and names(plan, 2).contains("Will")
  expect names(plan, 3).contains("Daniel") and not names(plan, 4).contains("Daniel")

  plan.appointments.push(appointment(3, "Daniel"))
  expect not names(plan, 2).contains("Daniel") and names(plan, 1).contains("Daniel")
}

test "a substitute can't referee at the same time, but can earlier that day" {
  var desk = three_missing()
  desk.pick(setter, who("Amara"))
  expect desk.set_referee(fixture(3), who("Amara")) fails Objection.standing_in(
    "Amara Diallo",
    "Net Profit",
  )
  desk.set_referee(fixture(1), who("Amara"))
  expect desk.plan.referee(fixture(1)) == who("Amara")
    and desk.plan.seat(setter).borrows(who("Amara"))
}

test "a usual referee who is standing in at an overlapping match can't be put back" {
  var desk = three_missing()
  desk.set_referee(fixture(2), who("Will"))
  desk.pick(middle, who("Daniel"))
  expect desk.set_referee(fixture(2), who("Daniel")) fails Objection.standing_in(
    "Daniel Mensah",
    "Net Profit",
  )
  desk.release(middle, who("Daniel"))
  desk.set_referee(fixture(2), who("Daniel"))
  expect desk == three_missing()
}

test "only someone who is offered can be made a referee" {
  var desk = three_missing()
  person = who(each("Jonas", "Felix", "Daniel", "Will", "Priya"))
  expect desk.set_referee(fixture(3), person) fails Objection.out_of_date
}
