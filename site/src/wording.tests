import ./rules/helpers { with_vacancies }
import ./rules/plan { Appointment, Place }

type AnySheet = Int where 0 <= it < 16
type AnySeat = Int where 0 <= it < 6

test "a dropout's notice names just the matches that they were to referee that day" (
  sheet: AnySheet,
  seat: AnySeat,
  is_appointed: [Bool; 8],
) {
  var week = with_vacancies([])
  place = Place { sheet, seat }
  (person, day) = (week.seat(place).regular, week.sheets[sheet].fixture.period.day)
  for at, fixture in week.league.fixtures {
    if is_appointed[at] { week.appointments.push(Appointment { fixture, person }) }
  }

  told = notice(week, :drop_out(place)) else ""
  for at, fixture in week.league.fixtures {
    was_to_referee = is_appointed[at] or fixture.usual_referee == person
    expect told.contains(fixture.title()) == (was_to_referee and fixture.period.day == day)
  }
}
