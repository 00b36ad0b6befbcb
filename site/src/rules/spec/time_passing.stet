// What finishing a day and starting a season do, written out for the prover.
import ../desk { todays_picks }
import ../league { Person }
import ../plan { Place, Plan, Refusal }
import ../season { FinishedSheet, Season }
import ../sheet { Sheet }
import ./figures {
  appearances_of, day_asked, holds, referee_of, seat_at, stands_in, stood_in, team_rating,
  was_asked_no_later,
}
import ./shape { follows_the_fixtures, names_no_stranger }

pub spec fn plays_today(plan: Plan, sheet: Sheet) -> Bool {
  sheet.fixture.period.day == plan.calendar.today
}

pub spec fn is_todays_pick(plan: Plan, place: Place) -> Bool {
  plan.has(place)
    and plays_today(plan, plan.sheets[place.sheet])
    and seat_at(plan, place).status is :borrowed(_, _)
}

// The earlier start comes first, and then the earlier sheet, which in one match is the home team's.
pub spec fn is_listed_no_later(plan: Plan, a: Place, b: Place) -> Bool {
  require plan.has(a) and plan.has(b)

  (a_start, b_start) =
    (plan.sheets[a.sheet].fixture.period.from, plan.sheets[b.sheet].fixture.period.from)
  a_start < b_start
    or (a_start == b_start and (a.sheet < b.sheet or (a.sheet == b.sheet and a.seat <= b.seat)))
}

// Those who hold these places and haven't said yes to them, in order.
pub spec fn yet_to_say_yes(plan: Plan, places: [Place]) -> [Person] {
  places.flat_map(place => {
    if plan.has(place) and seat_at(plan, place).status is :borrowed(person, false) {
      [person]
    } else {
      []
    }
  })
}

// These people go last in turn, in this order, and were asked today. Nobody else's turn changes.
pub spec fn costs_turns(before: Plan, after: Plan, people: [Person]) -> Bool {
  (every a: Person {
    every b: Person {
      was_asked_no_later(after.asks, a, b)
        == if people.last_where(it => it == a or it == b) is some(latest) {
          latest == b
        } else {
          was_asked_no_later(before.asks, a, b)
        }
    }
  })
    and every person: Person {
      day_asked(after.asks, person)
        == if people.has(person) {
          before.calendar.days_passed
        } else {
          day_asked(before.asks, person)
        }
    }
}

pub spec fn counts_late_yeses(before: Plan, after: Plan, played: [Place]) -> Bool {
  costs_turns(
    before,
    after,
    yet_to_say_yes(before, todays_picks(before).filter(it => played.has(it))),
  )
}

pub spec fn moves_the_clock(before: Plan, after: Plan) -> Bool {
  (was, now) = (before.calendar, after.calendar)
  now.today != was.today
    and if was.today is :tuesday {
      now.days_passed == was.days_passed + 2 and now.week == was.week
    } else {
      now.days_passed == was.days_passed + 5 and now.week == was.week + 1
    }
}

// Nobody is missing from today's matches any more, and every other seat is as it was.
pub spec fn clears_todays_seats(before: Plan, after: Plan) -> Bool {
  every place: Place {
    after.has(place) == before.has(place)
      and if before.has(place) {
        seat_at(after, place).status
          == if plays_today(before, before.sheets[place.sheet]) {
            :present
          } else {
            seat_at(before, place).status
          }
      }
  }
}

pub spec fn is_for_today(plan: Plan, no: Refusal) -> Bool {
  any fixture in plan.league.fixtures {
    fixture.id == no.fixture_id and fixture.period.day == plan.calendar.today
  }
}

pub spec fn clears_todays_refusals(before: Plan, after: Plan) -> Bool {
  every no: Refusal {
    after.refusals.has(no) == (before.refusals.has(no) and not is_for_today(before, no))
  }
}

pub spec fn puts_back_todays_referees(before: Plan, after: Plan) -> Bool {
  every fixture in before.league.fixtures {
    referee_of(after.appointments, fixture)
      == if fixture.period.day == before.calendar.today {
        fixture.usual_referee
      } else {
        referee_of(before.appointments, fixture)
      }
  }
}

pub spec fn is_record_of(record: FinishedSheet, sheet: Sheet, week: Int) -> Bool {
  missing = sheet.seats.filter(seat => seat.status is not :present)
  record.week == week
    and record.day == sheet.fixture.period.day
    and record.team == sheet.team
    and record.rating == team_rating(sheet)
    and record.usual_rating == sheet.seats.sum(seat => seat.regular.rating)
    and record.gaps.size == missing.size
    and every i, seat in missing {
      record.gaps[i].regular == seat.regular.name
        and record.gaps[i].substitute
          == if seat.status is :borrowed(person, _) { person.name } else { none }
    }
}

// There's a record for each of today's sheets, and no other.
pub spec fn records_today(records: [FinishedSheet], plan: Plan) -> Bool {
  sheets = plan.sheets.filter(sheet => plays_today(plan, sheet))
  records.size == sheets.size
    and every i, sheet in sheets { is_record_of(records[i], sheet, plan.calendar.week) }
}

// `on_court` has the same teams as the plan, without today's picks who didn't play.
pub spec fn is_as_played(on_court: Plan, plan: Plan, played: [Place]) -> Bool {
  on_court.league == plan.league
    and on_court.calendar == plan.calendar
    and follows_the_fixtures(on_court)
    and every place: Place {
      on_court.has(place) == plan.has(place)
        and if plan.has(place) {
          seat_at(on_court, place).status
            == if is_todays_pick(plan, place) and not played.has(place) {
              :vacant
            } else {
              seat_at(plan, place).status
            }
        }
    }
}

// History gains today's sheets as they stand in this plan, and the earlier days stay as they were.
pub spec fn files_today(plan: Plan, before: Season, after: Season) -> Bool {
  earlier = before.history.size
  after.is_first == before.is_first
    and after.history.size >= earlier
    and after.history[..earlier] == before.history
    and records_today(after.history[earlier..], plan)
}

pub spec fn adds_the_day(before: Plan, after: Plan, played: [Place]) -> Bool {
  any on_court: Plan {
    is_as_played(on_court, before, played) and files_today(on_court, before.season, after.season)
  }
}

pub spec fn places_held(plan: Plan, places: [Place], person: Person) -> Int {
  places.count(place => plan.has(place) and holds(person, seat_at(plan, place)))
}

// Nobody loses an appearance or has one counted twice. They only get back those that they didn't
// play.
pub spec fn keeps_appearances(before: Plan, after: Plan, played: [Place]) -> Bool {
  not_played = todays_picks(before).filter(it => not played.has(it))
  every person in before.league.people {
    appearances_of(after, person)
      == appearances_of(before, person) - places_held(before, not_played, person)
  }
}

// It's Week 1 on the same day, and only the picks that are held still count.
pub spec fn begins_a_season(before: Plan, after: Plan) -> Bool {
  after.calendar.week == 1
    and after.calendar.today == before.calendar.today
    and after.calendar.days_passed == before.calendar.days_passed
    and after.season.history.is_empty()
    and every person: Person {
      appearances_of(after, person) == before.sheets.count(sheet => stands_in(person, sheet))
    }
}

// Each of today's picks becomes one place in History.
pub proof fn picks_become_places(before: Plan, after: Plan, person: Person) {
  require names_no_stranger(before) and before.league.people.has(person)
  require files_today(before, before.season, after.season)
  require after.sheets.size == before.sheets.size and clears_todays_seats(before, after)
  claim appearances_of(after, person) == appearances_of(before, person)

  records = after.season.history[before.season.history.size..]
  todays = before.sheets.filter(sheet => plays_today(before, sheet))
  prove every i, sheet in todays { stood_in(person, records[i]) == stands_in(person, sheet) } by {
    record_names_its_substitutes(records[i], sheet, before.calendar.week, person)
  }

  prove records.count(it => stood_in(person, it)) == todays.count(it => stands_in(person, it))
  prove every a, sheet in before.sheets {
    stands_in(person, after.sheets[a])
      == (stands_in(person, sheet) and not plays_today(before, sheet))
  } by {
    prove every i, seat in sheet.seats {
      place = Place { sheet: a, seat: i }
      after.has(place)
        and holds(person, seat_at(after, place))
          == (holds(person, seat) and not plays_today(before, sheet))
    }

    prove every i, seat in after.sheets[a].seats {
      place = Place { sheet: a, seat: i }
      before.has(place)
        and holds(person, seat)
          == (holds(person, seat_at(before, place)) and not plays_today(before, sheet))
    }
  }
}

proof fn record_names_its_substitutes(
  record: FinishedSheet,
  sheet: Sheet,
  week: Int,
  person: Person,
) {
  require is_record_of(record, sheet, week)
  require every seat in sheet.seats {
    if seat.status is :borrowed(holder, _) and holder.name == person.name { holder == person }
  }

  claim stood_in(person, record) == stands_in(person, sheet)
}
