// Plays several weeks through the save, beside a plain ledger that keeps README.md's rules for
// appearances, turns, referees and the clock. It's a slow model, so it does its own sums.
import random
import ../sample/fixtures { lunch_league }
import ./change { Change }
import ./click { saved_after }
import ./desk { referee_choices, restore }
import ./plan { Place, Plan }
import ./saved { Saved }

// What's known of one person. `played` leaves out the picks that they hold.
data Line { name: Text, played: Int, days_since_asked: Int? }

// The lines are in turn, so whoever was asked longest ago is first.
type Ledger {
  saved: Saved = Saved {},
  lines: List<Line>,
  week: Int = 1,
  day: Day = :tuesday,
  referees: List<Text> = lunch_league.fixtures.map(it => it.usual_referee.name),
}

fn first_ledger() -> Ledger {
  lines = lunch_league.people.map(it => {
    Line {
      name: it.name,
      played: it.past_appearances,
      days_since_asked: it.days_since_asked.map(days => Int(days)),
    }
  })

  Ledger { lines: lines.sorted_by(it => -(it.days_since_asked else 1000)) }
}

fn Ledger.plan(self) -> Plan { restore(lunch_league, @saved).plan }

// The sample lists its matches by day and by start time, so this is the dialog's order too.
fn picks(plan: Plan) -> List<(Place, Person)> {
  List
    .filled_by(16, sheet => sheet)
    .flat_map(sheet => plan.places(sheet))
    .filter_map(place => plan.seat(place).substitute().map(person => (place, person)))
}

fn Ledger.ask(edit self, name: Str) {
  line = @lines.remove(@lines.find_where(it => it.name == name) else panic("nobody"))
  @lines.push(Line { ..line, days_since_asked: 0 })
}

fn Ledger.finish_day(edit self, played: [Place]) {
  plan = @plan()
  for (place, person) in picks(plan) {
    if plan.sheets[place.sheet].fixture.period.day != @day or not played.has(place) { continue }
    if plan.seat(place).status is :borrowed(_, false) { @ask(person.name) }
    for edit line in @lines {
      if line.name == person.name { line.played += 1 }
    }
  }

  for at, fixture in lunch_league.fixtures {
    if fixture.period.day == @day { @referees[at] = fixture.usual_referee.name }
  }

  (days, weeks, next) = if @day is :tuesday { (2, 0, Day.thursday) } else { (5, 1, Day.tuesday) }
  for edit line in @lines {
    line.days_since_asked = line.days_since_asked.map(it => it + days)
  }

  @week += weeks
  @day = next
}

// Makes a change on both sides, and expects them to agree.
fn Ledger.make(edit self, change: Change) {
  match change {
    :ask(_, person) | :confirm(_, person) | :refuse(_, person) => @ask(person.name)
    :set_referee(fixture, person) => @referees[fixture.id - 1] = person.name
    :finish_day(played) => @finish_day(played)
    :start_season => {
      for edit line in @lines { line.played = 0 }
      @week = 1
    }
    else => {}
  }

  @saved = json.decode<Saved>(json.encode(saved_after(lunch_league, @saved, change)))
  plan = @plan()
  held = picks(plan)
  expect (plan.calendar.week, plan.calendar.today) == (@week, @day)
  expect lunch_league.fixtures.map(it => plan.referee(it).name) == @referees
  expect @lines == lunch_league.people.sorted_by(it => plan.turn(it)).map(person => Line {
    name: person.name,
    played: plan.appearances(person) - held.count(it => it.1 == person),
    days_since_asked: plan.days_since_asked(person),
  })
}

// Chooses anyone who is offered and isn't picked at that time.
fn Ledger.change_referee(edit self, match_index: Int, choice: Int) {
  (plan, fixture) = (@plan(), lunch_league.fixtures[match_index])
  free = referee_choices(plan, fixture).filter(it => not plan.is_borrowed(it, fixture.period))
  if not free.is_empty() { @make(:set_referee(fixture, free[choice % free.size])) }
}

test "appearances, turns, referees and the clock agree with a plain ledger, week after week" {
  set_time_limit(120s)
  var dice = random.new(each(1..=4)), ledger = first_ledger()
  for day in 1..=10 {
    for _ in 0..5 {
      ledger.change_referee(dice.below(8), dice.below(64))
      sheet = dice.below(16)
      for _ in 0..2 { ledger.make(:drop_out(Place { sheet, seat: dice.below(6) })) }
      ledger.make(:pick_the_rest(sheet))
    }

    for (place, person) in picks(ledger.plan()) {
      match dice.below(5) {
        0 => ledger.make(:ask(place, person))
        1 => ledger.make(:confirm(place, person))
        2 => ledger.make(:refuse(place, person))
        else => {}
      }
    }

    played = picks(ledger.plan()).map(it => it.0).filter(_ => dice.below(4) > 0)
    ledger.make(:finish_day(played))
    if day == 5 or day == 8 { ledger.make(:start_season) }
  }

  expect ledger.lines.any(it => it.played > 0)
}
