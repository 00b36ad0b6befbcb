import test_tabs { css, open_tab }
import ../reading { on_card }
import ../rules/helpers { with_vacancies }
import ../rules/league { Fixture }
import ../sample/fixtures { lunch_league }
import ../steps { show, tick }
import ../wording

with test_tabs

test "someone who has to come from the other building says so, on the list and once picked" {
  note = "Plays in the Foundry until 13:10"
  tab = open_tab("/")
  tick(tab, "Today 13:15 · Service Desk", "Tariq Hussain")
  names = on_card(tab, "Tariq", ".candidate b")
  expect names.size == 6 and names[0] == "Omar Haddad"
  expect on_card(tab, "Tariq", ".candidate:has(.walk) :is(b, .walk)") == ["Omar Haddad", note]

  for label in ["Pick for me", "Omar Haddad said yes"] {
    tab.click(label)
    expect on_card(tab, "Tariq", ".substitute :is(b, .walk)") == ["Omar Haddad", note]
  }
}

test "someone who has to go on to the other building says so, unless there's time" {
  tab = open_tab("/")
  tab.click("Omar Haddad is missing")
  expect on_card(tab, "Omar", ".candidate b")[1] == "Tariq Hussain"
  expect on_card(tab, "Omar", ".candidate:has(.walk) :is(b, .walk)")
    == ["Tariq Hussain", "Plays in the Boathouse from 13:15"]

  tick(tab, "Thursday 13:00 · Dig Data", "Rosa Delgado")
  expect on_card(tab, "Rosa", ".candidate b")[2] == "Omar Haddad"
  expect tab.count(css(".walk")) == 0
}

// Whether the timetable has them in the other building, in any of the 15 minutes on either side.
fn is_rushed(name: Str, fixture: Fixture) -> Bool {
  (from, to) = (fixture.period.from, fixture.period.to)
  for other in lunch_league.fixtures {
    if other.building == fixture.building or other.period.day != fixture.period.day { continue }
    players = (other.home.regulars + other.away.regulars).map(it => it.person)
    if not (players + [other.usual_referee]).any(it => it.name == name) { continue }
    for minute in other.period.from..other.period.to {
      if from - 15 <= minute < to + 15 { return true }
    }
  }

  false
}

test "on every team's lists and cards, just those who have to hurry between buildings say so" {
  set_time_limit(300s)
  sheet = with_vacancies([]).sheets[each(0..16)]
  tab = open_tab("/")
  show(tab, "{wording.start(sheet.fixture, :tuesday)} · {sheet.team}")
  for box in sheet.seats.map(it => "{it.regular.name} is missing") {
    if not tab.is_checked(box) { tab.click(box) }
  }

  for part in [".candidate", ".substitute"] {
    if part == ".substitute" { tab.click("Pick for me") }
    names = tab.texts(css("{part} b"))
    expect names.size >= 6
    expect tab.texts(css("{part}:has(.walk) b")) == names.filter(it => is_rushed(it, sheet.fixture))
  }
}
