import test_tabs { open_tab }
import ../reading { banner, notices }
import ../rules/helpers { AnySeat, AnySheet, with_vacancies }
import ../rules/plan { Appointment, Place }
import ../steps { after_ravi_drops_out, appoint, show, tick }

test "the captain is told when a change takes someone off the screen" with test_tabs {
  tab = open_tab("/")
  tab.click("Ravi Menon said no to standing in for Priya")
  expect tab.is_visible("Ravi Menon is off the lists for this match only.")
  tab.click("Pick Amara Diallo for Priya")
  tab.click("Priya Nair is missing")
  expect tab.is_visible("Amara Diallo is no longer needed, and has been released.")
}

test "a notice names the dropout and the team that has lost them" with test_tabs {
  expect notices(after_ravi_drops_out())
    == ["Ravi Menon has dropped out, and is no longer standing in for Net Profit."]
}

test "a notice names the match that a dropout was to referee" with test_tabs {
  tab = open_tab("/")
  tick(tab, "Today 12:30 · Spike Tickets", "Hugo Lambert")
  expect notices(tab)
    == ["Hugo Lambert has dropped out, and was to referee Block Chain v Set Theory."]
}

test "one notice names both the team that loses a substitute and the match that loses a referee"
    with test_tabs {
  tab = open_tab("/")
  show(tab, "Today 11:45 · Block Chain")
  appoint(tab, "Tariq Hussain")
  tick(tab, "Today 12:30 · Net Profit", "Omar Haddad")
  tab.click("Pick Tariq Hussain for Omar")
  tick(tab, "Today 13:15 · Service Desk", "Tariq Hussain")
  expect notices(tab) == [
    "Tariq Hussain has dropped out, and is no longer standing in for Net Profit. Tariq was also to referee Block Chain v Set Theory.",
  ]
}

test "a notice names both of a referee's matches, and so do those teams' banners" with test_tabs {
  tab = open_tab("/")
  appoint(tab, "Tariq Hussain")
  show(tab, "Today 11:45 · Block Chain")
  appoint(tab, "Tariq Hussain")
  tick(tab, "Today 13:15 · Service Desk", "Tariq Hussain")
  expect notices(tab) == [
    "Tariq Hussain has dropped out, and was to referee Block Chain v Set Theory and Net Profit v Spike Tickets.",
  ]
  expect not banner(tab).contains("Tariq")

  for sheet in ["Today 12:30 · Net Profit", "Today 11:45 · Set Theory"] {
    show(tab, sheet)
    expect banner(tab)
      .ends_with("Tariq Hussain has dropped out, so this match needs another referee.")
  }
}

test "only the tab that made a change gets its notice" with test_tabs {
  ours = open_tab("/")
  ours.click("Pick for me")
  for name in ["Nadia Karim", "Aisha Rahman", "Amara Diallo"] { ours.click("{name} said yes") }
  expect banner(ours).starts_with("Ready to play:")

  theirs = open_tab("/")
  tick(theirs, "Today 11:45 · Block Chain", "Aisha Rahman")
  expect notices(theirs)
    == ["Aisha Rahman has dropped out, and is no longer standing in for Net Profit."]
  expect banner(ours).starts_with("1 place to fill:") and notices(ours).is_empty()
}

test "a dropout's notice names just the matches that they were to referee that day" (
  sheet: AnySheet,
  seat: AnySeat,
  is_appointed: [Bool; 8],
) {
  var plan = with_vacancies([])
  place = Place { sheet, seat }
  (person, day) = (plan.seat(place).regular, plan.sheets[sheet].fixture.period.day)
  for at, fixture in plan.league.fixtures {
    if is_appointed[at] { plan.appointments.push(Appointment { fixture, person }) }
  }

  told = notice(plan, :drop_out(place)) else ""
  for at, fixture in plan.league.fixtures {
    was_to_referee = is_appointed[at] or fixture.usual_referee == person
    expect told.contains(fixture.title()) == (was_to_referee and fixture.period.day == day)
  }
}
