import test_tabs { BrowserTab, css, open_tab }
import ../reading { banner, notices, offered, on_card }
import ../steps { click_all, show, tick }

with test_tabs

// Net Profit are ready to play with Ravi, who also has a place on Thursday. Then he drops out of
// his own match today.
fn after_ravi_drops_out() -> BrowserTab {
  tab = open_tab("/")
  for (name, regular) in [
    ("Nadia Karim", "Tomás"), ("Aisha Rahman", "Ingrid"), ("Ravi Menon", "Priya"),
  ] {
    click_all(tab, ["Pick {name} for {regular}", "{name} said yes"])
  }

  tick(tab, "Thursday 12:45 · Spike Tickets", "Hugo Lambert")
  tab.click("Pick Ravi Menon for Hugo")
  tick(tab, "Today 11:45 · Block Chain", "Ravi Menon")
  tab
}

test "a substitute who drops out is released from that day's place, and keeps another day's" {
  tab = after_ravi_drops_out()
  show(tab, "Today 12:30 · Net Profit")
  expect banner(tab).starts_with("1 place to fill:")
  expect tab.texts(css(".substitute :is(b, .badge)"))
    == ["Nadia Karim", "Playing", "Aisha Rahman", "Playing"]
  expect offered(tab, "Priya") == "Amara Luis Owen Zainab"

  show(tab, "Thursday 12:45 · Spike Tickets")
  expect on_card(tab, "Hugo", ".substitute :is(b, small)")
    == ["Ravi Menon", "2 of 3 appearances, with this one"]

  tab.click("Matches")
  expect tab.texts(css("[aria-label='Net Profit v Spike Tickets'] button small"))
    == ["1 place to fill", "Nobody is missing"]
}

test "one Undo brings back a dropout's place and their yes" {
  tab = after_ravi_drops_out()
  tab.click("Undo")
  expect not tab.is_checked("Ravi Menon is missing")
  show(tab, "Today 12:30 · Net Profit")
  expect banner(tab).starts_with("Ready to play:")
  expect on_card(tab, "Priya", ".substitute :is(b, .badge)") == ["Ravi Menon", "Playing"]
}

test "unticking a dropout puts them back on the list, and doesn't pick them again" {
  tab = after_ravi_drops_out()
  tab.click("Ravi Menon is missing")
  show(tab, "Today 12:30 · Net Profit")
  expect offered(tab, "Priya") == "Amara Ravi Luis Owen Zainab"
}

test "a notice names the dropout and the team that has lost them" {
  expect notices(after_ravi_drops_out())
    == ["Ravi Menon has dropped out, and is no longer standing in for Net Profit."]
}

test "a dropout who hasn't answered is released from each team, and loses no turn" {
  tab = open_tab("/")
  tab.click("Omar Haddad is missing")
  tab.click("Pick Tariq Hussain for Omar")
  tick(tab, "Today 11:45 · Block Chain", "Noor Aziz")
  tab.click("Pick Tariq Hussain for Noor")
  tick(tab, "Today 13:15 · Service Desk", "Tariq Hussain")
  expect notices(tab) == [
    "Tariq Hussain has dropped out, and is no longer standing in for Block Chain or Net Profit.",
  ]

  tab.click("Tariq Hussain is missing")
  for (sheet, regular) in [
    ("Today 11:45 · Block Chain", "Noor"),
    ("Today 12:30 · Net Profit", "Omar"),
  ] {
    show(tab, sheet)
    expect on_card(tab, regular, ".candidate div").has("Tariq Hussain Asked 19 days ago")
  }
}
