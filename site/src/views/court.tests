import test_tabs { css, open_tab }
import ../reading { banner, figures, notices, offered, on_card }
import ../steps { after_ravi_drops_out, set_cap, show, tick }

with test_tabs

test "ticks change the team's rating, and last through a reload" {
  tab = open_tab("/")
  tab.click("Lucy Tran is missing")
  tab.click("Ingrid Solberg is missing")
  tab.reload()
  expect tab.texts(css(".player.vacant b")) == ["Tomás", "Lucy", "Priya"]
  expect figures(tab) == ["17", "36", "38"]
}

test "a player stays ticked if their return would break the cap" {
  tab = open_tab("/")
  for pick in ["Jack Thornton for Tomás", "Sam Whitlock for Ingrid", "Owen Pryce for Priya"] {
    tab.click("Pick {pick}")
  }

  tab.click("Priya Nair is missing")
  expect tab.is_checked("Priya Nair is missing") and figures(tab)[0] == "38"
  expect tab.has_text(css(".toast"), "Net Profit would be over the cap, with a rating of 40.")
}

test "a team that has borrowed nobody may be over the cap, and its player can always come back" {
  tab = open_tab("/")
  set_cap(tab, "Rating cap", "30")
  show(tab, "Today 11:45 · Block Chain")
  expect banner(tab).starts_with("Nobody is missing:") and figures(tab)[0] == "37"
  tab.click("Noor Aziz is missing")
  expect banner(tab).starts_with("No full team is possible:")

  tab.click("Noor Aziz is missing")
  expect not tab.is_checked("Noor Aziz is missing") and notices(tab).is_empty()
  expect figures(tab)[0] == "37"
}

test "a substitute who drops out is released from that day's place, and keeps another day's" {
  tab = after_ravi_drops_out()
  show(tab, "Today 12:30 · Net Profit")
  expect banner(tab).starts_with("1 place to fill:")
  expect tab.texts(css(".substitute :is(b, .badge)"))
    == ["Nadia Karim", "Playing", "Aisha Rahman", "Playing"]
  expect offered(tab, "Priya") == "Amara Luis Owen Zainab"

  show(tab, "Thursday 12:45 · Spike Tickets")
  expect on_card(tab, "Hugo", ".substitute :is(b, small)")
    == ["Ravi Menon", "2 of 3 appearances, with this one"]

  tab.click("Matches")
  expect tab.texts(css("[aria-label='Net Profit v Spike Tickets'] button small"))
    == ["1 place to fill", "Nobody is missing"]
}

test "one Undo brings back a dropout's place and their yes" {
  tab = after_ravi_drops_out()
  tab.click("Undo")
  expect not tab.is_checked("Ravi Menon is missing")
  show(tab, "Today 12:30 · Net Profit")
  expect banner(tab).starts_with("Ready to play:")
  expect on_card(tab, "Priya", ".substitute :is(b, .badge)") == ["Ravi Menon", "Playing"]
}

test "unticking a dropout puts them back on the list, and doesn't pick them again" {
  tab = after_ravi_drops_out()
  tab.click("Ravi Menon is missing")
  show(tab, "Today 12:30 · Net Profit")
  expect offered(tab, "Priya") == "Amara Ravi Luis Owen Zainab"
}

test "a dropout who hasn't answered is released from each team, and loses no turn" {
  tab = open_tab("/")
  tab.click("Omar Haddad is missing")
  tab.click("Pick Tariq Hussain for Omar")
  tick(tab, "Today 11:45 · Block Chain", "Noor Aziz")
  tab.click("Pick Tariq Hussain for Noor")
  tick(tab, "Today 13:15 · Service Desk", "Tariq Hussain")
  expect notices(tab) == [
    "Tariq Hussain has dropped out, and is no longer standing in for Block Chain or Net Profit.",
  ]

  tab.click("Tariq Hussain is missing")
  for (sheet, regular) in [
    ("Today 11:45 · Block Chain", "Noor"),
    ("Today 12:30 · Net Profit", "Omar"),
  ] {
    show(tab, sheet)
    expect on_card(tab, regular, ".candidate div").has("Tariq Hussain Asked 19 days ago")
  }
}
