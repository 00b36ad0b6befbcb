import test_tabs { BrowserTab, css, open_tab }
import ../reading { offered, on_card }
import ../steps { appoint, set_cap, show, tick }

with test_tabs

fn rows(tab: BrowserTab) -> Text {
  tab.texts(css(".funnel .title, .funnel summary b")).join(" ")
}

fn look_in(tab: BrowserTab, row: Str) -> Text {
  tab.click(css(".funnel .title", text: row))
  shown = tab.texts(css("details[open] .person, details[open] small")).join("; ")
  tab.click(css(".funnel .title", text: row))
  shown
}

test "everyone on the roster is accounted for" {
  tab = open_tab("/")
  expect tab.texts(css(".funnel h2")) == ["From 64 people to 13"]
  expect tab.count(css(".dots i")) == 64 and tab.count(css(".offered .dots i")) == 13
  expect rows(tab)
    == [
      "Due to play at that time 24",
      "Refereeing at that time 2",
      "In the other building 19",
      "In a meeting 2",
      "No appearances left 1",
      "Can't cover a vacancy 3",
      "On your lists 13",
    ].join(" ")
}

test "each row names its people, with the reason for each" {
  tab = open_tab("/")
  tab.click("Pick Luis Ortega for Ingrid")
  expect look_in(tab, "Due to play at that time").contains("Grace Oduya; Hard Drives, 12:00–12:40")
  expect look_in(tab, "Refereeing at that time").ends_with("Daniel Mensah; Hard Drives v Dig Data")
  expect look_in(tab, "Already picked") == "Luis Ortega; Net Profit, 12:30–13:10"
  expect look_in(tab, "In a meeting").starts_with("Felix Brandt; Client call, 13:00–14:00; Isla")
  expect look_in(tab, "No appearances left") == "Hana Kobayashi; Has used 3 of 3"
  expect look_in(tab, "No full team within the cap")
    == "Zainab Musa; Team would be 39 or more; Jack Thornton; Team would be 40 or more"
}

test "someone who drops out of an earlier match has a row of their own" {
  tab = open_tab("/")
  tick(tab, "Today 11:45 · Set Theory", "Elena Petrova")
  show(tab, "Today 12:30 · Net Profit")
  expect tab.texts(css(".funnel h2")) == ["From 64 people to 12"]
  expect look_in(tab, "Dropped out that day") == "Elena Petrova; Outside, Opposite"
  expect offered(tab, "Tomás") == "Nadia Ravi Maya Keiko Jack"
}

test "a row stays open, and no other opens, when a row appears above it" {
  tab = open_tab("/")
  tab.click(css(".funnel .title", text: "In a meeting"))
  tab.click("Pick Luis Ortega for Ingrid")
  expect rows(tab).contains("Already picked 1 In the other building")
  expect tab.texts(css("details[open] .title")) == ["In a meeting"]
}

test "someone who can play after all returns behind their equals" {
  tab = open_tab("/")
  tab.click("Amara Diallo said no to standing in for Priya")
  tab.click(css(".funnel .title", text: "Said no to this match"))
  tab.click("Amara Diallo can play after all")
  expect offered(tab, "Priya") == "Ravi Amara Luis Owen Zainab"
}

test "it's the new referee who is left out for refereeing" {
  tab = open_tab("/")
  appoint(tab, "Amara Diallo")
  expect look_in(tab, "Refereeing at that time")
    == "Amara Diallo; Net Profit v Spike Tickets; Daniel Mensah; Hard Drives v Dig Data"
}

test "the cap isn't blamed when every libero has said no" {
  tab = open_tab("/")
  tab.click("Omar Haddad is missing")
  liberos = on_card(tab, "Omar", ".candidate b")
  expect liberos.size == 6
  for name in liberos { tab.click("{name} said no to standing in for Omar") }
  for cap in ["38", "60"] {
    set_cap(tab, "Rating cap", cap)
    expect rows(tab).ends_with("Other places can't be filled 10") and not rows(tab).contains("cap")
  }

  expect look_in(tab, "Other places can't be filled").contains("Aisha Rahman; Opposite, Middle;")
}

test "the cap is blamed when a higher one would help" {
  tab = open_tab("/")
  set_cap(tab, "Rating cap", "30")
  expect rows(tab).ends_with("Can't cover a vacancy 3 No full team within the cap 13")
  expect look_in(tab, "No full team within the cap")
    .contains("Aisha Rahman; Team would be 33 or more")
}
