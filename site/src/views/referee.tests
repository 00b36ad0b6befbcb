import test_tabs { BrowserTab, css, open_tab }
import ../reading { date, figures, offered, on_roster, saved_text }
import ../steps { appoint, choose_referee, click_all, finish_days, in_settings, show, tick }

with test_tabs

fn in_heading(tab: BrowserTab) -> Text { tab.texts(css(".facts .referee")).join("") }

fn on_matches(tab: BrowserTab, title: Str) -> Text {
  tab.click("Matches")
  tab.texts(css("[aria-label='{title}'] .referee")).join("")
}

fn listed(tab: BrowserTab) -> List<Text> { tab.texts(css("dialog li")) }

fn with_theo_and_callum() -> BrowserTab {
  tab = open_tab("/")
  appoint(tab, "Theo Marsh")
  show(tab, "Thursday 12:00 · Net Profit")
  appoint(tab, "Callum Reid")
  tab
}

// The referees of Net Profit's matches on Tuesday and Thursday.
fn both_days(tab: BrowserTab) -> List<Text> {
  [on_matches(tab, "Net Profit v Spike Tickets"), on_matches(tab, "Net Profit v Block Chain")]
}

test "a new referee shows for both teams and on Matches, costs them nothing, and can be undone" {
  tab = open_tab("/")
  tab.click("Change")
  people = listed(tab)
  expect people.size == 18 and people.last() == "Zainab Musa"
  expect people[..3] == ["Greta Hoffmann usual", "Aisha Rahman", "Amara Diallo"]
  choose_referee(tab, "Theo Marsh")
  expect tab.count(css("dialog")) == 0 and in_heading(tab) == "Referee: Theo Marsh"
  show(tab, "Today 12:30 · Spike Tickets")
  expect in_heading(tab) == "Referee: Theo Marsh"
  expect on_matches(tab, "Net Profit v Spike Tickets") == "Ref: Theo Marsh"
  expect on_roster(tab, "Theo Marsh") == "0 of 3, Asked 54 days ago"

  tab.click("Undo")
  tab.click("Substitutes")
  expect in_heading(tab) == "Referee: Greta Hoffmann" and tab.is_disabled("Undo")
}

test "the referee who was replaced can be picked, after a reload too" {
  tab = open_tab("/")
  appoint(tab, "Theo Marsh")
  tab.reload()
  expect in_heading(tab) == "Referee: Theo Marsh"
  expect offered(tab, "Priya") == "Greta Amara Ravi Luis Owen Zainab"
  tab.click("Pick for me")
  expect tab.texts(css(".substitute b")) == ["Nadia Karim", "Aisha Rahman", "Greta Hoffmann"]
  expect figures(tab)[0] == "36"
}

test "a referee who drops out is marked until they're replaced" {
  tab = open_tab("/")
  tick(tab, "Today 12:30 · Spike Tickets", "Hugo Lambert")
  expect on_matches(tab, "Block Chain v Set Theory") == "Ref: Hugo Lambert dropped out"
  show(tab, "Today 11:45 · Block Chain")
  expect in_heading(tab) == "Referee: Hugo Lambert dropped out"

  tab.click("Change")
  expect listed(tab).map(name => name.cut(' ').0).join(" ")
    == "Adaeze Amara Callum Greta Jack Jonas Kwame Lucy Luis Nadia Owen Tariq Wen"
  choose_referee(tab, "Wen Zhao")
  expect in_heading(tab) == "Referee: Wen Zhao"

  tick(tab, "Today 12:30 · Spike Tickets", "Hugo Lambert")
  expect on_matches(tab, "Block Chain v Set Theory") == "Ref: Wen Zhao"
}

test "the usual referee can be put back, though they work in the other building" {
  tab = open_tab("/")
  first_visit = tab.screen()
  show(tab, "Today 12:00 · Hard Drives")
  appoint(tab, "Will Baptiste")
  show(tab, "Today 12:30 · Net Profit")
  expect offered(tab, "Ingrid").starts_with("Daniel ")

  show(tab, "Today 12:00 · Dig Data")
  tab.click("Change")
  expect listed(tab)[0] == "Daniel Mensah usual"
  expect tab.texts(css("dialog [aria-current=true]")) == ["Will Baptiste"]
  choose_referee(tab, "Daniel Mensah")
  expect in_heading(tab) == "Referee: Daniel Mensah"
  show(tab, "Today 12:30 · Net Profit")
  expect tab.screen() == first_visit.replace("[Undo, disabled]", "[Undo]")
}

test "a finished match comes round with its usual referee, and the other day's change stays" {
  tab = with_theo_and_callum()
  finish_days(tab, 1)
  expect in_heading(tab) == "Referee: Callum Reid"
  expect both_days(tab) == ["Ref: Greta Hoffmann", "Ref: Callum Reid"]
  tab.click("Undo")
  expect both_days(tab) == ["Ref: Theo Marsh", "Ref: Callum Reid"]
  finish_days(tab, 2)
  expect both_days(tab) == ["Ref: Greta Hoffmann", "Ref: Jonas Weber"]
  expect on_roster(tab, "Theo Marsh") == "0 of 3, Asked 61 days ago"
}

test "a new season keeps the referees, and starting over puts back the usual ones" {
  tab = with_theo_and_callum()
  in_settings(tab, ["New season…", "Start new season"])
  expect both_days(tab) == ["Ref: Theo Marsh", "Ref: Callum Reid"]
  in_settings(tab, ["Start over…", "Start over"])
  expect both_days(tab) == ["Ref: Greta Hoffmann", "Ref: Jonas Weber"]
}

test "Cancel changes nothing" {
  tab = open_tab("/")
  click_all(tab, ["Change", "Cancel"])
  expect tab.count(css("dialog")) == 0 and saved_text(tab) is none
}

test "a substitute isn't made a referee at the same time, and the captain is told why" {
  name = each("Greta Hoffmann", "Amara Diallo")
  tab = open_tab("/")
  appoint(tab, "Theo Marsh")
  tab.click("Pick {name} for Priya")
  before = saved_text(tab)
  appoint(tab, name)
  expect tab.texts(css("dialog .alert"))
    == ["{name} is standing in for Net Profit at that time. Release them from that match first."]
  expect saved_text(tab) == before
}

test "choosing the referee that a match already has adds no step to Undo" {
  tab = with_theo_and_callum()
  show(tab, "Today 12:30 · Net Profit")
  appoint(tab, "Theo Marsh")
  tab.click("Undo")
  expect both_days(tab) == ["Ref: Theo Marsh", "Ref: Jonas Weber"]
}

test "a chosen referee who drops out stays through a reload, marked for that day alone" {
  tab = open_tab("/")
  appoint(tab, "Theo Marsh")
  show(tab, "Thursday 12:00 · Net Profit")
  appoint(tab, "Theo Marsh")
  tick(tab, "Today 11:45 · Set Theory", "Theo Marsh")
  tab.reload()
  expect tab.count(css(".alert")) == 0
  expect both_days(tab) == ["Ref: Theo Marsh dropped out", "Ref: Theo Marsh"]
}

test "an open dialog follows what another tab does, and that tab sees the choice" {
  (ours, theirs) = (open_tab("/"), open_tab("/"))
  ours.click("Change")
  tick(theirs, "Today 11:45 · Set Theory", "Theo Marsh")
  expect listed(ours).size == 17 and not listed(ours).has("Theo Marsh")
  choose_referee(ours, "Noor Aziz")
  expect on_matches(theirs, "Net Profit v Spike Tickets") == "Ref: Noor Aziz"
}

test "a choice changes nothing if another tab has finished that match" {
  (ours, theirs) = (open_tab("/"), open_tab("/"))
  ours.click("Change")
  finish_days(theirs, each(1, 2))
  choose_referee(ours, "Nadia Karim")
  expect ours.count(css("dialog")) == 0 and ours.has_text(css(".toast"), "try again")
  expect both_days(ours) == ["Ref: Greta Hoffmann", "Ref: Jonas Weber"]
}

test "a choice for Thursday still counts if another tab has finished Tuesday" {
  (ours, theirs) = (open_tab("/"), open_tab("/"))
  show(ours, "Thursday 12:00 · Net Profit")
  ours.click("Change")
  finish_days(theirs, 1)
  choose_referee(ours, "Callum Reid")
  expect date(ours) == "Week 1, Thursday" and in_heading(theirs) == "Referee: Callum Reid"
}

test "the dialog fits a small phone, with Cancel and any objection in view" {
  set_time_limit(120s)
  tab = open_tab("/")
  tab.resize(340, 500)
  tab.click("Pick Zainab Musa for Priya")
  appoint(tab, "Zainab Musa")
  for part in ["dialog", "dialog .alert", "dialog footer"] {
    box = tab.bounding_box(css(part))
    expect 0.0 <= box.x <= 340.0 - box.width and 0.0 <= box.y <= 500.0 - box.height
  }

  expect not tab.overflows_horizontally(css("dialog"))
}

test "on a small phone, a long name and its mark don't run into the next match" {
  set_time_limit(120s)
  tab = open_tab("/")
  tab.resize(340, 700)
  show(tab, "Thursday 12:15 · Service Desk")
  appoint(tab, "Thandi Dlamini")
  show(tab, "Thursday 13:00 · Out of Office")
  click_all(tab, ["Thandi Dlamini is missing", "Matches"])
  marked = tab.bounding_box(css("article:has(.badge)"))
  expect marked.y + marked.height
    < tab.bounding_box(css("[aria-label='Dig Data v Out of Office']")).y
}
