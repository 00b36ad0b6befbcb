import test_tabs { BrowserTab, css, open_tab }
import ../reading { banner, date, figures, notices, offered, on_roster, saved_text }
import ../steps { appoint, choose_referee, click_all, finish_days, in_settings, show, tick }

with test_tabs

fn in_heading(tab: BrowserTab) -> Text { tab.texts(css(".facts .referee")).join("") }

fn on_matches(tab: BrowserTab, title: Str) -> Text {
  tab.click("Matches")
  tab.texts(css("[aria-label='{title}'] .referee")).join("")
}

fn listed(tab: BrowserTab) -> List<Text> { tab.texts(css("dialog li")) }

fn with_theo_and_callum() -> BrowserTab {
  tab = open_tab("/")
  appoint(tab, "Theo Marsh")
  show(tab, "Thursday 12:00 · Net Profit")
  appoint(tab, "Callum Reid")
  tab
}

// The referees of Net Profit's matches on Tuesday and Thursday.
fn both_days(tab: BrowserTab) -> List<Text> {
  [on_matches(tab, "Net Profit v Spike Tickets"), on_matches(tab, "Net Profit v Block Chain")]
}

test "a new referee shows for both teams and on Matches, costs them nothing, and can be undone" {
  tab = open_tab("/")
  tab.click("Change")
  people = listed(tab)
  expect people.size == 18 and people.last() == "Zainab Musa"
  expect people[..3] == ["Greta Hoffmann usual", "Aisha Rahman", "Amara Diallo"]
  choose_referee(tab, "Theo Marsh")
  expect tab.count(css("dialog")) == 0 and in_heading(tab) == "Referee: Theo Marsh"
  show(tab, "Today 12:30 · Spike Tickets")
  expect in_heading(tab) == "Referee: Theo Marsh"
  expect on_matches(tab, "Net Profit v Spike Tickets") == "Ref: Theo Marsh"
  expect on_roster(tab, "Theo Marsh") == "0 of 3, Asked 54 days ago"

  tab.click("Undo")
  tab.click("Substitutes")
  expect in_heading(tab) == "Referee: Greta Hoffmann" and tab.is_disabled("Undo")
}

test "the referee who was replaced can be picked, after a reload too" {
  tab = open_tab("/")
  appoint(tab, "Theo Marsh")
  tab.reload()
  expect in_heading(tab) == "Referee: Theo Marsh"
  expect offered(tab, "Priya") == "Greta Amara Ravi Luis Owen Zainab"
  tab.click("Pick for me")
  expect tab.texts(css(".substitute b")) == ["Nadia Karim", "Aisha Rahman", "Greta Hoffmann"]
  expect figures(tab)[0] == "36"
}

test "a referee who drops out is marked until they're replaced" {
  tab = open_tab("/")
  tick(tab, "Today 12:30 · Spike Tickets", "Hugo Lambert")
  expect on_matches(tab, "Block Chain v Set Theory") == "Ref: Hugo Lambert dropped out"
  show(tab, "Today 11:45 · Block Chain")
  expect in_heading(tab) == "Referee: Hugo Lambert dropped out"

  tab.click("Change")
  expect listed(tab).map(name => name.cut(' ').0).join(" ")
    == "Adaeze Amara Callum Greta Jack Jonas Kwame Lucy Luis Nadia Owen Tariq Wen"
  choose_referee(tab, "Wen Zhao")
  expect in_heading(tab) == "Referee: Wen Zhao"

  tick(tab, "Today 12:30 · Spike Tickets", "Hugo Lambert")
  expect on_matches(tab, "Block Chain v Set Theory") == "Ref: Wen Zhao"
}

test "the usual referee can be put back, though they work in the other building" {
  tab = open_tab("/")
  first_visit = tab.screen()
  show(tab, "Today 12:00 · Hard Drives")
  appoint(tab, "Will Baptiste")
  show(tab, "Today 12:30 · Net Profit")
  expect offered(tab, "Ingrid").starts_with("Daniel ")

  show(tab, "Today 12:00 · Dig Data")
  tab.click("Change")
  expect listed(tab)[0] == "Daniel Mensah usual"
  expect tab.texts(css("dialog [aria-current=true]")) == ["Will Baptiste"]
  choose_referee(tab, "Daniel Mensah")
  expect in_heading(tab) == "Referee: Daniel Mensah"
  show(tab, "Today 12:30 · Net Profit")
  expect tab.screen() == first_visit.replace("[Undo, disabled]", "[Undo]")
}

test "a finished match comes round with its usual referee, and the other day's change stays" {
  tab = with_theo_and_callum()
  finish_days(tab, 1)
  expect in_heading(tab) == "Referee: Callum Reid"
  expect both_days(tab) == ["Ref: Greta Hoffmann", "Ref: Callum Reid"]
  tab.click("Undo")
  expect both_days(tab) == ["Ref: Theo Marsh", "Ref: Callum Reid"]
  finish_days(tab, 2)
  expect both_days(tab) == ["Ref: Greta Hoffmann", "Ref: Jonas Weber"]
  expect on_roster(tab, "Theo Marsh") == "0 of 3, Asked 61 days ago"
}

test "a new season keeps the referees, and starting over puts back the usual ones" {
  tab = with_theo_and_callum()
  in_settings(tab, ["New season…", "Start new season"])
  expect both_days(tab) == ["Ref: Theo Marsh", "Ref: Callum Reid"]
  in_settings(tab, ["Start over…", "Start over"])
  expect both_days(tab) == ["Ref: Greta Hoffmann", "Ref: Jonas Weber"]
}

test "Cancel changes nothing" {
  tab = open_tab("/")
  click_all(tab, ["Change", "Cancel"])
  expect tab.count(css("dialog")) == 0 and saved_text(tab) is none
}

test "a substitute isn't made a referee at the same time, and the captain is told why" {
  name = each("Greta Hoffmann", "Amara Diallo")
  tab = open_tab("/")
  appoint(tab, "Theo Marsh")
  tab.click("Pick {name} for Priya")
  before = saved_text(tab)
  appoint(tab, name)
  expect tab.texts(css("dialog .alert"))
    == ["{name} is standing in for Net Profit at that time. Release them from that match first."]
  expect saved_text(tab) == before
}

test "choosing the referee that a match already has adds no step to Undo" {
  tab = with_theo_and_callum()
  show(tab, "Today 12:30 · Net Profit")
  appoint(tab, "Theo Marsh")
  tab.click("Undo")
  expect both_days(tab) == ["Ref: Theo Marsh", "Ref: Jonas Weber"]
}

test "a chosen referee who drops out stays through a reload, marked for that day alone" {
  tab = open_tab("/")
  appoint(tab, "Theo Marsh")
  show(tab, "Thursday 12:00 · Net Profit")
  appoint(tab, "Theo Marsh")
  tick(tab, "Today 11:45 · Set Theory", "Theo Marsh")
  tab.reload()
  expect tab.count(css(".alert")) == 0
  expect both_days(tab) == ["Ref: Theo Marsh dropped out", "Ref: Theo Marsh"]
}

test "an open dialog follows what another tab does, and that tab sees the choice" {
  (ours, theirs) = (open_tab("/"), open_tab("/"))
  ours.click("Change")
  tick(theirs, "Today 11:45 · Set Theory", "Theo Marsh")
  expect listed(ours).size == 17 and not listed(ours).has("Theo Marsh")
  choose_referee(ours, "Noor Aziz")
  expect on_matches(theirs, "Net Profit v Spike Tickets") == "Ref: Noor Aziz"
}

test "a choice changes nothing if another tab has finished that match" {
  (ours, theirs) = (open_tab("/"), open_tab("/"))
  ours.click("Change")
  finish_days(theirs, each(1, 2))
  choose_referee(ours, "Nadia Karim")
  expect ours.count(css("dialog")) == 0 and ours.has_text(css(".toast"), "try again")
  expect both_days(ours) == ["Ref: Greta Hoffmann", "Ref: Jonas Weber"]
}

test "a choice for Thursday still counts if another tab has finished Tuesday" {
  (ours, theirs) = (open_tab("/"), open_tab("/"))
  show(ours, "Thursday 12:00 · Net Profit")
  ours.click("Change")
  finish_days(theirs, 1)
  choose_referee(ours, "Callum Reid")
  expect date(ours) == "Week 1, Thursday" and in_heading(theirs) == "Referee: Callum Reid"
}

test "the dialog fits a small phone, with Cancel and any objection in view" {
  set_time_limit(120s)
  tab = open_tab("/")
  tab.resize(340, 500)
  tab.click("Pick Zainab Musa for Priya")
  appoint(tab, "Zainab Musa")
  for part in ["dialog", "dialog .alert", "dialog footer"] {
    box = tab.bounding_box(css(part))
    expect 0.0 <= box.x <= 340.0 - box.width and 0.0 <= box.y <= 500.0 - box.height
  }

  expect not tab.overflows_horizontally(css("dialog"))
}

test "on a small phone, a long name and its mark don't run into the next match" {
  set_time_limit(120s)
  tab = open_tab("/")
  tab.resize(340, 700)
  show(tab, "Thursday 12:15 · Service Desk")
  appoint(tab, "Thandi Dlamini")
  show(tab, "Thursday 13:00 · Out of Office")
  click_all(tab, ["Thandi Dlamini is missing", "Matches"])
  marked = tab.bounding_box(css("article:has(.badge)"))
  expect marked.y + marked.height
    < tab.bounding_box(css("[aria-label='Dig Data v Out of Office']")).y
}

const hugo_is_out = "Hugo Lambert has dropped out, so this match needs another referee."

// Block Chain have a full side, for the match that Hugo was to referee.
fn full_side_without_hugo() -> BrowserTab {
  tab = open_tab("/")
  tick(tab, "Today 12:30 · Spike Tickets", "Hugo Lambert")
  tick(tab, "Today 11:45 · Block Chain", "Noor Aziz")
  click_all(tab, ["Pick for me", "Wen Zhao said yes"])
  tab
}

test "a full side isn't ready until a referee who dropped out is replaced, or comes back" {
  said_yes = "Everyone has said yes. The team is 1 point stronger than usual."
  tab = full_side_without_hugo()
  expect banner(tab) == "Needs a referee: {said_yes}: {hugo_is_out}"
  expect tab.count(css(".ready, .progress > svg")) == 0
  tab.click("Copy lineup")
  expect (tab.copied() else "").contains("Libero: Wen Zhao (5), for Noor Aziz")

  appoint(tab, "Adaeze Obi")
  expect banner(tab) == "Ready to play: {said_yes}"
  expect tab.count(css(".ready, .progress > svg")) == 2
  tab.click("Undo")
  expect banner(tab).starts_with("Needs a referee:")
  tick(tab, "Today 12:30 · Spike Tickets", "Hugo Lambert")
  show(tab, "Today 11:45 · Block Chain")
  expect banner(tab) == "Ready to play: {said_yes}"
}

test "Matches says that a full side needs a referee too, and the day can still be finished" {
  tab = full_side_without_hugo()
  tab.click("Matches")
  expect tab.texts(css("[aria-label='Block Chain v Set Theory'] button small"))
    == ["Needs a referee", "Nobody is missing"]
  expect tab.count(css("article .success")) == 0
  finish_days(tab, 1)
  expect date(tab) == "Week 1, Thursday"
}

test "every other banner for that match keeps its headline, and says who has dropped out" {
  tab = open_tab("/")
  tick(tab, "Today 12:30 · Spike Tickets", "Hugo Lambert")
  expect not banner(tab).contains("referee")
  show(tab, "Today 11:45 · Set Theory")
  expect banner(tab).starts_with("Nobody is missing:") and banner(tab).ends_with(hugo_is_out)
  tab.click("Zainab Musa is missing")
  expect banner(tab).starts_with("1 place to fill:") and banner(tab).ends_with(hugo_is_out)
  tab.click("Pick for me")
  expect banner(tab).starts_with("Waiting for 1 answer:") and banner(tab).ends_with(hugo_is_out)
  tick(tab, "Today 11:45 · Block Chain", "Noor Aziz")
  for name in ["Wen Zhao", "Tariq Hussain"] { tab.click("{name} said no to standing in for Noor") }
  expect banner(tab).starts_with("No full team is possible:") and banner(tab).ends_with(hugo_is_out)
}

test "a notice names the match that a dropout was to referee" {
  tab = open_tab("/")
  tick(tab, "Today 12:30 · Spike Tickets", "Hugo Lambert")
  expect notices(tab)
    == ["Hugo Lambert has dropped out, and was to referee Block Chain v Set Theory."]
}

test "one notice names both the team that loses a substitute and the match that loses a referee" {
  tab = open_tab("/")
  show(tab, "Today 11:45 · Block Chain")
  appoint(tab, "Tariq Hussain")
  tick(tab, "Today 12:30 · Net Profit", "Omar Haddad")
  tab.click("Pick Tariq Hussain for Omar")
  tick(tab, "Today 13:15 · Service Desk", "Tariq Hussain")
  expect notices(tab) == [
    "Tariq Hussain has dropped out, and is no longer standing in for Net Profit. Tariq was also to referee Block Chain v Set Theory.",
  ]
}
