import json
import test_tabs { BrowserTab, TabStorageArea, css, open_blank_tab, open_tab }
import ./rules/plan { Place }
import ./rules/saved { SavedAsk, SavedReferee, SavedRefusal }
import ./reading { date, figures, offered, on_card, saved_text, try_again }
import ./steps { appoint, click_all, finish_days, in_settings, put_save, set_cap, show, tick }

with test_tabs

fn warns_of_a_loss(tab: BrowserTab) -> Bool { tab.screen().contains("couldn't be brought back") }

// Puts another browser's week in this one's storage, as a save that the tab hasn't heard of yet.
fn slip_in(tab: BrowserTab, other: BrowserTab) { put_save(tab, saved_text(other), is_heard: false) }

test "Undo takes back a refusal and the turn it cost, and shows the sheet it was on" {
  tab = open_tab("/")
  tab.click("Amara Diallo said no to standing in for Priya")
  tab.click("Pick for me")
  show(tab, "Thursday 12:00 · Block Chain")
  tab.click("Undo")
  expect offered(tab, "Priya") == "Ravi Luis Owen Zainab"
  tab.click("Undo")
  expect offered(tab, "Priya") == "Amara Ravi Luis Owen Zainab" and tab.is_disabled("Undo")
}

test "two captains in two tabs can't both have one person" {
  (ours, theirs) = (open_tab("/"), open_tab("/"))
  tick(theirs, "Today 12:30 · Spike Tickets", "Hugo Lambert")
  theirs.click("Pick Luis Ortega for Hugo")
  expect offered(ours, "Priya") == "Amara Ravi Owen Zainab"
}

test "Undo can't erase what another tab did" {
  (ours, theirs) = (open_tab("/"), open_tab("/"))
  ours.click("Pick Amara Diallo for Priya")
  theirs.click("Pick Aisha Rahman for Ingrid")
  expect ours.is_disabled("Undo") and figures(ours)[0] == "30"
}

test "a click that crosses with another tab's is refused, and keeps that tab's work" {
  tab = open_tab("/")
  tab.click("Pick Amara Diallo for Priya")

  // The other tab has given that seat to Ravi, and this one hasn't heard yet.
  other = open_tab("/", browser: "other")
  other.click("Pick Ravi Menon for Priya")
  slip_in(tab, other)

  tab.click(
    each(
      "Copy message to Amara Diallo",
      "Amara Diallo said yes",
      "Release Amara Diallo",
      "Pick Ravi Menon for Tomás",
      "Ravi Menon said no to standing in for Tomás",
    )
  )
  expect tab.is_visible(try_again)
  expect saved_text(tab) == saved_text(other) and tab.copied() is none
}

test "Undo keeps a yes that another tab has only just saved" {
  (tab, other) = (open_tab("/"), open_tab("/", browser: "other"))
  tab.click("Pick Aisha Rahman for Ingrid")
  click_all(other, ["Pick Amara Diallo for Priya", "Amara Diallo said yes"])
  slip_in(tab, other)
  tab.click("Undo")
  expect on_card(tab, "Priya", ".badge") == ["Playing"]
}

test "saving one cap keeps the other, which another tab has only just saved" {
  (tab, other) = (open_tab("/"), open_tab("/", browser: "other"))
  set_cap(other, "Rating cap", "35")
  slip_in(tab, other)
  set_cap(tab, "Appearance cap", "4")
  expect figures(tab)[2] == "35"

  // The form then stops once to show the new cap, as it does for any change by another tab.
  for _ in 0..2 { tab.click("Save") }
  expect offered(tab, "Priya") == "Amara Ravi Hana Owen" and figures(tab)[2] == "35"
}

// Every control that saves.
type Control =
  | click(Text)
  | cap(field: Text, text: Text)
  | referee(Text)
  | start_over
  | finish_day
  | start_season

fn use(tab: BrowserTab, control: Control) {
  match control {
    :click(label) => tab.click(label)
    :cap(field, text) => set_cap(tab, field, text)
    :referee(name) => appoint(tab, name)
    :finish_day => finish_days(tab, 1)
    :start_season => in_settings(tab, ["New season…", "Start new season"])
    :start_over => in_settings(tab, ["Start over…", "Start over"])
  }
}

const controls: List<Control> = [
  :click("Lucy Tran is missing"),
  :click("Priya Nair is missing"),
  :click("Pick Nadia Karim for Tomás"),
  :click("Sam Whitlock said no to standing in for Ingrid"),
  :click("Pick for me"),
  :click("Copy message to Amara Diallo"),
  :click("Amara Diallo said yes"),
  :click("Amara Diallo said no"),
  :click("Release Amara Diallo"),
  :click("Ravi Menon can play after all"),
  :click("Undo"),
  :cap("Rating cap", "35"),
  :cap("Appearance cap", "4"),
  :referee("Theo Marsh"),
  :start_over,
  :finish_day,
  :start_season,
]

test "no control saves over a week that its tab hasn't shown yet" {
  set_time_limit(120s)
  control = controls[each(0..controls.size)]
  tab = open_tab("/")
  tab.click("Ravi Menon said no to standing in for Tomás")
  tab.click(css(".funnel .title", text: "Said no to this match"))
  tab.click("Pick Amara Diallo for Priya")

  // The other tab's change gets in the way of none of these, so the desk would take any of them.
  ours = json.decode<Saved>(saved_text(tab) else "")
  theirs = json.encode(saved_after(lunch_league, ours, :drop_out(Place { sheet: 4, seat: 2 })))
  put_save(tab, theirs, is_heard: false)
  use(tab, control)

  expect saved_text(tab) == theirs
  expect tab.screen().contains("just changed") and tab.is_disabled("Undo")
  expect tab.is_checked("Kwame Boateng is missing")
}

test "picks, a yes, a refusal and the order of answers all last through a reload" {
  tab = open_tab("/")
  tab.click("Ravi Menon said no to standing in for Tomás")
  for name in ["Maya Goldberg", "Nadia Karim"] {
    click_all(tab, ["Pick {name} for Tomás", "{name} said yes", "Release {name}"])
  }

  tab.click("Pick Amara Diallo for Priya")
  tab.click("Amara Diallo said yes")
  tab.click("Pick Aisha Rahman for Ingrid")
  tab.reload()
  expect on_card(tab, "Priya", ".substitute :is(b, .badge)") == ["Amara Diallo", "Playing"]
  expect on_card(tab, "Ingrid", ".substitute :is(b, .badge)")
    == ["Aisha Rahman", "Waiting for an answer"]
  expect offered(tab, "Tomás") == "Maya Nadia Keiko Elena"
}

test "a week that the first release saved is carried over, and doesn't come back afterwards" {
  tab = open_blank_tab()
  tab.store(
    :local,
    "week",
    `{"absences":[{"fixture_id":3,"regular":"Priya Nair","substitute":"Amara Diallo"}]}`,
  )
  tab.visit("/")
  tab.click("Amara Diallo said yes")
  tab.reload()
  expect on_card(tab, "Priya", ".badge") == ["Playing"] and tab.count(css(".vacancy")) == 1

  use(tab, :start_over)
  tab.reload()
  expect tab.texts(css(".player.vacant b")) == ["Tomás", "Ingrid", "Priya"]
}

test "a week that was saved before there were seasons opens on the first Tuesday, with nothing lost" {
  tab = open_tab("/")
  tab.store(
    each(TabStorageArea.unsent, :local),
    "week",
    """
      \{"limits":\{"rating":40,"appearances":4},"absences":[
      \{"fixture_id":3,"regular":"Tomás Ferreira","is_confirmed":false},
      \{"fixture_id":3,"regular":"Priya Nair","substitute":"Amara Diallo","is_confirmed":true}],
      "refusals":[\{"fixture_id":3,"name":"Keiko Sato"}],
      "asked_today":["Maya Goldberg","Nadia Karim","Keiko Sato","Amara Diallo"]}
      """,
  )
  tab.reload()
  expect date(tab) == "Week 1, Tuesday" and not warns_of_a_loss(tab)
  expect figures(tab) == ["30", "36", "40"]
  expect on_card(tab, "Priya", ".substitute :is(small, .badge)")
    == ["2 of 4 appearances, with this one", "Playing"]
  expect offered(tab, "Tomás") == "Ravi Hana Maya Nadia Elena Jack"
  expect on_card(tab, "Tomás", "small")[..4]
    == ["Asked 26 days ago", "Asked 7 days ago", "Asked today", "Asked today"]
}

test "a week that was saved before referees could be changed opens with the usual ones" {
  tab = open_tab("/")
  put_save(tab, """
    \{"stet_version":2,"calendar":\{"week":1,"today":"thursday","days_passed":2},
    "season":\{"is_first":true,"history":[]},"limits":\{"rating":38,"appearances":3},
    "absences":[\{"fixture_id":5,"regular":"Priya Nair","is_confirmed":false}],
    "refusals":[],"asks":[]}
    """)
  tab.reload()
  expect date(tab) == "Week 1, Thursday" and not warns_of_a_loss(tab)
  expect tab.texts(css(".referee, .player.vacant b")) == ["Referee: Jonas Weber", "Priya"]
}

test "the page still opens if what it saved is damaged" {
  tab = open_tab("/")
  put_save(tab, each("not json", `{"limits":{"rating":-1}}`))
  tab.store(:session, "sheet", "99")
  tab.reload()
  expect tab.texts(css(".player.vacant b")) == ["Tomás", "Ingrid", "Priya"]
}

test "the captain is told if a saved yes can't be brought back" {
  tab = open_tab("/")
  click_all(tab, ["Pick Amara Diallo for Priya", "Amara Diallo said yes"])
  put_save(tab, saved_text(tab).map(it => it.replace("Diallo", "Dialo")))
  tab.reload()
  expect on_card(tab, "Priya", ".badge").is_empty()
  expect warns_of_a_loss(tab)
}

test "a saved pick of someone who has dropped out opens vacant, with a warning" {
  pick = `{"fixture_id":3,"regular":"Priya Nair","substitute":"Ravi Menon","is_confirmed":true}`
  dropout = `{"fixture_id":1,"regular":"Ravi Menon"}`
  absences = each([pick, dropout], [dropout, pick]).join(",")
  tab = open_tab("/")
  put_save(tab, "\{\"absences\":[{absences}]}")
  tab.reload()
  expect tab.texts(css(".player.vacant b")) == ["Priya"] and warns_of_a_loss(tab)
}

// It has one of everything that's saved.
const whole_week = json.encode(Saved {
  absences: [Absence { fixture_id: 3, regular: "Priya Nair", substitute: "Amara Diallo" }],
  refusals: [SavedRefusal { fixture_id: 5, name: "Ravi Menon" }],
  asks: [SavedAsk { name: "Nadia Karim", day: 0 }],
  referees: [SavedReferee { fixture_id: 1, name: "Wen Zhao" }],
})

test "whatever part of a saved week is lost, the page says so until the next change" {
  set_time_limit(120s)
  (part, damaged) = each(
    ("]}", ""),
    ("38", "61"),
    (`"appearances":3`, `"appearances":1`),
    (`"fixture_id":3`, `"fixture_id":99`),
    ("Priya Nair", "A Stranger"),
    ("Amara Diallo", "A Stranger"),
    ("Amara Diallo", "Greta Hoffmann"),
    ("Ravi Menon", "A Stranger"),
    ("Nadia Karim", "A Stranger"),
    ("Wen Zhao", "A Stranger"),
    ("Wen Zhao", "Theo Marsh"),
  )
  area = each(TabStorageArea.unsent, :local)
  tab = open_tab("/")
  tab.store(area, "week", whole_week)
  expect figures(tab)[0] == "36" and not warns_of_a_loss(tab)

  tab.store(area, "week", whole_week.replace(part, damaged))
  expect warns_of_a_loss(tab)
  tab.click("Lucy Tran is missing")
  expect not warns_of_a_loss(tab)
}

test "a captain can finish even if the browser can't save" {
  tab = open_tab("/")
  tab.set_storage_full(true)
  tab.click("Pick Amara Diallo for Priya")
  tab.click("Pick Aisha Rahman for Ingrid")
  expect figures(tab)[0] == "30"
}

test "work that couldn't be saved isn't mistaken for another tab's, and is saved once there's room" {
  tab = open_tab("/")
  tab.click("Pick Amara Diallo for Priya")
  tab.set_storage_full(true)
  click_all(tab, ["Pick Aisha Rahman for Ingrid", "Pick Ravi Menon for Tomás", "Undo"])

  tab.set_storage_full(false)
  tab.click("Pick Nadia Karim for Tomás")
  tab.reload()
  expect tab.texts(css(".player.borrowed b")) == ["Nadia", "Aisha", "Amara"]
}
