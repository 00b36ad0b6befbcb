// The tests of the two dialogs' guards are in views/finish.tests and views/referee.tests.
import json
import test_tabs { BrowserTab, css, open_tab }
import ../reading { figures, offered, on_card, saved_text, try_again }
import ../rules/click { saved_after }
import ../rules/plan { Place }
import ../rules/saved { Saved }
import ../sample/fixtures { lunch_league }
import ../steps { appoint, click_all, finish_days, in_settings, put_save, set_cap, tick }

with test_tabs

// Puts another browser's save in this one's storage, as one that the tab hasn't heard of yet.
fn slip_in(tab: BrowserTab, other: BrowserTab) { put_save(tab, saved_text(other), is_heard: false) }

test "two captains in two tabs can't both have one person" {
  (ours, theirs) = (open_tab("/"), open_tab("/"))
  tick(theirs, "Today 12:30 · Spike Tickets", "Hugo Lambert")
  theirs.click("Pick Luis Ortega for Hugo")
  expect offered(ours, "Priya") == "Amara Ravi Owen Zainab"
}

test "Undo can't erase what another tab did" {
  (ours, theirs) = (open_tab("/"), open_tab("/"))
  ours.click("Pick Amara Diallo for Priya")
  theirs.click("Pick Aisha Rahman for Ingrid")
  expect ours.is_disabled("Undo") and figures(ours)[0] == "30"
}

test "a click that crosses with another tab's is refused, and keeps that tab's work" {
  tab = open_tab("/")
  tab.click("Pick Amara Diallo for Priya")

  // The other tab has given that seat to Ravi, and this one hasn't heard yet.
  other = open_tab("/", browser: "other")
  other.click("Pick Ravi Menon for Priya")
  slip_in(tab, other)

  tab.click(
    each(
      "Copy message to Amara Diallo",
      "Amara Diallo said yes",
      "Release Amara Diallo",
      "Pick Ravi Menon for Tomás",
      "Ravi Menon said no to standing in for Tomás",
    )
  )
  expect tab.is_visible(try_again)
  expect saved_text(tab) == saved_text(other) and tab.copied() is none
}

test "Undo keeps a yes that another tab has only just saved" {
  (tab, other) = (open_tab("/"), open_tab("/", browser: "other"))
  tab.click("Pick Aisha Rahman for Ingrid")
  click_all(other, ["Pick Amara Diallo for Priya", "Amara Diallo said yes"])
  slip_in(tab, other)
  tab.click("Undo")
  expect on_card(tab, "Priya", ".badge") == ["Playing"]
}

test "saving one cap keeps the other, which another tab has only just saved" {
  (tab, other) = (open_tab("/"), open_tab("/", browser: "other"))
  set_cap(other, "Rating cap", "35")
  slip_in(tab, other)
  set_cap(tab, "Appearance cap", "4")
  expect figures(tab)[2] == "35"

  // The form then stops once to show the new cap, as it does for any change by another tab.
  for _ in 0..2 { tab.click("Save") }
  expect offered(tab, "Priya") == "Amara Ravi Hana Owen" and figures(tab)[2] == "35"
}

// Every control that saves.
type Control =
  | click(Text)
  | cap(field: Text, text: Text)
  | referee(Text)
  | start_over
  | finish_day
  | start_season

fn use(tab: BrowserTab, control: Control) {
  match control {
    :click(label) => tab.click(label)
    :cap(field, text) => set_cap(tab, field, text)
    :referee(name) => appoint(tab, name)
    :finish_day => finish_days(tab, 1)
    :start_season => in_settings(tab, ["New season…", "Start new season"])
    :start_over => in_settings(tab, ["Start over…", "Start over"])
  }
}

const controls: List<Control> = [
  :click("Lucy Tran is missing"),
  :click("Priya Nair is missing"),
  :click("Pick Nadia Karim for Tomás"),
  :click("Sam Whitlock said no to standing in for Ingrid"),
  :click("Pick for me"),
  :click("Copy message to Amara Diallo"),
  :click("Amara Diallo said yes"),
  :click("Amara Diallo said no"),
  :click("Release Amara Diallo"),
  :click("Ravi Menon can play after all"),
  :click("Undo"),
  :cap("Rating cap", "35"),
  :cap("Appearance cap", "4"),
  :referee("Theo Marsh"),
  :start_over,
  :finish_day,
  :start_season,
]

test "no control writes over a save that its tab hasn't shown yet" {
  set_time_limit(120s)
  control = controls[each(0..controls.size)]
  tab = open_tab("/")
  tab.click("Ravi Menon said no to standing in for Tomás")
  tab.click(css(".funnel .title", text: "Said no to this match"))
  tab.click("Pick Amara Diallo for Priya")

  // The other tab's change gets in the way of none of these, so the desk would take any of them.
  ours = json.decode<Saved>(saved_text(tab) else "")
  theirs = json.encode(saved_after(lunch_league, ours, :drop_out(Place { sheet: 4, seat: 2 })))
  put_save(tab, theirs, is_heard: false)
  use(tab, control)

  expect saved_text(tab) == theirs
  expect tab.screen().contains("just changed") and tab.is_disabled("Undo")
  expect tab.is_checked("Kwame Boateng is missing")
}
