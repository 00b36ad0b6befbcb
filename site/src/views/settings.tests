import test_tabs { css, open_tab }
import ../reading { date, figures, offered, on_card, on_roster, read_history, saved_text }
import ../steps {
  after_sam_plays, click_all, finish_days, in_settings, open_settings, set_cap, show,
}

with test_tabs

test "both caps change the lists" {
  tab = open_tab("/")
  set_cap(tab, "Appearance cap", "4")
  expect offered(tab, "Priya") == "Amara Ravi Hana Luis Owen Zainab"
  set_cap(tab, "Rating cap", "35")
  tab.reload()
  expect offered(tab, "Priya") == "Amara Ravi Hana Owen" and figures(tab)[2] == "35"
}

test "a blank or impossible cap isn't saved" {
  tab = open_tab("/")
  set_cap(tab, "Rating cap", each("", "61", "lots"))
  tab.click("Cancel")
  expect figures(tab)[2] == "38"
}

test "the captain is told which caps are possible" {
  (field, text, message) = each(
    ("Rating cap", "5", "Enter a whole number from 6 to 60."),
    ("Rating cap", "61", "Enter a whole number from 6 to 60."),
    ("Rating cap", "38.5", "Enter a whole number."),
    ("Rating cap", "", "This is required."),
    ("Appearance cap", "-1", "Enter a whole number from 0 to 99."),
    ("Appearance cap", "100", "Enter a whole number from 0 to 99."),
  )
  tab = open_tab("/")
  set_cap(tab, field, text)
  expect tab.texts(css("dialog .field-error")) == [message]
}

test "a cap can be set to either end of its range, after a mistake too" {
  (field, text) = each(
    ("Rating cap", "6"),
    ("Rating cap", "60"),
    ("Appearance cap", "0"),
    ("Appearance cap", "99"),
  )
  tab = open_tab("/")
  set_cap(tab, field, "100")
  tab.type(field, text)
  tab.click("Save")
  tab.reload()
  open_settings(tab)
  expect tab.value(field) == text
}

test "saving one cap doesn't undo another tab's change to the other" {
  (ours, theirs) = (open_tab("/"), open_tab("/"))
  open_settings(ours)
  ours.type("Appearance cap", "4")
  set_cap(theirs, "Rating cap", "35")
  ours.click("Save")
  expect ours.texts(css("dialog .field-error")) == ["This changed while you were editing."]
  ours.click("Save")
  expect offered(ours, "Priya") == "Amara Ravi Hana Owen" and figures(ours)[2] == "35"
}

test "if two tabs change the same cap, Save waits for a choice between them" {
  (choice, cap) = each(("Keep mine", "40"), ("Use theirs", "35"))
  (ours, theirs) = (open_tab("/"), open_tab("/"))
  open_settings(ours)
  ours.type("Rating cap", "40")
  set_cap(theirs, "Rating cap", "35")
  for _ in 0..3 {
    ours.click("Save")
    expect ours.count(css("dialog")) == 1
    for tab in [ours, theirs] { expect figures(tab)[2] == "35" }
  }

  click_all(ours, [choice, "Save"])
  expect ours.count(css("dialog")) == 0
  for tab in [ours, theirs] { expect figures(tab)[2] == cap }
}

test "a cap that an existing pick would break is refused, with the reason" {
  tab = open_tab("/")
  tab.click("Pick Sam Whitlock for Ingrid")
  set_cap(tab, "Appearance cap", "2")
  expect tab.has_text(
    css("dialog .alert"),
    "Sam Whitlock would be over the cap, with 3 appearances.",
  )
  tab.type("Appearance cap", "3")
  expect tab.count(css("dialog .alert")) == 0
}

test "starting over asks first, and can be undone" {
  tab = open_tab("/")
  tab.click("Pick for me")
  set_cap(tab, "Rating cap", "40")
  in_settings(tab, ["Start over…", "Start over"])
  expect figures(tab) == ["19", "36", "38"]
  tab.click("Undo")
  expect figures(tab) == ["36", "36", "40"]
}

test "nothing starts over unless the captain agrees" {
  tab = open_tab("/")
  tab.click("Pick for me")
  in_settings(tab, ["Start over…"])
  tab.click(css("dialog.confirm button", text: "Cancel"))
  expect tab.texts(css("dialog h2")) == ["League settings"]
  expect tab.texts(css(".player.borrowed b")) == ["Nadia", "Aisha", "Amara"]

  tab.click("Cancel")
  tab.reload()
  expect tab.texts(css(".player.borrowed b")) == ["Nadia", "Aisha", "Amara"]
  expect tab.is_disabled("Undo")
}

test "starting over warns that History goes too, and puts the clock back" {
  tab = after_sam_plays()
  in_settings(tab, ["Start over…"])
  expect tab.has_text(css("dialog.confirm"), "History goes too")
  tab.click("Start over")
  expect date(tab) == "Week 1, Tuesday" and figures(tab) == ["19", "36", "38"]
  expect read_history(tab).is_empty()
    and on_roster(tab, "Sam Whitlock") == "2 of 3, Asked 5 days ago"
}

test "a new season clears past appearances, keeps picks and turns, and can be undone" {
  tab = after_sam_plays()
  tab.click("Ingrid Solberg is missing")
  set_cap(tab, "Appearance cap", "2")
  show(tab, "Thursday 12:45 · Spike Tickets")
  click_all(tab, ["Hugo Lambert is missing", "Pick Ravi Menon for Hugo"])
  last_season = read_history(tab)

  in_settings(tab, ["New season…", "Start new season"])
  expect date(tab) == "Week 1, Tuesday" and read_history(tab).is_empty()
  expect on_roster(tab, "Sam Whitlock") == "0 of 2, Asked 7 days ago"
  expect on_roster(tab, "Hana Kobayashi") == "0 of 2, Asked 14 days ago"
  tab.click("Substitutes")
  expect on_card(tab, "Hugo", ".substitute :is(b, small)")
    == ["Ravi Menon", "1 of 2 appearances, with this one"]
  show(tab, "Today 12:30 · Net Profit")
  expect offered(tab, "Ingrid") == "Aisha Sam Nadia Luis"
  expect on_card(tab, "Ingrid", "small")[1] == "Asked 7 days ago"

  tab.click("Undo")
  expect date(tab) == "Week 2, Tuesday" and read_history(tab) == last_season
  expect on_roster(tab, "Sam Whitlock") == "3 of 2, Asked 7 days ago"
}

test "a new season keeps the weekday, and lasts through a reload" {
  tab = open_tab("/")
  finish_days(tab, 3)
  in_settings(tab, ["New season…", "Start new season"])
  tab.reload()
  expect date(tab) == "Week 1, Thursday" and tab.texts(css("h1")) == ["Net Profit v Block Chain"]
  finish_days(tab, 1)
  expect date(tab) == "Week 2, Tuesday"
  expect read_history(tab) == ["Week 1, Thursday", "Nobody was missing."]
  expect on_roster(tab, "Hana Kobayashi") == "0 of 3, Asked 21 days ago"
}

test "a new season isn't started unless the captain agrees" {
  tab = after_sam_plays()
  before = saved_text(tab)
  in_settings(tab, ["New season…"])
  tab.click(css("dialog.confirm button", text: "Cancel"))
  expect saved_text(tab) == before and tab.is_visible("New season…")
}
