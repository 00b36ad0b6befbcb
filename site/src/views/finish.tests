import test_tabs { BrowserTab, css, open_tab }
import ../reading {
  banner, date, figures, offered, on_card, on_roster, read_history, saved_text, try_again,
}
import ../steps { after_sam_plays, click_all, finish_days, set_cap, show, tick_all }

with test_tabs

// Aisha is still waiting.
fn with_two_yeses() -> BrowserTab {
  tab = open_tab("/")
  click_all(tab, ["Pick for me", "Amara Diallo said yes", "Nadia Karim said yes"])
  tab
}

fn listed(tab: BrowserTab) -> List<Text> { tab.texts(css("dialog li b")) }
fn ticked(tab: BrowserTab) -> List<Text> { tab.texts(css("dialog li:has(:checked) b")) }

test "finishing a day keeps the appearances of those who played, and Undo takes it all back" {
  tab = with_two_yeses()
  tab.click("Finish today")
  expect listed(tab) == ["Nadia Karim", "Aisha Rahman", "Amara Diallo"]
  expect ticked(tab) == ["Nadia Karim", "Amara Diallo"] and tab.count(css("dialog .alert")) == 0
  tab.click("Finish the day")
  expect date(tab) == "Week 1, Thursday" and tab.texts(css("h1")) == ["Net Profit v Block Chain"]
  expect tab.is_visible("Starts in 30 minutes")
  expect on_roster(tab, "Nadia Karim") == "1 of 3, Asked 2 days ago"
  expect on_roster(tab, "Amara Diallo") == "2 of 3, Asked 2 days ago"
  expect on_roster(tab, "Aisha Rahman") == "0 of 3, Asked 37 days ago"
  expect read_history(tab) == [
    "Week 1, Tuesday",
    "Net Profit v Spike Tickets",
    "Nadia Karim for Tomás Ferreira",
    "Ingrid Solberg's place stayed empty",
    "Amara Diallo for Priya Nair",
    "Rating on court 31, usually 36",
  ]

  tab.click("Undo")
  expect date(tab) == "Week 1, Tuesday" and read_history(tab).is_empty()
  tab.click("Substitutes")
  expect tab.texts(css(".substitute :is(b, .badge)")).join(", ")
    == "Nadia Karim, Playing, Aisha Rahman, Waiting for an answer, Amara Diallo, Playing"
}

test "a week later nobody is missing, and it's other people's turn" {
  tab = with_two_yeses()
  finish_days(tab, 2)
  tab.reload()
  expect date(tab) == "Week 2, Tuesday" and banner(tab).starts_with("Nobody is missing:")
  expect read_history(tab)[..3] == ["Week 1, Thursday", "Nobody was missing.", "Week 1, Tuesday"]

  tab.click("Substitutes")
  tick_all(tab, ["Tomás Ferreira", "Ingrid Solberg", "Priya Nair"])
  tab.click("Pick for me")
  expect tab.texts(css(".substitute b")) == ["Maya Goldberg", "Aisha Rahman", "Ravi Menon"]
  expect figures(tab)[0] == "36"
}

test "playing without a yes counts as one, and not playing costs no turn" {
  tab = with_two_yeses()
  tab.click("Finish today")
  click_all(tab, [
    "Nadia Karim played for Tomás",
    "Aisha Rahman played for Ingrid",
    "Finish the day",
  ])
  expect on_roster(tab, "Nadia Karim") == "0 of 3, Asked 2 days ago"
  expect on_roster(tab, "Aisha Rahman") == "1 of 3, Asked 2 days ago"
  expect on_roster(tab, "Amara Diallo") == "2 of 3, Asked 2 days ago"
  expect read_history(tab)[2..] == [
    "Tomás Ferreira's place stayed empty",
    "Aisha Rahman for Ingrid Solberg",
    "Amara Diallo for Priya Nair",
    "Rating on court 30, usually 36",
  ]

  tab.click("Roster")
  for _ in 0..2 { tab.click(css("th button", text: "Last asked")) }
  expect tab.texts(css("tbody b"))[..3] == ["Aisha Rahman", "Nadia Karim", "Amara Diallo"]
}

test "refusals end with their match, and those who were asked on one day keep their order" {
  tab = open_tab("/")
  for name in ["Ravi Menon", "Nadia Karim", "Maya Goldberg"] {
    tab.click("{name} said no to standing in for Tomás")
  }

  tab.click("Finish today")
  expect listed(tab).is_empty()
  expect tab.texts(css("dialog .alert")) == ["Teams with vacancies: Net Profit."]
  tab.click("Finish the day")
  finish_days(tab, 1)
  tab.click("Tomás Ferreira is missing")
  expect offered(tab, "Tomás") == "Ravi Nadia Maya Keiko Elena"
  expect on_card(tab, "Tomás", "small") == [7, 7, 7, 54, 28].map(days => "Asked {days} days ago")
}

test "the other day's ticks, picks and refusals stay, and its messages follow the clock" {
  tab = open_tab("/")
  show(tab, "Thursday 12:45 · Spike Tickets")
  click_all(tab, [
    "Hugo Lambert is missing",
    "Amara Diallo said no to standing in for Hugo",
    "Pick Ravi Menon for Hugo",
    "Copy message to Ravi Menon",
  ])
  expect (tab.copied() else "").contains("We play Set Theory on Thursday, 12:45")
  finish_days(tab, 1)
  expect on_card(tab, "Hugo", ".substitute :is(small, .badge)")
    == ["2 of 3 appearances, with this one", "Waiting for an answer"]
  expect on_roster(tab, "Ravi Menon") == "2 of 3, Asked 2 days ago"

  click_all(tab, ["Substitutes", "Copy message to Ravi Menon"])
  expect (tab.copied() else "").contains("We play Set Theory today, 12:45")
  expect on_roster(tab, "Ravi Menon") == "2 of 3, Asked today"
  click_all(tab, ["Substitutes", "Release Ravi Menon"])
  expect offered(tab, "Hugo").contains("Ravi") and not offered(tab, "Hugo").contains("Amara")
}

test "History counts towards the cap, but a lower cap doesn't judge it again" {
  tab = after_sam_plays()
  tab.click("Ingrid Solberg is missing")
  expect offered(tab, "Ingrid") == "Aisha Nadia Luis"
  expect on_card(tab, "Ingrid", "small")[1] == "Never asked"
  tab.click(css(".funnel .title", text: "No appearances left"))
  expect tab.texts(css("details[open] .person")) == ["Sam Whitlock", "Hana Kobayashi"]

  before = read_history(tab)
  set_cap(tab, "Appearance cap", "2")
  expect on_roster(tab, "Sam Whitlock") == "3 of 2, Asked 7 days ago"
  tab.reload()
  expect read_history(tab) == before and before.has("Sam Whitlock for Ingrid Solberg")
  expect tab.count(css(".alert")) == 0
}

test "two tabs can't both finish the day" {
  (first, second) = (open_tab("/"), open_tab("/"))
  for tab in [first, second] { tab.click("Finish today") }
  for tab in [first, second] { tab.click("Finish the day") }
  expect second.is_visible(try_again) and not first.is_visible(try_again)
  for tab in [first, second] {
    expect date(tab) == "Week 1, Thursday" and tab.texts(css("h1")) == ["Net Profit v Block Chain"]
    expect read_history(tab).count(it => it.starts_with("Week")) == 1
  }
}

test "any change by another tab stops the dialog, even one that's undone, and it can be tried again" {
  set_time_limit(120s)
  (ours, theirs) = (with_two_yeses(), open_tab("/"))
  ours.click("Finish today")
  theirs.click(each("Aisha Rahman said yes", "Release Amara Diallo", "Lucy Tran is missing"))
  if each(false, true) { theirs.click("Undo") }
  ours.click("Finish the day")
  expect ours.is_visible(try_again) and date(ours) == "Week 1, Tuesday"
  finish_days(ours, 1)
  expect date(theirs) == "Week 1, Thursday"
}

test "another tab that only looks doesn't stop the dialog" {
  ours = with_two_yeses()
  ours.click("Finish today")
  show(open_tab("/"), "Today 11:45 · Set Theory")
  ours.click("Finish the day")
  expect date(ours) == "Week 1, Thursday"
}

test "a long dialog, and the History that it makes, fit a small phone" {
  set_time_limit(120s)
  tab = open_tab("/")
  tab.resize(340, 500)
  tick_all(tab, ["Kwame Boateng", "Lucy Tran", "Omar Haddad"])
  click_all(tab, ["Pick for me", "Finish today"])
  box = tab.bounding_box(css("dialog"))
  expect box.x >= 0.0
    and box.x + box.width <= 340.0
    and box.y >= 0.0
    and box.y + box.height <= 500.0
  expect not tab.overflows_horizontally(css("dialog"))
  tab.click(css("dialog li:last-child input"))
  click_all(tab, ["Finish the day", "History"])
  expect tab.count(css(".finished li b")) == 1
  for part in ["html", ".finished"] { expect not tab.overflows_horizontally(css(part)) }
}

test "Cancel changes nothing, and forgets the boxes" {
  tab = with_two_yeses()
  before = saved_text(tab)
  click_all(tab, ["Finish today", "Aisha Rahman played for Ingrid", "Cancel", "Finish today"])
  expect saved_text(tab) == before and ticked(tab) == ["Nadia Karim", "Amara Diallo"]
}

test "the dialog has all of today's teams and no others, and leads back to the team from any screen" {
  tab = open_tab("/")
  tab.click("Pick Amara Diallo for Priya")
  for (sheet, regular, pick) in [
    ("Today 12:30 · Spike Tickets", "Jonas Weber", "Keiko Sato for Jonas"),
    ("Thursday 12:45 · Spike Tickets", "Hugo Lambert", "Ravi Menon for Hugo"),
    ("Today 11:45 · Set Theory", "Sam Whitlock", "Nadia Karim for Sam"),
  ] {
    show(tab, sheet)
    click_all(tab, ["{regular} is missing", "Pick {pick}"])
  }

  tab.click("Theo Marsh is missing")
  show(tab, "Thursday 13:00 · Dig Data")
  click_all(tab, ["Anika Bose is missing", "Roster", "Finish today"])
  expect tab.texts(css("dialog li div")) == [
    "Nadia Karim 11:45 · Set Theory · for Sam",
    "Amara Diallo 12:30 · Net Profit · for Priya",
    "Keiko Sato 12:30 · Spike Tickets · for Jonas",
  ]
  expect tab.texts(css("dialog .alert")) == ["Teams with vacancies: Set Theory, Net Profit."]
  tab.click("Finish the day")
  expect tab.texts(css("h1")) == ["Dig Data v Out of Office"]
}

test "Enter on a box does nothing, and Space ticks it" {
  tab = open_tab("/")
  tab.click("Pick for me")
  tab.press_in("Finish today", "enter")
  expect tab.is_focused("Nadia Karim played for Tomás")
  for _ in 0..2 { tab.press("enter") }
  expect date(tab) == "Week 1, Tuesday"
  expect listed(tab).size == 3 and ticked(tab).is_empty()

  tab.press("space")
  tab.press_in("Finish the day", "enter")
  expect read_history(tab)[2..] == [
    "Nadia Karim for Tomás Ferreira",
    "Ingrid Solberg's place stayed empty",
    "Priya Nair's place stayed empty",
    "Rating on court 25, usually 36",
  ]
}

test "whichever control has the keyboard, only pressing Finish the day changes the save" {
  set_time_limit(300s)
  tab = with_two_yeses()
  before = saved_text(tab)
  tab.click("Finish today")
  for _ in 0..each(0..tab.count(css("dialog :is(a, button, input, select, [tabindex])"))) {
    tab.press("tab")
  }

  is_on_the_button = tab.is_focused("Finish the day")
  key = each("enter", "space", "escape", "down")
  tab.press(key)
  expect (saved_text(tab) != before) == (is_on_the_button and key is "enter" | "space")
}
