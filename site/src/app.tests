import test_tabs { css, open_tab }
import ./reading { date, figures, offered, on_card }
import ./steps { click_all, finish_days, show, tick, tick_all }

with test_tabs

test "a first visit shows a team that has lost three players, an hour before its match" {
  tab = open_tab("/")
  expect tab.texts(css("h1")) == ["Net Profit v Spike Tickets"]
  expect tab.texts(css(".facts li")) == [
    "Starts in 60 minutes",
    "Today, 12:30–13:10",
    "Foundry gym",
    "Referee: Greta Hoffmann Change",
  ]
  expect tab.texts(css(".player .shirt")) == ["6", "5", "7", "7", "5", "6"]
  expect tab.texts(css(".player.vacant b")) == ["Tomás", "Ingrid", "Priya"]
  expect figures(tab) == ["19", "36", "38"]
}

test "ticks change the team's rating, and last through a reload" {
  tab = open_tab("/")
  tab.click("Lucy Tran is missing")
  tab.click("Ingrid Solberg is missing")
  tab.reload()
  expect tab.texts(css(".player.vacant b")) == ["Tomás", "Lucy", "Priya"]
  expect figures(tab) == ["17", "36", "38"]
}

test "the bar is drawn to scale" {
  tab = open_tab("/")
  expect tab.attribute(css(".gauge span:nth-child(1)"), "style") == "width: 0%;"
  expect tab.attribute(css(".gauge span:nth-child(3)"), "style") == "width: 17.5%;"
  expect tab.attribute(css(".gauge .usual"), "style") == "left: 90%;"
  expect tab.attribute(css(".gauge .cap"), "style") == "left: 95%;"
}

test "each team has a sheet for each match" {
  tab = open_tab("/")
  show(tab, "Thursday 12:00 · Block Chain")
  tab.reload()
  expect tab.texts(css("h1")) == ["Block Chain v Net Profit"]
  expect tab.count(css(".player.vacant")) == 0
  expect figures(tab) == ["37", "37", "38"]
}

test "each vacancy lists its candidates by fit, and then by who was asked longest ago" {
  tab = open_tab("/")
  expect offered(tab, "Tomás") == "Nadia Ravi Maya Keiko Elena Jack"
  expect offered(tab, "Ingrid") == "Aisha Sam Nadia Luis Dmitri"
  expect offered(tab, "Priya") == "Amara Ravi Luis Owen Zainab"
  expect on_card(tab, "Priya", "h4") == ["Keeps the team level", "1 point off", "2 points off"]
  expect on_card(tab, "Priya", "ol:last-of-type .rating") == ["Rated 4", "Rated 8"]
  expect on_card(tab, "Tomás", "small")[..3]
    == ["Never asked", "Asked 26 days ago", "Asked 12 days ago"]
}

test "a pick narrows the other lists, and releasing it widens them again" {
  tab = open_tab("/")
  tab.click("Pick Dmitri Volkov for Ingrid")
  expect offered(tab, "Tomás") == "Keiko Nadia Ravi Maya" and offered(tab, "Priya") == "Owen"
  expect on_card(tab, "Priya", "h4") == ["2 points off"]
  expect on_card(tab, "Ingrid", "small") == ["3 of 3 appearances, with this one"]
  expect tab.texts(css(".player .shirt")) == ["6", "9", "7", "7", "5", "6"]
  expect figures(tab) == ["28", "36", "38"]

  tab.click("Release Dmitri Volkov")
  expect offered(tab, "Priya") == "Amara Ravi Luis Owen Zainab"
  expect on_card(tab, "Ingrid", "small").last() == "Asked 7 days ago"
}

test "a captain copies the message, and records a yes and then a change of mind" {
  tab = open_tab("/")
  tab.click("Pick Amara Diallo for Priya")
  tab.click("Copy message to Amara Diallo")
  expect tab.copied()
    == "Hi Amara, could you play setter for Net Profit? We play Spike Tickets today, 12:30–13:10, in the Foundry gym."
  expect on_card(tab, "Priya", ".badge") == ["Waiting for an answer"]
  tab.click("Amara Diallo said yes")
  tab.reload()
  expect on_card(tab, "Priya", ".badge") == ["Playing"]
  tab.click("Amara Diallo said no")
  expect offered(tab, "Priya") == "Ravi Luis Owen Zainab"
}

test "a refusal removes someone from this match alone" {
  tab = open_tab("/")
  tab.click("Nadia Karim said no to standing in for Tomás")
  expect offered(tab, "Tomás") == "Ravi Maya Keiko Elena Jack"
  expect offered(tab, "Ingrid") == "Aisha Sam Luis Dmitri"

  tick(tab, "Thursday 12:00 · Net Profit", "Tomás Ferreira")
  expect offered(tab, "Tomás") == "Nadia Callum Daniel Keiko Elena"
  expect on_card(tab, "Tomás", "small")[0] == "Asked today"
}

test "a double click doesn't refuse the next person too" {
  tab = open_tab("/")
  tab.double_click("Ravi Menon said no to standing in for Tomás")
  expect offered(tab, "Tomás") == "Nadia Maya Keiko Elena Jack"
}

test "a player stays ticked if their return would break the cap" {
  tab = open_tab("/")
  for pick in ["Jack Thornton for Tomás", "Sam Whitlock for Ingrid", "Owen Pryce for Priya"] {
    tab.click("Pick {pick}")
  }

  tab.click("Priya Nair is missing")
  expect tab.is_checked("Priya Nair is missing") and figures(tab)[0] == "38"
  expect tab.has_text(css(".toast"), "Net Profit would be over the cap, with a rating of 40.")
}

test "two captains in two tabs can't both have one person" {
  (ours, theirs) = (open_tab("/"), open_tab("/"))
  tick(theirs, "Today 12:30 · Spike Tickets", "Hugo Lambert")
  theirs.click("Pick Luis Ortega for Hugo")
  expect offered(ours, "Priya") == "Amara Ravi Owen Zainab"
}

test "every screen fits a small phone" {
  set_time_limit(120s)
  tab = open_tab("/")
  tab.resize(340, 700)
  for name in ["Matches", "Roster", "History", "Substitutes"] {
    tab.click(name)
    expect not tab.overflows_horizontally(css("html"))
  }
}

test "a whole team can be borrowed" {
  tab = open_tab("/")
  tick_all(tab, ["Kwame Boateng", "Lucy Tran", "Omar Haddad"])
  tab.click("Pick for me")
  expect Set.of(tab.texts(css(".player.borrowed b"))).size == 6
}

test "clicking at random doesn't break the page" {
  set_time_limit(300s)
  open_tab("/").run_random_steps(200)
}

const undo_limit = "You can undo this until the page is reloaded or another tab makes a change."

test "each dialog that ends a day or a season says how long Undo lasts, and fits a small phone" {
  set_time_limit(120s)
  (labels, accept) = each(
    (["Pick for me", "Finish today"], "Finish the day"),
    (["League settings", "New season…"], "Start new season"),
    (["League settings", "Start over…"], "Start over"),
  )
  tab = open_tab("/")
  tab.resize(320, 480)
  click_all(tab, labels)
  front = if accept == "Finish the day" { "dialog" } else { "dialog.confirm" }
  expect tab.has_text(css(front), undo_limit) and not tab.overflows_horizontally(css(front))

  tab.scroll_by(css(front), 0.0, 1000.0)
  for box in tab.bounding_boxes(css("{front} button")) {
    expect 0.0 <= box.x <= 320.0 - box.width and 0.0 <= box.y <= 480.0 - box.height
  }

  tab.click(accept)
  expect tab.count(css("dialog")) == 0
}

test "whichever buttons lead to moving the clock, the last comes with the warning about Undo" {
  set_time_limit(120s)
  tab = open_tab("/")
  finish_days(tab, 2)
  var seen: List<Text> = ["Cancel", "Undo"]
  loop {
    labels = tab.texts(css(":is(.tools, .today, dialog) button")).filter(it => not seen.has(it))
    if labels.is_empty() { break }
    seen += labels
    was_warned = tab.screen().contains(undo_limit)
    tab.click(labels[each(0..labels.size)])
    expect (date(tab) != "Week 2, Tuesday") == was_warned
    if not was_warned { continue }

    // Another tab that only looks doesn't end Undo.
    open_tab("/").click("History")
    tab.click("Undo")
    expect date(tab) == "Week 2, Tuesday"
  }
}
