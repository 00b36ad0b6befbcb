// Tests of the page as a whole. Those of one view are beside it.
import test_tabs { BrowserTab, css, open_tab }
import ./reading { banner, date, figures, offered, on_card, read_history }
import ./steps { click_all, finish_days }

with test_tabs

// A list as README.md gives it, with each person's rating.
fn rated_list(tab: BrowserTab, regular: Str) -> Text {
  (names, ratings) = (on_card(tab, regular, ".candidate b"), on_card(tab, regular, ".rating"))
  List
    .filled_by(names.size, at => "{names[at].cut(' ').0} ({ratings[at].replace("Rated ", "")})")
    .join(", ")
}

test "the example in README.md runs as shown" {
  tab = open_tab("/")
  expect date(tab) == "Week 1, Tuesday" and figures(tab) == ["19", "36", "38"]
  expect ["Tomás", "Ingrid", "Priya"].map(it => rated_list(tab, it)) == [
    "Nadia (6), Ravi (6), Maya (6), Keiko (5), Elena (8), Jack (10)",
    "Aisha (5), Sam (5), Nadia (6), Luis (7), Dmitri (9)",
    "Amara (6), Ravi (6), Luis (7), Owen (4), Zainab (8)",
  ]

  tab.hover("Pick Dmitri Volkov for Ingrid")
  expect tab.count(css(".would-go")) == 6
  tab.click("Pick Dmitri Volkov for Ingrid")
  expect offered(tab, "Tomás") == "Keiko Nadia Ravi Maya" and offered(tab, "Priya") == "Owen"
  tab.click("Pick for me")
  expect figures(tab)[0] == "37"
  for name in ["Keiko Sato", "Dmitri Volkov", "Owen Pryce"] {
    click_all(tab, ["Copy message to {name}", "{name} said yes"])
  }

  expect banner(tab).starts_with("Ready to play:")
  finish_days(tab, 1)
  expect date(tab) == "Week 1, Thursday"
  expect read_history(tab)[2..] == [
    "Keiko Sato for Tomás Ferreira",
    "Dmitri Volkov for Ingrid Solberg",
    "Owen Pryce for Priya Nair",
    "Rating on court 37, usually 36",
  ]
}

test "every screen fits a small phone" {
  set_time_limit(120s)
  tab = open_tab("/")
  tab.resize(340, 700)
  for name in ["Matches", "Roster", "History", "Substitutes"] {
    tab.click(name)
    expect not tab.overflows_horizontally(css("html"))
  }
}

test "clicking at random doesn't break the page" {
  set_time_limit(300s)
  open_tab("/").run_random_steps(200)
}

const undo_limit = "You can undo this until the page is reloaded or another tab makes a change."

test "each dialog that ends a day or a season says how long Undo lasts, and fits a small phone" {
  set_time_limit(120s)
  (labels, accept) = each(
    (["Pick for me", "Finish today"], "Finish the day"),
    (["League settings", "New season…"], "Start new season"),
    (["League settings", "Start over…"], "Start over"),
  )
  tab = open_tab("/")
  tab.resize(320, 480)
  click_all(tab, labels)
  front = if accept == "Finish the day" { "dialog" } else { "dialog.confirm" }
  expect tab.has_text(css(front), undo_limit) and not tab.overflows_horizontally(css(front))

  tab.scroll_by(css(front), 0.0, 1000.0)
  for box in tab.bounding_boxes(css("{front} button")) {
    expect 0.0 <= box.x <= 320.0 - box.width and 0.0 <= box.y <= 480.0 - box.height
  }

  tab.click(accept)
  expect tab.count(css("dialog")) == 0
}

test "whichever buttons lead to moving the clock, the last comes with the warning about Undo" {
  set_time_limit(120s)
  tab = open_tab("/")
  finish_days(tab, 2)
  var seen: List<Text> = ["Cancel", "Undo"]
  loop {
    labels = tab.texts(css(":is(.tools, .today, dialog) button")).filter(it => not seen.has(it))
    if labels.is_empty() { break }
    seen += labels
    was_warned = tab.screen().contains(undo_limit)
    tab.click(labels[each(0..labels.size)])
    expect (date(tab) != "Week 2, Tuesday") == was_warned
    if not was_warned { continue }

    // Another tab that only looks doesn't end Undo.
    open_tab("/").click("History")
    tab.click("Undo")
    expect date(tab) == "Week 2, Tuesday"
  }
}
