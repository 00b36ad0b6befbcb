// Tests of the page as a whole. Those of one view are beside it.
import test_tabs { css, open_tab }
import ./reading { date }
import ./steps { click_all, finish_days }

with test_tabs

test "every screen fits a small phone" {
  set_time_limit(120s)
  tab = open_tab("/")
  tab.resize(340, 700)
  for name in ["Matches", "Roster", "History", "Substitutes"] {
    tab.click(name)
    expect not tab.overflows_horizontally(css("html"))
  }
}

test "clicking at random doesn't break the page" {
  set_time_limit(300s)
  open_tab("/").run_random_steps(200)
}

const undo_limit = "You can undo this until the page is reloaded or another tab makes a change."

test "each dialog that ends a day or a season says how long Undo lasts, and fits a small phone" {
  set_time_limit(120s)
  (labels, accept) = each(
    (["Pick for me", "Finish today"], "Finish the day"),
    (["League settings", "New season…"], "Start new season"),
    (["League settings", "Start over…"], "Start over"),
  )
  tab = open_tab("/")
  tab.resize(320, 480)
  click_all(tab, labels)
  front = if accept == "Finish the day" { "dialog" } else { "dialog.confirm" }
  expect tab.has_text(css(front), undo_limit) and not tab.overflows_horizontally(css(front))

  tab.scroll_by(css(front), 0.0, 1000.0)
  for box in tab.bounding_boxes(css("{front} button")) {
    expect 0.0 <= box.x <= 320.0 - box.width and 0.0 <= box.y <= 480.0 - box.height
  }

  tab.click(accept)
  expect tab.count(css("dialog")) == 0
}

test "whichever buttons lead to moving the clock, the last comes with the warning about Undo" {
  set_time_limit(120s)
  tab = open_tab("/")
  finish_days(tab, 2)
  var seen: List<Text> = ["Cancel", "Undo"]
  loop {
    labels = tab.texts(css(":is(.tools, .today, dialog) button")).filter(it => not seen.has(it))
    if labels.is_empty() { break }
    seen += labels
    was_warned = tab.screen().contains(undo_limit)
    tab.click(labels[each(0..labels.size)])
    expect (date(tab) != "Week 2, Tuesday") == was_warned
    if not was_warned { continue }

    // Another tab that only looks doesn't end Undo.
    open_tab("/").click("History")
    tab.click("Undo")
    expect date(tab) == "Week 2, Tuesday"
  }
}
