import test_tabs { css, open_tab }
import ./reading { on_card }

with test_tabs

test "pointing at a pick strikes out those whom it would rule out" {
  tab = open_tab("/")
  tab.hover("Pick Dmitri Volkov for Ingrid")
  expect on_card(tab, "Tomás", ".would-go b") == ["Elena Petrova", "Jack Thornton"]
  expect on_card(tab, "Priya", ".candidate:not(.would-go) b") == ["Owen Pryce"]
  expect on_card(tab, "Ingrid", ".would-go").is_empty()
  tab.hover(css("h1"))
  expect tab.count(css(".would-go")) == 0

  tab.focus("Pick Ravi Menon for Tomás")
  expect on_card(tab, "Priya", ".would-go b") == ["Ravi Menon"]
}

test "the preview ends with the pick, and the lists say why their order changed" {
  tab = open_tab("/")
  tab.hover("Pick Dmitri Volkov for Ingrid")
  tab.click("Pick Dmitri Volkov for Ingrid")
  expect on_card(tab, "Priya", ".balance")
    == ["Your picks put the team 4 points up, so a lower rating fits best."]
  tab.click("Release Dmitri Volkov")
  expect tab.count(css(".would-go, .balance")) == 0
}

test "nobody is still struck out after a visit to another screen" {
  tab = open_tab("/")
  tab.hover("Pick Dmitri Volkov for Ingrid")
  tab.press_in("Matches", "enter")
  tab.click("Substitutes")
  expect tab.count(css(".would-go")) == 0
}

test "however the button under the pointer goes, its preview goes too" {
  set_time_limit(120s)
  tab = open_tab("/")
  tab.hover("Pick Dmitri Volkov for Ingrid")
  expect tab.count(css(".would-go")) == 6

  (target, key, way_back) = each(
    ("Matches", "enter", "Substitutes"),
    ("Roster", "enter", "Substitutes"),
    ("Pick for me", "enter", "Undo"),
    ("Ingrid Solberg is missing", "space", "Undo"),
    ("Dmitri Volkov said no to standing in for Ingrid", "enter", "Undo"),
  )
  tab.press_in(target, key)
  tab.click(way_back)
  expect tab.is_visible("Pick Dmitri Volkov for Ingrid") and tab.count(css(".would-go")) == 0
}
