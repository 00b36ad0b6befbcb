import test_tabs { BrowserTab, css, open_tab }
import ../reading { offered, on_card }

with test_tabs

fn with_nadia_picked() -> BrowserTab {
  tab = open_tab("/")
  tab.click("Pick Nadia Karim for Tomás")
  tab
}

fn release_and_reload(tab: BrowserTab) {
  tab.click("Release Nadia Karim")
  tab.reload()
}

test "copying someone's message puts them last in turn, even after they're released" {
  tab = with_nadia_picked()
  tab.click("Copy message to Nadia Karim")
  release_and_reload(tab)
  expect offered(tab, "Tomás") == "Ravi Maya Nadia Keiko Elena Jack"
  expect on_card(tab, "Tomás", "small")[2] == "Asked today"
}

test "someone who is picked and released without a message hasn't been asked" {
  tab = with_nadia_picked()
  release_and_reload(tab)
  expect offered(tab, "Tomás") == "Nadia Ravi Maya Keiko Elena Jack"
  expect on_card(tab, "Tomás", "small")[0] == "Never asked"
}

test "Undo takes back the turn that a copy cost, and keeps the pick" {
  tab = with_nadia_picked()
  for label in ["Copy message to Nadia Karim", "Undo"] { tab.click(label) }
  expect on_card(tab, "Tomás", ".badge") == ["Waiting for an answer"]
  release_and_reload(tab)
  expect on_card(tab, "Tomás", "small")[0] == "Never asked"
}
