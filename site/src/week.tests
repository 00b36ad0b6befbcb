import test_tabs { css, open_tab }
import ./reading { figures, offered }

with test_tabs

test "Undo takes back a refusal and the turn it cost, and shows the sheet it was on" {
  tab = open_tab("/")
  tab.click("Amara Diallo said no to standing in for Priya")
  tab.click("Pick for me")
  tab.type("Your team and match", "Thursday 12:00 · Block Chain")
  tab.click("Undo")
  expect offered(tab, "Priya") == "Ravi Luis Owen Zainab"
  tab.click("Undo")
  expect offered(tab, "Priya") == "Amara Ravi Luis Owen Zainab" and tab.is_disabled("Undo")
}

test "Undo can't erase what another tab did" {
  (ours, theirs) = (open_tab("/"), open_tab("/"))
  ours.click("Pick Amara Diallo for Priya")
  theirs.click("Pick Aisha Rahman for Ingrid")
  expect ours.is_disabled("Undo") and figures(ours)[0] == "30"
}

test "the page still opens if what it saved is damaged" {
  tab = open_tab("/")
  tab.store(:local, "week", each("not json", `{"limits":{"rating":-1}}`))
  tab.store(:session, "sheet", "99")
  tab.reload()
  expect tab.texts(css(".player.vacant b")) == ["Tomás", "Ingrid", "Priya"]
}

test "a captain can finish even if the browser can't save" {
  tab = open_tab("/")
  tab.set_storage_full(true)
  tab.click("Pick Amara Diallo for Priya")
  tab.click("Pick Aisha Rahman for Ingrid")
  expect figures(tab)[0] == "30"
}

test "the captain is told when a change takes someone off the screen" {
  tab = open_tab("/")
  tab.click("Ravi Menon said no to standing in for Priya")
  expect tab.is_visible("Ravi Menon is off the lists for this match only.")
  tab.click("Pick Amara Diallo for Priya")
  tab.click("Priya Nair is missing")
  expect tab.is_visible("Amara Diallo is no longer needed, and has been released.")
}
