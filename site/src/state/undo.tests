import test_tabs { open_tab }
import ../reading { offered }
import ../steps { show }

with test_tabs

test "Undo takes back a refusal and the turn it cost, and shows the sheet it was on" {
  tab = open_tab("/")
  tab.click("Amara Diallo said no to standing in for Priya")
  tab.click("Pick for me")
  show(tab, "Thursday 12:00 · Block Chain")
  tab.click("Undo")
  expect offered(tab, "Priya") == "Ravi Luis Owen Zainab"
  tab.click("Undo")
  expect offered(tab, "Priya") == "Amara Ravi Luis Owen Zainab" and tab.is_disabled("Undo")
}
