import test_tabs { css, open_tab }
import ../reading { figures }
import ../steps { show }

with test_tabs

test "a first visit shows a team that has lost three players, an hour before its match" {
  tab = open_tab("/")
  expect tab.texts(css("h1")) == ["Net Profit v Spike Tickets"]
  expect tab.texts(css(".facts li")) == [
    "Starts in 60 minutes",
    "Today, 12:30–13:10",
    "Foundry gym",
    "Referee: Greta Hoffmann Change",
  ]
  expect tab.texts(css(".player .shirt")) == ["6", "5", "7", "7", "5", "6"]
  expect tab.texts(css(".player.vacant b")) == ["Tomás", "Ingrid", "Priya"]
  expect figures(tab) == ["19", "36", "38"]
}

test "each team has a sheet for each match" {
  tab = open_tab("/")
  show(tab, "Thursday 12:00 · Block Chain")
  tab.reload()
  expect tab.texts(css("h1")) == ["Block Chain v Net Profit"]
  expect tab.count(css(".player.vacant")) == 0
  expect figures(tab) == ["37", "37", "38"]
}
