import test_tabs { css, open_tab }
import ./reading { figures }

with test_tabs

test "a first visit shows a team that has lost three players, an hour before its match" {
  tab = open_tab("/")
  expect tab.texts(css("h1")) == ["Net Profit v Spike Tickets"]
  expect tab.texts(css(".facts li"))
    == ["Starts in 60 minutes", "Today, 12:30–13:10", "Foundry gym", "Referee: Greta Hoffmann"]
  expect tab.texts(css(".player .shirt")) == ["6", "5", "7", "7", "5", "6"]
  expect tab.texts(css(".player.vacant b")) == ["Tomás", "Ingrid", "Priya"]
  expect figures(tab) == ["19", "36", "38"]
}

test "ticks change the team's rating, and last through a reload" {
  tab = open_tab("/")
  tab.click("Lucy Tran is missing")
  tab.click("Ingrid Solberg is missing")
  tab.reload()
  expect tab.texts(css(".player.vacant b")) == ["Tomás", "Lucy", "Priya"]
  expect figures(tab) == ["17", "36", "38"]
}

test "the bar is drawn to scale" {
  tab = open_tab("/")
  expect tab.attribute(css(".gauge span:nth-child(1)"), "style") == "width: 0%;"
  expect tab.attribute(css(".gauge span:nth-child(3)"), "style") == "width: 17.5%;"
  expect tab.attribute(css(".gauge .usual"), "style") == "left: 90%;"
  expect tab.attribute(css(".gauge .cap"), "style") == "left: 95%;"
}

test "each team has a sheet for each match" {
  tab = open_tab("/")
  tab.type("Your team and match", "Thursday 12:00 · Block Chain")
  tab.reload()
  expect tab.texts(css("h1")) == ["Block Chain v Net Profit"]
  expect tab.count(css(".player.vacant")) == 0
  expect figures(tab) == ["37", "37", "38"]
}
