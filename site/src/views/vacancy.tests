import test_tabs { css, open_tab }
import ../reading { figures, offered, on_card }
import ../steps { tick }

with test_tabs

test "each vacancy lists its candidates by fit, and then by who was asked longest ago" {
  tab = open_tab("/")
  expect offered(tab, "Tomás") == "Nadia Ravi Maya Keiko Elena Jack"
  expect offered(tab, "Ingrid") == "Aisha Sam Nadia Luis Dmitri"
  expect offered(tab, "Priya") == "Amara Ravi Luis Owen Zainab"
  expect on_card(tab, "Priya", "h4") == ["Keeps the team level", "1 point off", "2 points off"]
  expect on_card(tab, "Priya", "ol:last-of-type .rating") == ["Rated 4", "Rated 8"]
  expect on_card(tab, "Tomás", "small")[..3]
    == ["Never asked", "Asked 26 days ago", "Asked 12 days ago"]
}

test "a pick narrows the other lists, and releasing it widens them again" {
  tab = open_tab("/")
  tab.click("Pick Dmitri Volkov for Ingrid")
  expect offered(tab, "Tomás") == "Keiko Nadia Ravi Maya" and offered(tab, "Priya") == "Owen"
  expect on_card(tab, "Priya", "h4") == ["2 points off"]
  expect on_card(tab, "Ingrid", "small") == ["3 of 3 appearances, with this one"]
  expect tab.texts(css(".player .shirt")) == ["6", "9", "7", "7", "5", "6"]
  expect figures(tab) == ["28", "36", "38"]

  tab.click("Release Dmitri Volkov")
  expect offered(tab, "Priya") == "Amara Ravi Luis Owen Zainab"
  expect on_card(tab, "Ingrid", "small").last() == "Asked 7 days ago"
}

test "a refusal removes someone from this match alone" {
  tab = open_tab("/")
  tab.click("Nadia Karim said no to standing in for Tomás")
  expect offered(tab, "Tomás") == "Ravi Maya Keiko Elena Jack"
  expect offered(tab, "Ingrid") == "Aisha Sam Luis Dmitri"

  tick(tab, "Thursday 12:00 · Net Profit", "Tomás Ferreira")
  expect offered(tab, "Tomás") == "Nadia Callum Daniel Keiko Elena"
  expect on_card(tab, "Tomás", "small")[0] == "Asked today"
}

test "a double click doesn't refuse the next person too" {
  tab = open_tab("/")
  tab.double_click("Ravi Menon said no to standing in for Tomás")
  expect offered(tab, "Tomás") == "Nadia Maya Keiko Elena Jack"
}

test "a card and the bar tell a substitute's rating from the missing player's" {
  tab = open_tab("/")
  tab.click("Pick Dmitri Volkov for Ingrid")
  expect on_card(tab, "Ingrid", "header > *") == ["Middle", "for Ingrid, rated 5"]
  expect on_card(tab, "Ingrid", ".rating") == ["Rated 9"]
  expect tab.attribute(css(".gauge .borrowed"), "style") == "width: 22.5%;"
}

test "a weak pick brings stronger people to the top" {
  tab = open_tab("/")
  tab.click("Pick Owen Pryce for Priya")
  expect offered(tab, "Tomás") == "Elena Nadia Ravi Jack Maya Keiko"
  expect on_card(tab, "Tomás", ".balance")
    == ["Your picks put the team 2 points down, so a higher rating fits best."]
}
