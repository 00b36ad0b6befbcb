import test_tabs { css, open_tab }
import ../reading { offered, on_card }

with test_tabs

test "a card and the bar tell a substitute's rating from the missing player's" {
  tab = open_tab("/")
  tab.click("Pick Dmitri Volkov for Ingrid")
  expect on_card(tab, "Ingrid", "header > *") == ["Middle", "for Ingrid, rated 5"]
  expect on_card(tab, "Ingrid", ".rating") == ["Rated 9"]
  expect tab.attribute(css(".gauge .borrowed"), "style") == "width: 22.5%;"
}

test "a weak pick brings stronger people to the top" {
  tab = open_tab("/")
  tab.click("Pick Owen Pryce for Priya")
  expect offered(tab, "Tomás") == "Elena Nadia Ravi Jack Maya Keiko"
  expect on_card(tab, "Tomás", ".balance")
    == ["Your picks put the team 2 points down, so a higher rating fits best."]
}
