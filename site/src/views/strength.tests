import test_tabs { css, open_tab }

with test_tabs

test "the bar is drawn to scale" {
  tab = open_tab("/")
  expect tab.attribute(css(".gauge span:nth-child(1)"), "style") == "width: 0%;"
  expect tab.attribute(css(".gauge span:nth-child(3)"), "style") == "width: 17.5%;"
  expect tab.attribute(css(".gauge .usual"), "style") == "left: 90%;"
  expect tab.attribute(css(".gauge .cap"), "style") == "left: 95%;"
}
