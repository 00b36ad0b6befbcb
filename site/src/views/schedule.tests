import test_tabs { css, open_tab }

with test_tabs

test "the calendar puts each match at its time, with how its teams stand" {
  tab = open_tab("/")
  tab.click("Matches")
  expect tab.texts(css("[aria-label='Today'] .gym:last-child b"))
    == ["Hard Drives", "Dig Data", "Service Desk", "Out of Office"]
  ours = "[aria-label='Net Profit v Spike Tickets']"
  expect tab.texts(css("{ours} small"))
    == ["12:30–13:10", "3 places to fill", "Nobody is missing", "Ref: Greta Hoffmann"]
  expect (tab.attribute(css(ours), "style") else "").starts_with("top: 40%; min-height: 26.66")
}

test "choosing a team opens its sheet for that match" {
  tab = open_tab("/")
  tab.click("Matches")
  tab.click(css("[aria-label='Thursday'] b", text: "Set Theory"))
  expect tab.texts(css("h1")) == ["Set Theory v Spike Tickets"]
}
