import test_tabs { css, open_tab, wait }

with test_tabs

test "the roster counts today's picks and answers" {
  tab = open_tab("/")
  tab.click("Pick Ravi Menon for Priya")
  tab.click("Ravi Menon said yes")
  tab.click("Roster")
  tab.type(css("input[type=search]"), "ravi")
  wait(1s)
  expect tab.texts(css("tbody b")) == ["Ravi Menon"]
  expect tab.texts(css("tbody td"))[1..]
    == ["Block Chain", "Foundry", "Setter, Outside", "6", "2 of 3", "Asked today"]
}

test "the roster sorts by who was asked longest ago" {
  tab = open_tab("/")
  tab.click("Roster")
  tab.click(css("th button", text: "Last asked"))
  expect tab.texts(css("tbody td:last-child"))[7..10]
    == ["Never asked", "Asked 61 days ago", "Asked 56 days ago"]
}

// The roster sorts in the page's language, and the choice of referees by plain comparison.
test "the roster has its names in the order that referees are offered in" {
  tab = open_tab("/")
  tab.click("Roster")
  var names = tab.texts(css("tbody b"))
  for page in 2..=3 {
    tab.click("Page {page}")
    names += tab.texts(css("tbody b"))
  }

  expect names.size == 64 and names.is_sorted()
}
