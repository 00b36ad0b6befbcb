import test_tabs { BrowserTab, css, open_tab }
import ../reading { figures, offered }

with test_tabs

fn set(tab: BrowserTab, field: Str, text: Str) {
  tab.click(css("button[aria-label='League settings']"))
  tab.type(field, text)
  tab.click("Save")
}

test "both caps change the lists" {
  tab = open_tab("/")
  set(tab, "Appearance cap", "4")
  expect offered(tab, "Priya") == "Amara Ravi Hana Luis Owen Zainab"
  set(tab, "Rating cap", "35")
  tab.reload()
  expect offered(tab, "Priya") == "Amara Ravi Hana Owen" and figures(tab)[2] == "35"
}

test "a blank or impossible cap isn't saved" {
  tab = open_tab("/")
  set(tab, "Rating cap", each("", "61", "lots"))
  tab.click("Cancel")
  expect figures(tab)[2] == "38"
}

test "a cap that an existing pick would break is refused, with the reason" {
  tab = open_tab("/")
  tab.click("Pick Sam Whitlock for Ingrid")
  set(tab, "Appearance cap", "2")
  expect tab.has_text(
    css("dialog .alert"),
    "Sam Whitlock would be over the cap, with 3 appearances.",
  )
  tab.type("Appearance cap", "3")
  expect tab.count(css("dialog .alert")) == 0
}

test "starting over asks first, and can be undone" {
  tab = open_tab("/")
  tab.click("Pick for me")
  set(tab, "Rating cap", "40")
  tab.click(css("button[aria-label='League settings']"))
  tab.click("Start over…")
  tab.click("Start over")
  expect figures(tab) == ["19", "36", "38"]
  tab.click("Undo")
  expect figures(tab) == ["36", "36", "40"]
}
