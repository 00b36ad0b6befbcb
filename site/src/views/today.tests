import json
import test_tabs { BrowserTab, css, open_tab }
import ../rules/calendar { Calendar }
import ../rules/saved { Saved, SavedAsk }
import ../reading { date, offered, on_card }
import ../steps { click_all, put_save, show }

with test_tabs

const saved_on_thursday = json.encode(Saved {
  calendar: Calendar { week: 3, today: :thursday, days_passed: 16 },
  asks: [SavedAsk { name: "Nadia Karim", day: 14 }],
})

fn on_thursday() -> BrowserTab {
  put_save(open_tab("/"), saved_on_thursday)
  open_tab("/")
}

test "a first visit is on the first Tuesday" { expect date(open_tab("/")) == "Week 1, Tuesday" }

test "a new tab opens on today's match, and only today's has a countdown" {
  tab = on_thursday()
  expect date(tab) == "Week 3, Thursday" and tab.texts(css("h1")) == ["Net Profit v Block Chain"]
  expect tab.texts(css(".facts li"))[..2] == ["Starts in 30 minutes", "Today, 12:00–12:40"]

  show(tab, "Tuesday 12:30 · Net Profit")
  tab.reload()
  expect tab.texts(css(".facts li"))[..2] == ["Tuesday, 12:30–13:10", "Foundry gym"]
}

test "today's matches come first in the chooser and on Matches" {
  tab = on_thursday()
  options = tab.texts(css("option"))
  expect options.size == 16 and options[0] == "Today 12:00 · Net Profit"
  expect options[7..9] == ["Today 13:00 · Out of Office", "Tuesday 11:45 · Block Chain"]

  tab.click("Matches")
  expect tab.texts(css(".days h2")) == ["Today", "Tuesday"]
  expect tab.texts(css("[aria-label='Today'] b"))[..2] == ["Net Profit", "Block Chain"]
}

test "a message and a lineup name the day as it stands" {
  (sheet, when, start) = each(
    ("Today 12:00 · Net Profit", "We play Block Chain today, 12:00", "Block Chain, Today 12:00"),
    ("Tuesday 12:30 · Net Profit", "Spike Tickets on Tuesday, 12:30", "Tickets, Tuesday 12:30"),
  )
  tab = on_thursday()
  show(tab, sheet)
  click_all(tab, [
    "Priya Nair is missing",
    "Pick Amara Diallo for Priya",
    "Copy message to Amara Diallo",
  ])

  expect (tab.copied() else "").contains(when)
  click_all(tab, ["Amara Diallo said yes", "Copy lineup"])
  expect (tab.copied() else "").contains(start)
}

test "a tab follows its team to the new day when another tab moves the clock" {
  tab = open_tab("/")
  show(tab, "Today 11:45 · Set Theory")
  put_save(tab, saved_on_thursday)
  expect tab.texts(css("h1")) == ["Set Theory v Spike Tickets"]
  expect tab.texts(css("option:checked")) == ["Today 12:45 · Set Theory"]
}

test "every ask is as old as the calendar makes it, until that person is asked again" {
  tab = on_thursday()
  tab.click("Tomás Ferreira is missing")
  expect offered(tab, "Tomás") == "Nadia Callum Daniel Keiko Elena"
  expect on_card(tab, "Tomás", "small")[..3]
    == ["Asked 2 days ago", "Never asked", "Asked 72 days ago"]

  // She's already last in turn.
  click_all(tab, [
    "Pick Nadia Karim for Tomás",
    "Copy message to Nadia Karim",
    "Release Nadia Karim",
  ])

  expect on_card(tab, "Tomás", "small")[0] == "Asked today"
}
