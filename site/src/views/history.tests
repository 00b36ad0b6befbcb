import json
import test_tabs { BrowserTab, css, open_tab }
import ../rules/period { Day }
import ../rules/saved { Saved }
import ../rules/season { Gap, Season }
import ../reading { offered, on_card, on_roster, read_history }
import ../steps { put_save }

with test_tabs

fn played(week: Int, day: Day, team: Str, opponent: Str, gaps: [Gap]) -> FinishedSheet {
  FinishedSheet { week, day, team, opponent, gaps, rating: 31, usual_rating: 36 }
}

const nadia_for_lucy = Gap { regular: "Lucy Tran", substitute: "Nadia Karim" }

const three_days: List<FinishedSheet> = [
  played(1, :tuesday, "Block Chain", "Set Theory", []),
  played(1, :tuesday, "Set Theory", "Block Chain", [Gap { regular: "Theo Marsh" }]),
  played(1, :tuesday, "Net Profit", "Spike Tickets", [
    Gap { regular: "Ingrid Solberg", substitute: "Sam Whitlock" },
    nadia_for_lucy,
  ]),
  played(1, :thursday, "Net Profit", "Block Chain", []),
  played(2, :tuesday, "Net Profit", "Spike Tickets", [nadia_for_lucy]),
]

fn after_three_days() -> BrowserTab {
  tab = open_tab("/")
  put_save(tab, json.encode(Saved { season: Season { history: three_days } }))
  tab
}

test "History says so while no day has been finished" {
  tab = open_tab("/")
  expect read_history(tab).is_empty()
    and tab.is_visible("No day has been finished yet this season.")
}

test "History lists the finished days, newest first, and has nothing to edit" {
  tab = after_three_days()
  expect read_history(tab) == [
    "Week 2, Tuesday",
    "Net Profit v Spike Tickets",
    "Nadia Karim for Lucy Tran",
    "Rating on court 31, usually 36",
    "Week 1, Thursday",
    "Nobody was missing.",
    "Week 1, Tuesday",
    "Set Theory v Block Chain",
    "Theo Marsh's place stayed empty",
    "Rating on court 31, usually 36",
    "Net Profit v Spike Tickets",
    "Sam Whitlock for Ingrid Solberg",
    "Nadia Karim for Lucy Tran",
    "Rating on court 31, usually 36",
  ]
  expect tab.count(css("[role=tabpanel] :is(button, input, select, .empty)")) == 0
}

test "places in History count on the lists, the cards and the roster" {
  tab = after_three_days()
  tab.click("Ingrid Solberg is missing")
  expect offered(tab, "Ingrid") == "Aisha Nadia Luis"
  tab.click("Pick Nadia Karim for Ingrid")
  expect on_card(tab, "Ingrid", "small") == ["3 of 3 appearances, with this one"]
  expect on_roster(tab, "Sam Whitlock") == "3 of 3, Asked 5 days ago"
  expect on_roster(tab, "Lucy Tran") == "1 of 3, Asked 26 days ago"
}
