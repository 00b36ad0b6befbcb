import json
import test_tabs { BrowserTab, TabStorageArea, css, open_blank_tab, open_tab }
import ../rules/saved { SavedAsk, SavedReferee, SavedRefusal }
import ../reading { date, figures, offered, on_card, saved_text }
import ../steps { click_all, in_settings, put_save }

with test_tabs

fn warns_of_a_loss(tab: BrowserTab) -> Bool { tab.screen().contains("couldn't be brought back") }

test "picks, a yes, a refusal and the order of answers all last through a reload" {
  tab = open_tab("/")
  tab.click("Ravi Menon said no to standing in for Tomás")
  for name in ["Maya Goldberg", "Nadia Karim"] {
    click_all(tab, ["Pick {name} for Tomás", "{name} said yes", "Release {name}"])
  }

  tab.click("Pick Amara Diallo for Priya")
  tab.click("Amara Diallo said yes")
  tab.click("Pick Aisha Rahman for Ingrid")
  tab.reload()
  expect on_card(tab, "Priya", ".substitute :is(b, .badge)") == ["Amara Diallo", "Playing"]
  expect on_card(tab, "Ingrid", ".substitute :is(b, .badge)")
    == ["Aisha Rahman", "Waiting for an answer"]
  expect offered(tab, "Tomás") == "Maya Nadia Keiko Elena"
}

test "a save from the first release is carried over, and doesn't come back afterwards" {
  tab = open_blank_tab()
  tab.store(
    :local,
    "week",
    `{"absences":[{"fixture_id":3,"regular":"Priya Nair","substitute":"Amara Diallo"}]}`,
  )
  tab.visit("/")
  tab.click("Amara Diallo said yes")
  tab.reload()
  expect on_card(tab, "Priya", ".badge") == ["Playing"] and tab.count(css(".vacancy")) == 1

  in_settings(tab, ["Start over…", "Start over"])
  tab.reload()
  expect tab.texts(css(".player.vacant b")) == ["Tomás", "Ingrid", "Priya"]
}

test "a save from before there were seasons opens on the first Tuesday, with nothing lost" {
  tab = open_tab("/")
  tab.store(
    each(TabStorageArea.unsent, :local),
    "week",
    """
      \{"limits":\{"rating":40,"appearances":4},"absences":[
      \{"fixture_id":3,"regular":"Tomás Ferreira","is_confirmed":false},
      \{"fixture_id":3,"regular":"Priya Nair","substitute":"Amara Diallo","is_confirmed":true}],
      "refusals":[\{"fixture_id":3,"name":"Keiko Sato"}],
      "asked_today":["Maya Goldberg","Nadia Karim","Keiko Sato","Amara Diallo"]}
      """,
  )
  tab.reload()
  expect date(tab) == "Week 1, Tuesday" and not warns_of_a_loss(tab)
  expect figures(tab) == ["30", "36", "40"]
  expect on_card(tab, "Priya", ".substitute :is(small, .badge)")
    == ["2 of 4 appearances, with this one", "Playing"]
  expect offered(tab, "Tomás") == "Ravi Hana Maya Nadia Elena Jack"
  expect on_card(tab, "Tomás", "small")[..4]
    == ["Asked 26 days ago", "Asked 7 days ago", "Asked today", "Asked today"]
}

test "a save from before referees could be changed opens with the usual ones" {
  tab = open_tab("/")
  put_save(tab, """
    \{"stet_version":2,"calendar":\{"week":1,"today":"thursday","days_passed":2},
    "season":\{"is_first":true,"history":[]},"limits":\{"rating":38,"appearances":3},
    "absences":[\{"fixture_id":5,"regular":"Priya Nair","is_confirmed":false}],
    "refusals":[],"asks":[]}
    """)
  tab.reload()
  expect date(tab) == "Week 1, Thursday" and not warns_of_a_loss(tab)
  expect tab.texts(css(".referee, .player.vacant b")) == ["Referee: Jonas Weber", "Priya"]
}

test "the page still opens if what it saved is damaged" {
  tab = open_tab("/")
  put_save(tab, each("not json", `{"limits":{"rating":-1}}`))
  tab.store(:session, "sheet", "99")
  tab.reload()
  expect tab.texts(css(".player.vacant b")) == ["Tomás", "Ingrid", "Priya"]
}

test "the captain is told if a saved yes can't be brought back" {
  tab = open_tab("/")
  click_all(tab, ["Pick Amara Diallo for Priya", "Amara Diallo said yes"])
  put_save(tab, saved_text(tab).map(it => it.replace("Diallo", "Dialo")))
  tab.reload()
  expect on_card(tab, "Priya", ".badge").is_empty()
  expect warns_of_a_loss(tab)
}

test "a saved pick of someone who has dropped out opens vacant, with a warning" {
  pick = `{"fixture_id":3,"regular":"Priya Nair","substitute":"Ravi Menon","is_confirmed":true}`
  dropout = `{"fixture_id":1,"regular":"Ravi Menon"}`
  absences = each([pick, dropout], [dropout, pick]).join(",")
  tab = open_tab("/")
  put_save(tab, "\{\"absences\":[{absences}]}")
  tab.reload()
  expect tab.texts(css(".player.vacant b")) == ["Priya"] and warns_of_a_loss(tab)
}

// It has one of everything that's saved.
const whole_save = json.encode(Saved {
  absences: [Absence { fixture_id: 3, regular: "Priya Nair", substitute: "Amara Diallo" }],
  refusals: [SavedRefusal { fixture_id: 5, name: "Ravi Menon" }],
  asks: [SavedAsk { name: "Nadia Karim", day: 0 }],
  referees: [SavedReferee { fixture_id: 1, name: "Wen Zhao" }],
})

test "whatever part of a save is lost, the page says so until the next change" {
  set_time_limit(120s)
  (part, damaged) = each(
    ("]}", ""),
    ("38", "61"),
    (`"appearances":3`, `"appearances":1`),
    (`"fixture_id":3`, `"fixture_id":99`),
    ("Priya Nair", "A Stranger"),
    ("Amara Diallo", "A Stranger"),
    ("Amara Diallo", "Greta Hoffmann"),
    ("Ravi Menon", "A Stranger"),
    ("Nadia Karim", "A Stranger"),
    ("Wen Zhao", "A Stranger"),
    ("Wen Zhao", "Theo Marsh"),
  )
  area = each(TabStorageArea.unsent, :local)
  tab = open_tab("/")
  tab.store(area, "week", whole_save)
  expect figures(tab)[0] == "36" and not warns_of_a_loss(tab)

  tab.store(area, "week", whole_save.replace(part, damaged))
  expect warns_of_a_loss(tab)
  tab.click("Lucy Tran is missing")
  expect not warns_of_a_loss(tab)
}

test "a captain can finish even if the browser can't save" {
  tab = open_tab("/")
  tab.set_storage_full(true)
  tab.click("Pick Amara Diallo for Priya")
  tab.click("Pick Aisha Rahman for Ingrid")
  expect figures(tab)[0] == "30"
}

test "work that couldn't be saved isn't mistaken for another tab's, and is saved once there's room" {
  tab = open_tab("/")
  tab.click("Pick Amara Diallo for Priya")
  tab.set_storage_full(true)
  click_all(tab, ["Pick Aisha Rahman for Ingrid", "Pick Ravi Menon for Tomás", "Undo"])

  tab.set_storage_full(false)
  tab.click("Pick Nadia Karim for Tomás")
  tab.reload()
  expect tab.texts(css(".player.borrowed b")) == ["Nadia", "Aisha", "Amara"]
}
