import test_tabs { BrowserTab, css, open_tab }
import ../reading { banner, date, figures, offered, on_card }
import ../steps { appoint, click_all, finish_days, set_cap, show, tick, tick_all }

with test_tabs

test "the banner follows a team from three vacancies to a full side" {
  tab = open_tab("/")
  expect banner(tab).starts_with("3 places to fill: 19 points left under the cap.")
  tab.click("Pick Dmitri Volkov for Ingrid")
  expect banner(tab).starts_with("2 places to fill: 10 points left under the cap.")
  tab.click("Pick for me")
  expect tab.texts(css(".player.borrowed b")) == ["Keiko", "Dmitri", "Owen"]
  expect banner(tab).starts_with("Waiting for 3 answers: The team is 1 point stronger than usual.")
  for name in ["Keiko Sato", "Dmitri Volkov"] { tab.click("{name} said yes") }
  expect banner(tab).starts_with("Waiting for 1 answer:")
  tab.click("Owen Pryce said yes")
  expect banner(tab).starts_with("Ready to play:") and figures(tab) == ["37", "36", "38"]

  tab.click("Ingrid Solberg is missing")
  expect banner(tab).ends_with("The team is 3 points weaker than usual.")
  tick_all(tab, ["Tomás Ferreira", "Priya Nair"])
  expect banner(tab).starts_with("Nobody is missing:")
}

// Block Chain's usual rating is 37.
fn block_chain_without_three() -> BrowserTab {
  tab = open_tab("/")
  show(tab, "Thursday 12:00 · Block Chain")
  tick_all(tab, ["Maya Goldberg", "Dmitri Volkov", "Noor Aziz"])
  tab
}

// The substitutes in the order of their cards, and then the team's rating.
fn pick_for_me(tab: BrowserTab) -> List<Text> {
  tab.click("Pick for me")
  tab.texts(css(".substitute b")) + figures(tab)[..1]
}

test "Pick for me passes over the top of a list to keep the team level" {
  expect pick_for_me(block_chain_without_three())
    == ["Jack Thornton", "Nadia Karim", "Theo Marsh", "37"]
}

test "Pick for me comes as near as the cap allows" {
  tab = block_chain_without_three()
  set_cap(tab, "Rating cap", "36")
  expect pick_for_me(tab) == ["Jack Thornton", "Daniel Mensah", "Theo Marsh", "36"]
}

test "Pick for me keeps a pick that has been made, and makes up for it" {
  tab = block_chain_without_three()
  tab.click("Pick Elena Petrova for Maya")
  expect pick_for_me(tab) == ["Elena Petrova", "Nadia Karim", "Keiko Sato", "37"]
}

test "Pick for me takes the top of each list if that keeps the team level" {
  expect pick_for_me(open_tab("/")) == ["Nadia Karim", "Aisha Rahman", "Amara Diallo", "36"]
}

test "a whole team can be borrowed" {
  tab = open_tab("/")
  tick_all(tab, ["Kwame Boateng", "Lucy Tran", "Omar Haddad"])
  tab.click("Pick for me")
  expect Set.of(tab.texts(css(".player.borrowed b"))).size == 6
}

test "a refusal that leaves no room under the cap is explained" {
  tab = open_tab("/")
  tab.click("Pick Dmitri Volkov for Ingrid")
  tab.click("Owen Pryce said no to standing in for Priya")
  expect banner(tab).starts_with(
    "No full team is possible: The lowest-rated full team would total 39, and the cap is 38."
  )
  expect offered(tab, "Tomás") == "" and not tab.is_visible("Pick for me")
  tab.click("Release Dmitri Volkov")
  expect offered(tab, "Ingrid") == "Aisha Sam Nadia Luis"
}

test "a stuck team is told to release a substitute only if it has one" {
  tab = open_tab("/")
  click_all(tab, ["Pick Dmitri Volkov for Ingrid", "Owen Pryce said no to standing in for Priya"])
  expect banner(tab).ends_with("Try releasing a substitute, or see below for who is ruled out.")
  for regular in ["Tomás", "Priya"] {
    expect on_card(tab, regular, ".nobody") == ["Nobody to offer."]
  }

  tab.click("Release Dmitri Volkov")
  set_cap(tab, "Rating cap", "30")
  expect banner(tab)
    == "No full team is possible: The lowest-rated full team would total 35, and the cap is 30. See below for who is ruled out."
}

test "running out of people is explained" {
  tab = open_tab("/")
  for name in ["Amara Diallo", "Ravi Menon", "Zainab Musa"] {
    tab.click("{name} said no to standing in for Priya")
  }

  tab.click("Jack Thornton said no to standing in for Tomás")
  for name in ["Aisha Rahman", "Sam Whitlock", "Nadia Karim", "Dmitri Volkov"] {
    tab.click("{name} said no to standing in for Ingrid")
  }

  expect offered(tab, "Ingrid") == "Luis" and offered(tab, "Priya") == "Owen"
  tab.click("Owen Pryce said no to standing in for Priya")
  expect banner(tab).contains("Too few people are available")

  tick(tab, "Today 12:30 · Spike Tickets", "Hugo Lambert")
  tab.click("Pick Luis Ortega for Hugo")
  show(tab, "Today 12:30 · Net Profit")
  expect banner(tab).contains("Nobody who is available plays middle.")
}

test "a team that's ready has a lineup to copy" {
  tab = open_tab("/")
  tick_all(tab, ["Tomás Ferreira", "Ingrid Solberg"])
  tab.click("Pick Luis Ortega for Priya")
  expect not tab.is_visible("Copy lineup")
  tab.click("Luis Ortega said yes")
  tab.click("Copy lineup")
  expect tab.copied() == """
    Net Profit v Spike Tickets, Today 12:30
    Outside: Tomás Ferreira (6)
    Middle: Ingrid Solberg (5)
    Opposite: Kwame Boateng (7)
    Outside: Lucy Tran (7)
    Libero: Omar Haddad (5)
    Setter: Luis Ortega (7), for Priya Nair
    Team rating: 37
    """
}

const hugo_is_out = "Hugo Lambert has dropped out, so this match needs another referee."

// Block Chain have a full side, for the match that Hugo was to referee.
fn full_side_without_hugo() -> BrowserTab {
  tab = open_tab("/")
  tick(tab, "Today 12:30 · Spike Tickets", "Hugo Lambert")
  tick(tab, "Today 11:45 · Block Chain", "Noor Aziz")
  click_all(tab, ["Pick for me", "Wen Zhao said yes"])
  tab
}

test "a full side isn't ready until a referee who dropped out is replaced, or comes back" {
  said_yes = "Everyone has said yes. The team is 1 point stronger than usual."
  tab = full_side_without_hugo()
  expect banner(tab) == "Needs a referee: {said_yes}: {hugo_is_out}"
  expect tab.count(css(".ready, .progress > svg")) == 0
  tab.click("Copy lineup")
  expect (tab.copied() else "").contains("Libero: Wen Zhao (5), for Noor Aziz")

  appoint(tab, "Adaeze Obi")
  expect banner(tab) == "Ready to play: {said_yes}"
  expect tab.count(css(".ready, .progress > svg")) == 2
  tab.click("Undo")
  expect banner(tab).starts_with("Needs a referee:")
  tick(tab, "Today 12:30 · Spike Tickets", "Hugo Lambert")
  show(tab, "Today 11:45 · Block Chain")
  expect banner(tab) == "Ready to play: {said_yes}"
}

test "Matches says that a full side needs a referee too, and the day can still be finished" {
  tab = full_side_without_hugo()
  tab.click("Matches")
  expect tab.texts(css("[aria-label='Block Chain v Set Theory'] button small"))
    == ["Needs a referee", "Nobody is missing"]
  expect tab.count(css("article .success")) == 0
  finish_days(tab, 1)
  expect date(tab) == "Week 1, Thursday"
}

test "every other banner for that match keeps its headline, and says who has dropped out" {
  tab = open_tab("/")
  tick(tab, "Today 12:30 · Spike Tickets", "Hugo Lambert")
  expect not banner(tab).contains("referee")
  show(tab, "Today 11:45 · Set Theory")
  expect banner(tab).starts_with("Nobody is missing:") and banner(tab).ends_with(hugo_is_out)
  tab.click("Zainab Musa is missing")
  expect banner(tab).starts_with("1 place to fill:") and banner(tab).ends_with(hugo_is_out)
  tab.click("Pick for me")
  expect banner(tab).starts_with("Waiting for 1 answer:") and banner(tab).ends_with(hugo_is_out)
  tick(tab, "Today 11:45 · Block Chain", "Noor Aziz")
  for name in ["Wen Zhao", "Tariq Hussain"] { tab.click("{name} said no to standing in for Noor") }
  expect banner(tab).starts_with("No full team is possible:") and banner(tab).ends_with(hugo_is_out)
}
