import test_tabs { css, open_tab }
import ../reading { banner, figures, offered }

with test_tabs

test "the banner follows a team from three vacancies to a full side" {
  tab = open_tab("/")
  expect banner(tab).starts_with("3 places to fill: 19 points left under the cap.")
  tab.click("Pick Dmitri Volkov for Ingrid")
  expect banner(tab).starts_with("2 places to fill: 10 points left under the cap.")
  tab.click("Pick for me")
  expect tab.texts(css(".player.borrowed b")) == ["Keiko", "Dmitri", "Owen"]
  expect banner(tab).starts_with("Waiting for 3 answers: The team is 1 point stronger than usual.")
  for name in ["Keiko Sato", "Dmitri Volkov"] { tab.click("{name} said yes") }
  expect banner(tab).starts_with("Waiting for 1 answer:")
  tab.click("Owen Pryce said yes")
  expect banner(tab).starts_with("Ready to play:") and figures(tab) == ["37", "36", "38"]

  tab.click("Ingrid Solberg is missing")
  expect banner(tab).ends_with("The team is 3 points weaker than usual.")
  for name in ["Tomás Ferreira", "Priya Nair"] { tab.click("{name} is missing") }
  expect banner(tab).starts_with("Nobody is missing:")
}

test "a refusal that leaves no room under the cap is explained" {
  tab = open_tab("/")
  tab.click("Pick Dmitri Volkov for Ingrid")
  tab.click("Owen Pryce said no to standing in for Priya")
  expect banner(tab).starts_with(
    "No full team is possible: The lowest-rated full team would total 39, and the cap is 38."
  )
  expect offered(tab, "Tomás") == "" and not tab.is_visible("Pick for me")
  tab.click("Release Dmitri Volkov")
  expect offered(tab, "Ingrid") == "Aisha Sam Nadia Luis"
}

test "running out of people is explained" {
  tab = open_tab("/")
  for name in ["Amara Diallo", "Ravi Menon", "Zainab Musa"] {
    tab.click("{name} said no to standing in for Priya")
  }

  tab.click("Jack Thornton said no to standing in for Tomás")
  for name in ["Aisha Rahman", "Sam Whitlock", "Nadia Karim", "Dmitri Volkov"] {
    tab.click("{name} said no to standing in for Ingrid")
  }

  expect offered(tab, "Ingrid") == "Luis" and offered(tab, "Priya") == "Owen"
  tab.click("Owen Pryce said no to standing in for Priya")
  expect banner(tab).contains("Too few people are available")

  tab.type("Your team and match", "Today 12:30 · Spike Tickets")
  tab.click("Hugo Lambert is missing")
  tab.click("Pick Luis Ortega for Hugo")
  tab.type("Your team and match", "Today 12:30 · Net Profit")
  expect banner(tab).contains("Nobody who is available plays middle.")
}

test "a team that's ready has a lineup to copy" {
  tab = open_tab("/")
  for name in ["Tomás Ferreira", "Ingrid Solberg"] { tab.click("{name} is missing") }
  tab.click("Pick Luis Ortega for Priya")
  expect not tab.is_visible("Copy lineup")
  tab.click("Luis Ortega said yes")
  tab.click("Copy lineup")
  expect tab.copied() == """
    Net Profit v Spike Tickets, Today 12:30
    Outside: Tomás Ferreira (6)
    Middle: Ingrid Solberg (5)
    Opposite: Kwame Boateng (7)
    Outside: Lucy Tran (7)
    Libero: Omar Haddad (5)
    Setter: Luis Ortega (7), for Priya Nair
    Team rating: 37
    """
}
