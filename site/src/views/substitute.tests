import random
import test_tabs { BrowserTab, css, open_tab }
import ../reading { offered, on_card, saved_text }
import ../steps { click_all }

with test_tabs

test "a captain copies the message, and records a yes and then a change of mind" {
  tab = open_tab("/")
  tab.click("Pick Amara Diallo for Priya")
  tab.click("Copy message to Amara Diallo")
  expect tab.copied()
    == "Hi Amara, could you play setter for Net Profit? We play Spike Tickets today, 12:30–13:10, in the Foundry gym."
  expect on_card(tab, "Priya", ".badge") == ["Waiting for an answer"]
  tab.click("Amara Diallo said yes")
  tab.reload()
  expect on_card(tab, "Priya", ".badge") == ["Playing"]
  tab.click("Amara Diallo said no")
  expect offered(tab, "Priya") == "Ravi Luis Owen Zainab"
}

fn with_nadia_picked() -> BrowserTab {
  tab = open_tab("/")
  tab.click("Pick Nadia Karim for Tomás")
  tab
}

fn release_and_reload(tab: BrowserTab) {
  tab.click("Release Nadia Karim")
  tab.reload()
}

test "copying someone's message puts them last in turn, even after they're released" {
  tab = with_nadia_picked()
  tab.click("Copy message to Nadia Karim")
  release_and_reload(tab)
  expect offered(tab, "Tomás") == "Ravi Maya Nadia Keiko Elena Jack"
  expect on_card(tab, "Tomás", "small")[2] == "Asked today"
}

test "someone who is picked and released without a message hasn't been asked" {
  tab = with_nadia_picked()
  release_and_reload(tab)
  expect offered(tab, "Tomás") == "Nadia Ravi Maya Keiko Elena Jack"
  expect on_card(tab, "Tomás", "small")[0] == "Never asked"
}

test "Undo takes back the turn that a copy cost, and keeps the pick" {
  tab = with_nadia_picked()
  click_all(tab, ["Copy message to Nadia Karim", "Undo"])
  expect on_card(tab, "Tomás", ".badge") == ["Waiting for an answer"]
  release_and_reload(tab)
  expect on_card(tab, "Tomás", "small")[0] == "Never asked"
}

test "copying the same message again adds no step to Undo" {
  tab = with_nadia_picked()
  click_all(tab, ["Copy message to Nadia Karim", "Copy message to Nadia Karim", "Undo"])
  release_and_reload(tab)
  expect on_card(tab, "Tomás", "small")[0] == "Never asked"
}

test "copying the lineup costs nobody a turn" {
  tab = open_tab("/")
  tab.click("Pick for me")
  for name in ["Amara Diallo", "Nadia Karim", "Aisha Rahman"] { tab.click("{name} said yes") }
  before = saved_text(tab)
  tab.click("Copy lineup")
  expect tab.copied() is not none and before is not none and saved_text(tab) == before
}

// They're equally suitable for Tomás's place, so only their turns order them. They start like this.
table Peer | full_name: Str {
  nadia    | "Nadia Karim"
  ravi     | "Ravi Menon"
  maya     | "Maya Goldberg"
}

// What happens between picking someone and having them back on the list.
type Dealing = nothing | message | yes | no

fn deal_with(tab: BrowserTab, name: Str, dealing: Dealing) {
  tab.click("Pick {name} for Tomás")
  if dealing is :message { tab.click("Copy message to {name}") }
  if dealing is :yes { tab.click("{name} said yes") }
  if dealing is :no {
    tab.click("{name} said no")
    tab.click(css(".funnel .title", text: "Said no to this match"))
    tab.click("{name} can play after all")
  } else {
    tab.click("Release {name}")
  }
}

test "whoever was last sent a message or answered is last in turn, and the rest keep their order" {
  set_time_limit(120s)
  pairs = Peer.all.flat_map(peer => Dealing.all.map(dealing => (peer, dealing)))
  var dealings = pairs + pairs + pairs, shuffler = random.new(each(1..=3))
  shuffler.shuffle(edit dealings)

  tab = open_tab("/")
  var in_turn: List<Peer> = Peer.all
  for (peer, dealing) in dealings {
    deal_with(tab, peer.full_name, dealing)
    if dealing is not :nothing { in_turn = in_turn.filter(it => it != peer) + [peer] }
    expect on_card(tab, "Tomás", "ol:first-of-type b") == in_turn.map(it => Text(it.full_name))
  }
}
