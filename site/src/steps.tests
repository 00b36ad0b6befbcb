// What a captain does on the page, for the page tests to share. reading.tests reads it back.
import test_tabs { BrowserTab, css, open_tab }

pub fn click_all(tab: BrowserTab, labels: [Str]) {
  for label in labels { tab.click(label) }
}

// Goes to a team's sheet, as in "Today 12:30 · Net Profit", from any screen.
pub fn show(tab: BrowserTab, sheet: Str) {
  tab.click("Substitutes")
  tab.type("Your team and match", sheet)
}

// Ticks these players on the sheet that's showing, or unticks those who are ticked.
pub fn tick_all(tab: BrowserTab, regulars: [Str]) {
  for regular in regulars { tab.click("{regular} is missing") }
}

pub fn tick(tab: BrowserTab, sheet: Str, regular: Str) {
  show(tab, sheet)
  tick_all(tab, [regular])
}

// Presses a name in the open choice of referees.
pub fn choose_referee(tab: BrowserTab, name: Str) { tab.click(css("dialog .person", text: name)) }

// Makes someone the referee of the match that's showing.
pub fn appoint(tab: BrowserTab, name: Str) {
  tab.click("Change")
  choose_referee(tab, name)
}

// The dialog has the same label as its button.
pub fn open_settings(tab: BrowserTab) { tab.click(css("button[aria-label='League settings']")) }

// Presses these in League settings.
pub fn in_settings(tab: BrowserTab, labels: [Str]) {
  open_settings(tab)
  click_all(tab, labels)
}

pub fn set_cap(tab: BrowserTab, field: Str, text: Str) {
  open_settings(tab)
  tab.type(field, text)
  tab.click("Save")
}

pub fn finish_days(tab: BrowserTab, count: Int) {
  for _ in 0..count { click_all(tab, ["Finish today", "Finish the day"]) }
}

// Replaces the save as another tab would. If it isn't heard, the page still shows the old one.
pub fn put_save(tab: BrowserTab, text: Text?, is_heard: Bool = true) {
  tab.store(:unsent, "week", text, is_heard: is_heard)
}

// Sam has then used his third appearance, and it's the second Tuesday.
pub fn after_sam_plays() -> BrowserTab {
  tab = open_tab("/")
  click_all(tab, ["Pick Sam Whitlock for Ingrid", "Sam Whitlock said yes"])
  finish_days(tab, 2)
  tab
}

// Net Profit are ready to play with Ravi, who also has a place on Thursday. Then he drops out of
// his own match today.
pub fn after_ravi_drops_out() -> BrowserTab {
  tab = open_tab("/")
  for (name, regular) in [
    ("Nadia Karim", "Tomás"), ("Aisha Rahman", "Ingrid"), ("Ravi Menon", "Priya"),
  ] {
    click_all(tab, ["Pick {name} for {regular}", "{name} said yes"])
  }

  tick(tab, "Thursday 12:45 · Spike Tickets", "Hugo Lambert")
  tab.click("Pick Ravi Menon for Hugo")
  tick(tab, "Today 11:45 · Block Chain", "Ravi Menon")
  tab
}
