// Ways to read the page back and to fill it in, which the page tests share.
import test_tabs { BrowserTab, css, open_tab, wait }

// The team's rating, its usual rating and the cap.
pub fn figures(tab: BrowserTab) -> List<Text> { tab.texts(css("[aria-label='Team sheet'] dd")) }

// The texts that match a selector, on the card of the missing player who has that first name.
pub fn on_card(tab: BrowserTab, regular: Str, selector: Str) -> List<Text> {
  tab.texts(css("[aria-label^='In place of {regular}'] {selector}"))
}

// The first names of those who are offered in place of a player.
pub fn offered(tab: BrowserTab, regular: Str) -> Text {
  on_card(tab, regular, ".candidate b").map(name => name.cut(' ').0).join(" ")
}

pub fn banner(tab: BrowserTab) -> Text { tab.texts(css(".progress h2, .progress p")).join(": ") }

pub fn tick(tab: BrowserTab, sheet: Str, regular: Str) {
  tab.type("Your team and match", sheet)
  tab.click("{regular} is missing")
}

// Each toast's text, without the button that dismisses it.
pub fn notices(tab: BrowserTab) -> List<Text> {
  tab.texts(css(".toast")).map(it => it.replace(" ×", ""))
}

pub fn set_cap(tab: BrowserTab, field: Str, text: Str) {
  tab.click(css("button[aria-label='League settings']"))
  tab.type(field, text)
  tab.click("Save")
}

// Presses these in League settings.
pub fn in_settings(tab: BrowserTab, labels: [Str]) {
  tab.click(css("button[aria-label='League settings']"))
  for label in labels { tab.click(label) }
}

pub fn date(tab: BrowserTab) -> Text { tab.texts(css(".today p")).join("") }

// All that History says, a line at a time.
pub fn read_history(tab: BrowserTab) -> List<Text> {
  tab.click("History")
  tab.texts(css(".finished :is(h2, h3, li, p)"))
}

// Someone's appearances and when they were last asked, as the roster gives them.
pub fn on_roster(tab: BrowserTab, name: Str) -> Text {
  tab.click("Roster")
  tab.type(css("input[type=search]"), name)
  wait(1s)
  tab.texts(css("tbody td:nth-last-child(-n + 2)")).join(", ")
}

pub fn finish_days(tab: BrowserTab, count: Int) {
  for _ in 0..count {
    for label in ["Finish today", "Finish the day"] { tab.click(label) }
  }
}

// Sam has then used his third appearance, and it's the second Tuesday.
pub fn after_sam_plays() -> BrowserTab {
  tab = open_tab("/")
  for label in ["Pick Sam Whitlock for Ingrid", "Sam Whitlock said yes"] { tab.click(label) }
  finish_days(tab, 2)
  tab
}
