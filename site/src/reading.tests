// Ways to read the page back, for the page tests to share. steps.tests fills it in.
import test_tabs { BrowserTab, css, wait }

// The team's rating, its usual rating and the cap.
pub fn figures(tab: BrowserTab) -> List<Text> { tab.texts(css("[aria-label='Team sheet'] dd")) }

// The texts that match a selector, on the card of the missing player who has that first name.
pub fn on_card(tab: BrowserTab, regular: Str, selector: Str) -> List<Text> {
  tab.texts(css("[aria-label^='In place of {regular}'] {selector}"))
}

// The first names of those who are offered in place of a player.
pub fn offered(tab: BrowserTab, regular: Str) -> Text {
  on_card(tab, regular, ".candidate b").map(name => name.cut(' ').0).join(" ")
}

pub fn banner(tab: BrowserTab) -> Text { tab.texts(css(".progress h2, .progress p")).join(": ") }

// Each toast's text, without the button that dismisses it.
pub fn notices(tab: BrowserTab) -> List<Text> {
  tab.texts(css(".toast")).map(it => it.replace(" ×", ""))
}

pub fn date(tab: BrowserTab) -> Text { tab.texts(css(".today p")).join("") }

// All that History says, a line at a time.
pub fn read_history(tab: BrowserTab) -> List<Text> {
  tab.click("History")
  tab.texts(css(".finished :is(h2, h3, li, p)"))
}

// Someone's appearances and when they were last asked, as the roster gives them.
pub fn on_roster(tab: BrowserTab, name: Str) -> Text {
  tab.click("Roster")
  tab.type(css("input[type=search]"), name)
  wait(1s)
  tab.texts(css("tbody td:nth-last-child(-n + 2)")).join(", ")
}

// The save, as the JSON that the browser keeps.
pub fn saved_text(tab: BrowserTab) -> Text? { tab.stored(:unsent, "week") }

// What a captain is told when another tab has got in first.
pub const try_again =
  "That wasn't done, because the week had just changed. Check it, and try again."
