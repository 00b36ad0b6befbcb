// Ways to read the page back, which the page tests share.
import test_tabs { BrowserTab, css }

// The team's rating, its usual rating and the cap.
pub fn figures(tab: BrowserTab) -> List<Text> { tab.texts(css("[aria-label='Team sheet'] dd")) }
