// Reads the evening's receipt. A part that isn't on the page comes back empty.
import test_tabs { BrowserTab, css }

pub fn heading(tab: BrowserTab) -> Text { tab.texts(css(".notice h2")).join("") }

// What each line is for, from the turns down to the profit.
pub fn labels(tab: BrowserTab) -> List<Text> { tab.texts(css(".receipt-line dt")) }

pub fn amounts(tab: BrowserTab) -> List<Text> { tab.texts(css(".receipt-line dd")) }

// Who found the booth shut, and what the forecast was.
pub fn aside(tab: BrowserTab) -> Text { tab.texts(css(".aside")).join("") }

// All that the judge says of the entry.
pub fn verdict(tab: BrowserTab) -> Text { tab.texts(css(".verdict")).join("") }

// Why the entry wasn't won.
pub fn reasons(tab: BrowserTab) -> List<Text> { tab.texts(css(".verdict li")) }
