// Reads what the page says around the sheet.
import test_tabs { BrowserTab, becomes_true, css }

pub fn sheet_title(tab: BrowserTab) -> Text { only_text(tab, ".caption b") }

pub fn hint_text(tab: BrowserTab) -> Text { only_text(tab, ".hint") }

pub fn hint_says(tab: BrowserTab, words: Str) -> Bool { tab.has_text(css(".hint"), words) }

fn only_text(tab: BrowserTab, selector: Str) -> Text {
  texts = tab.texts(css(selector))
  expect texts.size == 1
  texts[0]
}

pub fn dial_degrees(tab: BrowserTab) -> Int {
  tab.attribute(css(".dial"), "aria-valuenow")?.to_int() else panic("the dial has a number")
}

// ## A trial

// These are the rings that have been reached, the drops that are left and the holes that are left.
pub fn counts(tab: BrowserTab) -> List<Text> { tab.texts(css(".counts dd")) }

pub fn drops_left(tab: BrowserTab) -> Text { counts(tab)[1] }

pub fn holes_left(tab: BrowserTab) -> Text { counts(tab)[2] }

// This is empty until there's a verdict.
pub fn verdict_text(tab: BrowserTab) -> Text { tab.texts(css(".outcome [role=status]")).join("") }

pub fn wait_for_verdict(tab: BrowserTab) -> Text {
  expect becomes_true(40s, () => verdict_text(tab) != "")
  verdict_text(tab)
}

// The score that a verdict gives for this try.
pub fn score_in(verdict: Str) -> Text {
  expect verdict.starts_with("You won. ")
  verdict.words().list()[2]
}
