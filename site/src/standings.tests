// Helpers for tests that run trials, read Compare's table or keep a design there.
import test_tabs { BrowserTab, becomes_true, css, wait }

// These are rows of the table, as `figures_of` gives them.
pub const sky_lobbies = "30,820 | 0 | 1m 10s | 5m 06s | 16m 23s | 3m 19s"

// Sky lobbies, with Local F stopping at every floor from 50 to 76.
pub const raised_f = "30,804 | 0 | 1m 08s | 4m 38s | 16m 23s | 3m 16s"
pub const untried = "… | … | … | … | … | …"

pub fn finish_trials(tab: BrowserTab) {
  wait(100ms)
  expect becomes_true(60s, () => tab.count(css("progress")) == 0)
}

pub fn compare(tab: BrowserTab) {
  tab.click("Compare")
  finish_trials(tab)
}

pub fn names(tab: BrowserTab) -> List<Text> { tab.texts(css(".standings b")) }

// A row's six figures, with bars between them.
pub fn figures_of(tab: BrowserTab, name: Str) -> Text {
  place = names(tab).find(name) else panic("{name} isn't listed")
  tab.texts(css(".standings td:not(:first-child, .buttons)"))[place * 6..place * 6 + 6].join(" | ")
}

pub fn give_name(tab: BrowserTab, name: Str) {
  tab.type("Name", name)
  tab.press("enter")
}

pub fn keep_as(tab: BrowserTab, name: Str) {
  tab.click(css("button", text: "Keep"))
  give_name(tab, name)
}
