import test_tabs { BrowserTab, becomes_true, css, role, wait }
import ../standings { compare, figures_of, finish_trials, names, sky_lobbies, untried }
import ../visitor { choose_blueprint, click_at, figures, middle_of, open_page, press_keys }

with test_tabs

test "on a first visit, Compare tries the present tower first, and comes to show every blueprint" {
  set_time_limit(300s)
  tab = open_page()
  tab.click("Compare")
  wait(300ms)
  expect tab.is_visible("On trial: the present tower")
    and figures_of(tab, "Present tower") == untried
  expect becomes_true(10s, () => tab.is_visible("On trial: Relay"))
  expect figures_of(tab, "Present tower") == sky_lobbies and figures_of(tab, "Relay") == untried

  finish_trials(tab)
  expect names(tab) == ["Present tower", "Sky lobbies", "Relay", "No transfers", "Empty shell"]
  expect names(tab)[1..].map(name => figures_of(tab, name)) == [
    sky_lobbies,
    "31,788 | 0 | 1m 07s | 3m 52s | 14m 44s | 4m 09s",
    "21,000 | 0 | 1m 29s | 5m 38s | 18m 03s | 2m 52s",
    "0 | 0 | – | – | – | –",
  ]
  expect tab.texts(css("tr:has(.beaten) b")) == ["Empty shell"]
  expect tab.texts(css(".beaten")) == ["Beaten by Sky lobbies"]

  tab.click(css(".standings th button", text: "Mean journey"))
  expect names(tab) == ["No transfers", "Present tower", "Sky lobbies", "Relay", "Empty shell"]
}

test "the example in README.md runs as shown" {
  set_time_limit(300s)
  tab = open_page(1280, 800)
  choose_blueprint(tab, "Empty shell")
  press_keys(tab, ["2", "enter", "enter", "shift+up", "shift+up", "right", "right"])
  expect tab.texts(css(".stage-note")) == ["3 cars from the street to 20: takes 240 desks"]
  press_keys(tab, ["enter"])
  expect figures(tab, "Desks")[0] == "4,880"

  compare(tab)
  expect names(tab)[0] == "Present tower"
  expect figures_of(tab, "Present tower") == "4,664 | 216 | 4m 34s | 19m 04s | 20m 01s | 5m 09s"
  expect tab.texts(css("tr:has(.present) .beaten")) == ["Beaten by Sky lobbies"]
}

test "trials leave the tower that's being watched as it was" {
  set_time_limit(300s)
  tab = open_page()
  tab.click("120×")
  expect becomes_true(30s, () => tab.texts(role(:timer)) == ["9:00"])
  tab.click("Pause")
  wait(300ms)
  before = tab.texts(css(".clock, .ledger"))
  compare(tab)
  tab.click("Back to the tower")
  expect tab.texts(css(".clock, .ledger")) == before and tab.is_disabled("Undo")

  for rush in ["lunch", "evening rush", "morning rush"] { tab.click("Skip to {rush}") }
  expect becomes_true(40s, () => tab.has_text(css(".toasts"), "Day 1 is over."))
  tab.click("Report")
  expect tab.texts(css(".days tbody td"))[5..] == ["1", "30,820", "1m 10s", "3m 19s", "0"]
}

test "opening a row sets the present layout aside, and can be undone" {
  set_time_limit(120s)
  tab = open_page()
  tab.click("Lobby")
  click_at(tab, middle_of(22, 10))
  edited = figures(tab, "Desks")
  tab.click("Compare")
  tab.click("Open Relay")
  wait(300ms)
  expect figures(tab, "Desks")[0] == "31,788" and tab.count(role(:dialog)) == 0

  tab.click("Undo")
  wait(300ms)
  expect figures(tab, "Desks") == edited
  tab.click("Compare")
  expect names(tab)[5..] == ["Your design 1"]
}

test "a row shows its five worst floors, by keyboard or on a phone, once its trial is over" {
  set_time_limit(300s)
  tab = open_page()
  tab.click("Compare")
  expect tab.is_disabled("Worst floors of Empty shell")
  finish_trials(tab)
  for width in [1280, 390] {
    tab.resize(width, 844)
    tab.press_in("Worst floors of Sky lobbies", "enter")
    expect tab.texts(css(".worst-floors td")).join(" ")
      == "113 0 6m 28s 124 0 6m 06s 125 0 5m 54s 121 0 5m 53s 105 0 5m 44s"
    expect not tab.overflows_horizontally(css(".worst-floors"))
    tab.press("escape")
    expect tab.is_focused("Worst floors of Sky lobbies")
    expect not tab.overflows_horizontally(css(".comparison"))
  }

  tab.click("Worst floors of Empty shell")
  expect tab.is_visible("Nobody came in from any floor.")
}

test "the trials go on after Compare is closed, with their progress on the page" {
  set_time_limit(300s)
  tab = open_page()
  tab.click("Compare")
  tab.click("Back to the tower")
  wait(500ms)
  expect tab.is_visible("On trial: the present tower")
  expect 0 < (tab.attribute(css("progress"), "value")?.to_int() else 0) < 100

  finish_trials(tab)
  tab.click("Compare")
  expect tab.is_visible("Every trial is over.")
}
