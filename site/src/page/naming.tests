import json
import test_tabs { BrowserTab, css, wait }
import ../rules/samples { with_lobby }
import ../standings { compare, figures_of, give_name, keep_as, names }
import ../visitor { choose_blueprint, click_at, draw_local, middle_of, open_page }

with test_tabs

fn answer(tab: BrowserTab, button: Str) { tab.click(css(".confirm-buttons button", text: button)) }

test "a kept design is tried, beats another, and has its figures after a replay and a reload" {
  set_time_limit(300s)
  tab = open_page()
  draw_local(tab, middle_of(34, 0), middle_of(35, 200))
  tab.click("Compare")
  keep_as(tab, " Spine ")
  expect names(tab)[5..] == ["Spine"]

  tab.click("Open Relay")
  compare(tab)
  spine = figures_of(tab, "Spine")
  expect spine.starts_with("29,268 | 0 | ") and spine.ends_with(" | 2m 30s")
  expect tab.texts(css("tr:has(.beaten) b")) == ["No transfers", "Empty shell"]
  expect tab.texts(css(".beaten"))[0] == "Beaten by Spine"

  tab.click("Back to the tower")
  tab.click("Replay the first morning")
  tab.reload()
  wait(300ms)
  tab.click("Compare")
  expect figures_of(tab, "Spine") == spine and tab.count(css("progress")) == 0
  expect names(tab)[5..] == ["Spine"]
}

test "a bad name is refused with its reason, whether keeping or renaming" {
  set_time_limit(120s)
  tab = open_page()
  tab.click("Compare")
  for name in ["Spine", "Ribs 2"] { keep_as(tab, name) }
  for button in [css("button", text: "Keep"), "Rename Ribs 2"] {
    tab.click(button)
    refusals: List<(Text, Text)> = [
      ("spine", "That name is taken by Spine."),
      ("RELAY", "That name is taken by Relay."),
      ("  ", "A name can't be blank."),
      ("x".repeat(41), "A name can have at most 40 characters."),
    ]
    for (name, why) in refusals {
      give_name(tab, name)
      expect tab.texts(css(".naming [role=alert]")) == [why]
    }

    tab.press("escape")
    expect names(tab)[5..] == ["Spine", "Ribs 2"]
  }

  tab.click("Rename Spine")
  give_name(tab, "Present tower")
  expect names(tab)[5..] == ["Present tower", "Ribs 2"]
}

test "deleting an old design renames nothing, and frees its number" {
  set_time_limit(120s)
  (tab, layouts) = (open_page(), [10, 20, 30].map(with_lobby))
  tab.store(:local, "designs", json.encode(layouts))
  tab.click("Compare")
  tab.click("Delete Your design 2")
  answer(tab, "Cancel")
  expect names(tab)[5..] == ["Your design 1", "Your design 2", "Your design 3"]

  tab.click("Delete Your design 2")
  answer(tab, "Delete")
  tab.reload()
  for number in [1, 3] {
    choose_blueprint(tab, "Your design {number}")
    expect tab.stored(:local, "layout") == json.encode(layouts[number - 1])
  }

  tab.click("Lobby")
  click_at(tab, middle_of(22, 70))
  choose_blueprint(tab, "Relay")
  tab.click("Compare")
  expect names(tab)[5..] == ["Your design 1", "Your design 3", "Your design 2"]
}

test "editing the tower leaves a kept design alone, and deleting that leaves the tower" {
  set_time_limit(120s)
  tab = open_page()
  tab.click("Lobby")
  click_at(tab, middle_of(22, 70))
  kept = tab.stored(:local, "layout")
  tab.click("Compare")
  keep_as(tab, "Seventy")
  tab.click("Back to the tower")
  click_at(tab, middle_of(22, 30))
  expect tab.stored(:local, "layout") != kept

  choose_blueprint(tab, "Seventy")
  tab.click("Compare")
  tab.click("Delete Seventy")
  answer(tab, "Delete")
  expect tab.stored(:local, "layout") == kept and names(tab)[5..] == ["Your design 1"]
}

test "two tabs can't take the same name, and neither loses the other's design" {
  set_time_limit(120s)
  (one, other) = (open_page(), open_page())
  for tab in [one, other] {
    tab.click("Compare")
    tab.click(css("button", text: "Keep"))
    tab.type("Name", "Spine")
  }

  for tab in [one, other] { tab.click("Save") }
  expect other.is_visible("That name is taken by Spine.")
  give_name(other, "Ribs")
  wait(100ms)
  expect names(one)[5..] == ["Spine", "Ribs"]
}

test "the keys can keep, rename and delete a design, and don't reach the tower meanwhile" {
  set_time_limit(120s)
  tab = open_page()
  click_at(tab, middle_of(45, 30))
  tab.press_in("Compare", "enter")
  tab.press_in("Keep the present tower", "enter")
  for key in ["2", "+", "p", "delete", "enter"] { tab.press(key) }
  tab.press_in("Rename 2+p", "enter")
  give_name(tab, "Spine")
  expect tab.is_focused("Rename Spine")

  for key in ["tab", "enter"] { tab.press(key) }
  tab.press_in(css(".confirm-buttons .danger"), "enter")
  expect names(tab).size == 5 and tab.count(css(".comparison:focus-within")) == 1
  for key in ["delete", "escape"] { tab.press(key) }
  expect tab.is_focused("Compare") and tab.is_disabled("Undo") and tab.is_visible("Zoom in here")
}
