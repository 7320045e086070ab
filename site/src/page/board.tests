import json
import random
import test_tabs { BrowserTab, css, wait }
import ../rules/bank { Footprint }
import ../rules/samples { with_banks, with_lobby }
import ../standings { keep_as, names }
import ../visitor {
  choose_blueprint, click_at, draw_local, figures, middle_of, open_card, open_page,
}

with test_tabs

test "a design that's swapped for a blueprint can be had back after a reload" {
  set_time_limit(120s)
  tab = open_page()
  draw_local(tab, middle_of(5, 0), middle_of(5, 20))
  choose_blueprint(tab, "Relay")
  tab.reload()
  wait(300ms)
  expect figures(tab, "Desks") == ["31,788", "0", "8,212"] and tab.is_disabled("Undo")

  choose_blueprint(tab, "Your design 1")
  expect figures(tab, "Desks") == ["30,740", "0", "9,260"]
}

fn saved_layout(tab: BrowserTab) -> Text? { tab.stored(:local, "layout") }

fn menu_titles(tab: BrowserTab) -> List<Text> {
  tab.click("Blueprints")
  (items, summaries) = (tab.texts(css(".blueprints span")), tab.texts(css(".blueprints small")))
  tab.press("escape")
  List.filled_by(items.size, k => items[k].replace(summaries[k], "").trim())
}

// Each step takes a real browser a while, so this tries a few seeds.
test "whatever the menu replaces can be chosen from it again, and is listed once" {
  set_time_limit(300s)
  var dice = random.new(each(0..2)), replaced = List<Text?>()
  tab = open_page()
  choose_blueprint(tab, "Relay")
  for _ in 0..6 {
    if dice.below(4) > 0 {
      tab.click("Lobby")
      click_at(tab, middle_of(22, 10 + dice.below(180)))
    }

    replaced.push(saved_layout(tab))
    titles = menu_titles(tab)
    choose_blueprint(tab, titles[dice.below(titles.size)])
    if dice.below(3) == 0 { tab.press("control+z") }
    if dice.below(3) == 0 { tab.reload() }
  }

  tab.reload()
  var offered = List<Text?>()
  for title in menu_titles(tab) {
    choose_blueprint(tab, title)
    offered.push(saved_layout(tab))
  }

  expect replaced.count(layout => not offered.has(layout)) == 0
  expect Set.of(offered).size == offered.size > 5
}

test "an undo doesn't hand the card, and the Delete key, to a bank that wasn't picked" {
  set_time_limit(120s)
  tab = open_page()
  choose_blueprint(tab, "No transfers")
  click_at(tab, middle_of(9, 10))
  tab.click("Add a car")
  tab.click("Undo")
  expect tab.texts(css(".inspector h2")) == ["Local A"]

  tab.click("Undo")
  expect tab.texts(css(".inspector h2")) == []
  tab.press("delete")
  wait(300ms)
  expect figures(tab, "Desks") == ["30,820", "0", "9,180"]
}

fn open_with_saved(key: Str, text: Str) -> BrowserTab {
  tab = open_page()
  tab.store(:local, key, text)
  tab.reload()
  wait(300ms)
  tab
}

const unreadable_tower =
  "The saved tower couldn't be read, so the page has started from Sky lobbies."

test "a saved tower that can't be read gives way to the first blueprint, and the page says so" {
  set_time_limit(120s)
  expect not open_page().is_visible(unreadable_tower)

  tab = open_with_saved("layout", "\{")
  expect figures(tab, "Desks") == ["30,820", "0", "9,180"]
  expect tab.is_visible(unreadable_tower)
}

test "the page says that something it saved couldn't be read, just when that's so" {
  set_time_limit(300s)
  tower = json.encode(Blueprint.relay.layout())
  (key, whole, subject) = each(
    ("layout", tower, "The saved tower"),
    ("designs", "[{tower}]", "The designs that you set aside"),
  )

  // It's cut short, of another shape, or breaks one of a layout's rules.
  damaged: List<Text> = [
    whole.first_bytes(whole.size / 2),
    "7",
    whole.replace(`"number":1,`, `"number":0,`),
    whole.replace(`"sky_lobbies":[`, `"sky_lobbies":[0,`),
  ]
  for text in damaged {
    tab = open_with_saved(key, text)
    wait(20s)
    expect tab.has_text(css(".toasts"), "{subject} couldn't be read")
    tab.close()
  }

  expect not open_with_saved(key, whole).has_text(css("body"), "couldn't be read")
}

test "designs that were saved without names keep their numbers, and get them at the next save" {
  set_time_limit(120s)
  layouts = [10, 20, 30].map(with_lobby)
  tab = open_with_saved("designs", json.encode(layouts))
  expect menu_titles(tab)[4..] == ["Your design 1", "Your design 2", "Your design 3"]

  tab.click("Lobby")
  click_at(tab, middle_of(22, 70))
  for place, layout in layouts {
    choose_blueprint(tab, "Your design {place + 1}")
    expect saved_layout(tab) == json.encode(layout)
  }

  // A tab that still has the old page can read them too.
  text = tab.stored(:local, "designs") else panic("nothing is saved")
  expect text.contains(`"name":"Your design 4"`)
  expect json.decode<List<Layout>>(text)[..3] == layouts
}

fn card_lines(tab: BrowserTab) -> List<Text> { tab.texts(css(".inspector :is(h2, output)")) }

test "Undo holds 100 steps, and a card stays open through them all" {
  set_time_limit(300s)
  tab = open_page(1280, 800)
  choose_blueprint(tab, "Empty shell")
  draw_local(tab, middle_of(30, 0), middle_of(30, 10))
  for _ in 0..110 { tab.click("Raise the top") }
  expect card_lines(tab) == ["Local A", "1 car of 20 people", "Top floor 120"]

  for _ in 0..100 {
    expect not tab.is_disabled("Undo")
    tab.click("Undo")
  }

  wait(300ms)
  expect tab.is_disabled("Undo")
  expect card_lines(tab) == ["Local A", "1 car of 20 people", "Top floor 20"]
  expect figures(tab, "Desks") == ["5,040", "34,880", "80"]
}

test "adding a car and removing one moves a bank that's against the right wall, and keeps its card" {
  set_time_limit(120s)
  tab = open_page(1280, 800)
  choose_blueprint(tab, "Empty shell")
  draw_local(tab, middle_of(63, 0), middle_of(63, 20))
  for button in ["Add a car", "Remove a car"] { tab.click(button) }
  wait(300ms)
  expect card_lines(tab) == ["Local A", "1 car of 20 people", "Top floor 20"]
  expect saved_layout(tab)
    == json.encode(with_banks([Footprint { left: 62, right: 62, bottom: 0, top: 20 }]))
  expect figures(tab, "Desks") == ["5,040", "34,880", "80"]

  // It goes back to column 63, though it now has no shaft there.
  for _ in 0..2 { tab.click("Undo") }
  expect card_lines(tab) == ["Local A", "1 car of 20 people", "Top floor 20"]
}

test "two tabs show one tower, and only the one that changed it last can Undo" {
  set_time_limit(120s)
  (first, second) = (open_page(1280, 800), open_page(1280, 800))
  for (changer, other, button, desks) in [
    (first, second, "Raise the top", "30,808"),
    (second, first, "Remove a car", "30,908"),
  ] {
    open_card(changer, "Local H")
    changer.click(button)
    wait(500ms)
    expect [first, second].map(tab => figures(tab, "Desks")[0]) == [desks, desks]
    expect not changer.is_disabled("Undo") and other.is_disabled("Undo")
  }

  expect card_lines(first) == ["Local H", "2 cars of 20 people", "Top floor 126"]
}

test "one damaged design hides them all, until the next one that's kept replaces them" {
  set_time_limit(120s)
  tab = open_page(1280, 800)
  designs =
    `[{"name":"Good","banks":[],"sky_lobbies":[10]},{"name":"Bad","banks":[],"sky_lobbies":[0]}]`
  tab.store(:local, "designs", designs)
  tab.reload()
  wait(300ms)
  expect tab.has_text(css(".toasts"), "The designs that you set aside couldn't be read")

  // Leaving a blueprint sets nothing aside, so it doesn't replace them.
  choose_blueprint(tab, "Relay")
  expect tab.stored(:local, "designs") == designs

  tab.click("Compare")
  expect names(tab)[5..] == []
  keep_as(tab, "Fresh")
  tab.reload()
  wait(300ms)
  expect not tab.has_text(css("body"), "couldn't be read")
  tab.click("Compare")
  expect names(tab)[5..] == ["Fresh"]
}
