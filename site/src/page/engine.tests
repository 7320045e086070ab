import test_tabs { BrowserTab, becomes_true, css, role, wait }
import ../visitor {
  choose_blueprint, click_at, draw_local, figures, middle_of, number_in, open_card, open_on_phone,
  open_page, point_at, press_keys,
}
import ./tools { Tool }

with test_tabs

test "the clock runs at the chosen speed, pauses and skips" {
  set_time_limit(120s)
  tab = open_page()
  expect tab.texts(role(:timer)) == ["8:25"] and tab.has_text(css(".clock"), "Morning rush")
  tab.click("120×")
  wait(5s)
  tab.click("Pause")
  wait(5s)
  expect tab.texts(role(:timer)) == ["8:35"]

  tab.click("Skip to lunch")
  wait(8s)
  expect tab.texts(role(:timer)) == ["11:50"] and tab.is_visible("Skip to evening rush")
}

test "the close-up steps through the lobbies, follows someone, and describes what's pointed at" {
  tab = open_page()
  title = css(".lens strong")
  var seen = List<Text>()
  for _ in 0..5 {
    seen.extend(tab.texts(title))
    tab.click("Next lobby")
    wait(300ms)
  }

  expect seen == ["Street lobby", "Sky lobby 50", "Sky lobby 100", "Sky lobby 150", "Street lobby"]
  tab.click("Follow someone")
  wait(300ms)
  expect tab.has_text(title, "Worker ") and tab.has_text(css(".lens span"), ", then ")

  point_at(tab, middle_of(20, 137))
  wait(300ms)
  expect tab.texts(title) == ["Floor 137"]
}

test "the report lists each day and each bank, and leads to a bank's card" {
  set_time_limit(300s)
  tab = open_page()
  for rush in ["lunch", "evening rush", "morning rush"] { tab.click("Skip to {rush}") }
  expect becomes_true(
    40s,
    () => tab.has_text(css(".toasts"), "Day 1 is over. 30,820 got to a desk"),
  )

  tab.click("Report")
  days = tab.texts(css(".days tbody td"))
  expect days[..5] == ["2, so far", "0", "–", "–", "0"]
  expect (days[5], days[6], days[9]) == ("1", "30,820", "0")
  expect tab.texts(css(".banks tbody td"))[..5] == ["Express A", "street, 150", "3", "0", "–"]

  tab.click("Local K")
  expect tab.texts(css(".inspector h2")) == ["Local K"] and tab.count(role(:dialog)) == 0
}

test "a replay runs the first morning again, in the tower as it now is" {
  set_time_limit(120s)
  tab = open_page()
  at_first = figures(tab, "Whereabouts")
  choose_blueprint(tab, "Empty shell")
  expect number_in(figures(tab, "Whereabouts")[4]) > 8000

  tab.click("Replay the first morning")
  wait(300ms)
  expect tab.texts(css(".turnstiles")) == ["0 in − 0 out = 0 inside"]

  tab.click("Undo")
  tab.click("Replay the first morning")
  wait(300ms)
  expect figures(tab, "Whereabouts") == at_first
}

test "a blueprint that's tried and undone while paused sends nobody to lunch, or home" {
  set_time_limit(120s)
  tab = open_page()
  tab.click("Pause")
  choose_blueprint(tab, "No transfers")
  tab.click("Undo")
  wait(300ms)
  tab.click("120×")
  wait(5s)
  expect tab.texts(role(:timer)) == ["8:34"]
  expect figures(tab, "Whereabouts")[5..] == ["0", "0"]
  expect figures(tab, "Service today")[2] == "0" and tab.has_text(css(".turnstiles"), " 0 out")
}

test "a browser without WebGPU is told so" {
  tab = open_page()
  expect tab.is_visible("This page needs WebGPU.")
}

test "clicking about at random breaks nothing" {
  set_time_limit(300s)
  tab = open_page()
  for _ in 0..6 {
    tab.run_random_steps(10)
    wait(300ms)
  }

  expect tab.texts(css("h1")) == ["A Tower Full of Elevators"]
}

test "the help and the report open at their beginnings, in a window that's too short for them" {
  set_time_limit(120s)
  tab = open_page()
  tab.resize(each(1000, 390), 420)
  for (button, sheet) in [("Help", ".help"), ("Report", ".report")] {
    tab.click(button)
    wait(300ms)
    expect tab.bounding_box(css("{sheet} > :first-child")).y
      >= tab.bounding_box(css(sheet)).y
      >= 0.0
    tab.press("escape")
  }
}

test "the ledger's last line is inside a window of 1280 by 720" {
  set_time_limit(120s)
  tab = open_page(1280, 720)
  line = tab.bounding_box(css(".panel .paired > :last-child"))
  expect tab.texts(css(".panel .paired > :last-child dt")) == ["In cafés"]
  expect line.y + line.height <= 720.0
}

test "with any tool, a window that's 720 high or more shows all of the panel without scrolling" {
  set_time_limit(300s)
  tab = open_page()

  // In the evening, the figures are at their longest.
  for rush in ["lunch", "evening rush"] { tab.click("Skip to {rush}") }
  expect becomes_true(40s, () => tab.has_text(css(".clock"), "Evening rush"))
  tab.click("Pause")
  for height in 720..=840 by 10 {
    tab.resize([1280, 760, 1920][height % 3], height)
    for tool in Tool.all {
      tab.click(tool.title)
      (first, last) = (
        tab.bounding_box(css(".panel > :first-child")),
        tab.bounding_box(css(".panel > :last-child")),
      )

      // The panel has the same margin at both ends, and would scroll to show it.
      expect first.y > 0.0 and last.y + last.height + first.y <= F64(height)
    }
  }
}

test "a phone shows the desks in reach on the opening page, clear of the controls" {
  set_time_limit(120s)
  tab = open_on_phone()
  expect tab.texts(css(".reach")) == ["30,820 desks in reach"]
  line = tab.bounding_box(css(".reach"))
  for part in [".clock", ".lens", ".toolbox"] {
    expect not line.overlaps(tab.bounding_box(css(part)))
  }

  choose_blueprint(tab, "Empty shell")
  expect tab.texts(css(".reach")) == ["0 desks in reach"]
}

fn speed(tab: BrowserTab) -> Text { tab.name_of(css(".clock [aria-pressed='true']")) }

test "the keys pause, change the close-up, skip, demolish, undo and redo" {
  set_time_limit(120s)
  tab = open_page(1280, 800)
  press_keys(tab, ["p"])
  wait(3s)
  expect tab.texts(role(:timer)) == ["8:25"] and speed(tab) == "Pause"
  press_keys(tab, ["l"])
  expect tab.texts(css(".lens strong")) == ["Sky lobby 50"]

  press_keys(tab, ["s"])
  wait(10s)
  expect tab.texts(role(:timer)) == ["11:50"] and speed(tab) == "Pause"
  press_keys(tab, ["f"])
  expect tab.has_text(css(".lens strong"), "Worker ") and speed(tab) == "5×"

  open_card(tab, "Local H")
  for (key, desks) in [
    ("delete", "26,980"), ("control+z", "30,820"), ("control+shift+z", "26,980"),
  ] {
    press_keys(tab, [key])
    expect figures(tab, "Desks")[0] == desks
  }
}

test "the close-up says why a worker is at home, and keeps up with a change" {
  set_time_limit(120s)
  tab = open_page(1280, 800)
  choose_blueprint(tab, "Empty shell")
  for button in ["Replay the first morning", "Pause"] { tab.click(button) }
  click_at(tab, middle_of(30, 10))
  expect tab.texts(css(".lens p span")) == ["At home, since no car leads to their floor"]

  draw_local(tab, middle_of(30, 0), middle_of(30, 20))
  expect tab.texts(css(".lens p span")) == ["At home, since their desk was built over"]
}
