import test_tabs { wait }
import ../visitor { choose_blueprint, drag, figures, let_go, middle_of, open_without_gpu }

with test_tabs

test "a design that's swapped for a blueprint can be had back after a reload" {
  set_time_limit(120s)
  tab = open_without_gpu()
  tab.click("Local")
  drag(tab, middle_of(5, 0), middle_of(5, 20))
  let_go(tab)
  choose_blueprint(tab, "Relay")
  tab.reload()
  wait(300ms)
  expect figures(tab, "Desks") == ["31,788", "0", "8,212"] and tab.is_disabled("Undo")

  choose_blueprint(tab, "Your design 1")
  expect figures(tab, "Desks") == ["30,740", "0", "9,260"]
}
